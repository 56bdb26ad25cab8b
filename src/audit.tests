// Checks a printed answer against the image, by running the emulator on it.
import graph
import ./emulator { Machine, State }
import ./printout { Line }

// Checks each line of a stack's block, and that the lines fit together unless the chain warns that
// they may not. An interrupt stack has no task, and a task's stack is number 0.
pub fn expect_real_chain(machine: Machine, task: Int?, stack: Int, block: [Line]) {
  is_used = task is not none or machine.handlers.any(it => machine.stack_at(it.1) == stack)
  expect block.is_empty() == not is_used
  var lines = block
  if is_used and machine.handlers.any(it => machine.stack_at(it.1) > stack) {
    expect block.last() is some(Line { size: 20, times: 1, action: :leaves_stack, .. })
    lines = block[..block.size - 1]
  }

  var running = task, priority = 0, start = 0
  for i, line in lines {
    :is_entered(level) = line.action else continue
    expect_real_calls(machine, running, lines[start..i])
    expect line.size == (if running is none { 0 } else { 20 }) and line.times == 1
    expect level > priority and machine.handlers.has((line.function, level))
    expect machine.stack_at(level) == stack
    (running, priority, start) = (line.function, level, i + 1)
  }

  expect_real_calls(machine, running, lines[start..])
}

// These are the lines of one task or handler.
fn expect_real_calls(machine: Machine, running: Int?, lines: [Line]) {
  expect lines.is_empty() == (running is none)
  entry = running else return
  for line in lines { expect is_true(machine, line) }
  frames = lines.filter(line => line.action is not :warns_of_limits)
  for function, limit in machine.limits {
    expect frames.filter(line => line.function == function).sum(line => line.times) <= limit
  }

  expect lines.find_where(line => line.action is :is_deepest(_) | :is_assumed) == lines.size - 1

  // The chain goes through one recursion after another, and never comes back to one.
  var expected = entry, start = 0
  while start < lines.size {
    expect lines[start].function == expected
    members = recursion_of(machine, expected)
    rest = lines[start..]
    own = rest[..rest.find_where(line => not members.has(line.function)) else rest.size]
    expect_recursion(machine, members, own)
    start += own.size
    expected = next_function(own[own.size - 1])
  }
}

// These are the lines of one recursion, or the line of a function that isn't in any.
fn expect_recursion(machine: Machine, members: Set<Int>, lines: [Line]) {
  limits = members.filter_map(member => machine.limits.get(member))
  var size = i128(members.size)
  for limit in limits { size *= limit + 1 }

  expect not lines[1..].any(line => line.action is :warns_of_limits)
  if lines[0].action is :warns_of_limits {
    expect limits.size > 1 and size > 1_000_000
  } else if limits.size > 1 {
    expect Set.of(lines.map(line => (line.function, line.action))).size == lines.size
    expect can_be_ordered(lines)
  } else {
    expect_rounds(lines)
  }
}

// Each frame belongs to the function that the one above it enters, even as a round repeats.
fn expect_rounds(lines: [Line]) {
  var expected = lines[0].function
  for round in lines.chunks_by(line => line.times) {
    for _ in 0..round[0].times {
      for line in round {
        expect line.function == expected
        expected = next_function(line)
      }
    }
  }
}

// The function that a chain has got to, and how many frames it has used of each line.
data Progress { function: Int, used: List<Int> }

// Whether one chain has just these frames, first uses the lines in this order, and ends at the
// last.
fn can_be_ordered(lines: [Line]) -> Bool {
  start = Progress { function: lines[0].function, used: List.filled(lines.size, 0) }
  all_used = lines.map(line => line.times)
  found = graph.first_reachable(
    [start],
    it => it.used == all_used,
    so_far => {
      first_unused = so_far.used.find(0) else return []
      List
        .filled_by(first_unused + 1, i => i)
        .filter(i => lines[i].function == so_far.function and so_far.used[i] < lines[i].times)
        .map(i => {
          var used = copy so_far.used
          used[i] += 1
          Progress { function: next_function(lines[i]), used }
        })
    },
  )

  found is not none
}

fn next_function(line: Line) -> Int {
  if line.action is :calls(_, callee) | :tail_calls(_, callee) { callee } else { line.function }
}

// Whether the function can get to the line's address, and do what it says with a frame of its size.
fn is_true(machine: Machine, line: Line) -> Bool {
  if line.action is :warns_of_limits { return line.size == 0 }
  if machine.assumed.get(line.function) is some(bytes) {
    return line.action is :is_assumed and line.size == bytes
  }

  own = [line.function]
  with_room_to_return(machine).states_from(line.function).any(state => {
    state.chain == own and match line.action {
      :calls(site, callee) =>
        state.pc == site and state.used == line.size and enters(machine, state, callee, 4)
      :tail_calls(site, callee) =>
        state.pc == site and line.size == 0 and enters(machine, state, callee, 0)
      :is_deepest(site) => state.pc == site and makes_frame(machine, state, line.size)
      :is_assumed | :is_entered(_) | :leaves_stack | :warns_of_limits => false
    }
  })
}

// Whether this is the instruction that makes the frame so large, or the start of one that's only a
// return address.
fn makes_frame(machine: Machine, state: State, size: Int) -> Bool {
  if size == 4 { return state.chain == [state.pc] }
  state.used < size
    and machine.step(state).any(next => next.chain == state.chain and next.used == size)
}

fn enters(machine: Machine, state: State, callee: Int, pushed: Int) -> Bool {
  machine.step(state)
    .any(next => next.chain == state.chain + [callee] and next.used == state.used + pushed)
}

// The functions that this one leads to, and that lead back to it.
fn recursion_of(machine: Machine, entry: Int) -> Set<Int> {
  var callees = Map<Int, Set<Int>>()
  for state in with_room_to_return(machine).states_from(entry) {
    for i in 1..state.chain.size {
      _ = callees.get_or_insert(state.chain[i - 1], Set()).add(state.chain[i])
    }
  }

  Set.of([entry] + callees.keys().filter(function => leads_to(callees, function, entry)))
}

fn leads_to(callees: Map<Int, Set<Int>>, from: Int, to: Int) -> Bool {
  graph.reachable([from], caller => callees.get(caller)?.keys() else []).has(to)
}

// The code after a call counts if the callee can return at all, whatever the limits. A function
// needs to appear once on the way to that call, and once more on the way to a `ret`.
fn with_room_to_return(machine: Machine) -> Machine {
  Machine { ..machine, limits: Map.of_pairs(machine.limits.map((entry, _) => (entry, 2))) }
}
