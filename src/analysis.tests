// Compares the command's answers with an emulator's, on random programs.
import graph
import random
import server/scenarios
import ./audit { expect_real_chain }
import ./command { refused, run_files }
import ./printout { Answer, read_answers }
import ./samples {
  Assumed, Firmware, Sample, random_bytes, random_code, random_functions, random_kernel,
  random_large_recursion, random_priorities, random_recursions, random_small_recursion,
  random_tasks,
}

const programs_per_seed = 10

// A stack's printed bound, the most stack that the emulator uses, and whether the chain warns that
// it may not be a real one.
data Comparison { bound: Int, truth: Int, has_warning: Bool }

fn answers_of(firmware: Firmware) -> List<Answer> {
  read_answers(firmware, run_files(firmware.machine.memory, firmware.task_file))
}

// Returns none for a stack that's unknown. It also checks each printed chain against the image.
fn bounds_and_truths(firmware: Firmware) -> List<Comparison?> {
  answers = answers_of(firmware)
  List.filled_by(answers.size, i => {
    :bounded(bound, lines) = answers[i] else return none
    (machine, task) = (firmware.machine, firmware.tasks.get(i))
    stack = if task is none { machine.stacks.sorted()[i - firmware.tasks.size] } else { 0 }
    expect_real_chain(machine, task, stack, lines)
    truth = if task is some(entry) {
      machine.most_stack_used(entry)
    } else {
      machine.most_on_top(0, stack)
    }

    Comparison { bound, truth, has_warning: lines.any(line => line.action is :warns_of_limits) }
  })
}

// For any firmware, the emulator never goes over a bound, and meets it if there are no limits.
fn expect_bounds_hold(firmware: Firmware) {
  for answer in bounds_and_truths(firmware) {
    Comparison { bound, truth, .. } = answer else continue
    expect if firmware.machine.limits.is_empty() { bound == truth } else { bound >= truth }
  }
}

// Whether some chain of calls from the last in `path` repeats a function without meeting a limit.
fn has_unlimited_cycle(callees: [List<Int>], limited: [Int], path: [Int]) -> Bool {
  callees[path[path.size - 1]].any(callee => {
    if path.find(callee) is some(start) { return not path[start..].any(it => limited.has(it)) }
    has_unlimited_cycle(callees, limited, path + [callee])
  })
}

test "well-formed programs get the emulator's answer, or more with a warning" (seed: u32)
    with scenarios {
  var rng = random.new(seed)
  for _ in 0..programs_per_seed {
    count = 1 + rng.below(4)
    (functions, callees) = random_functions(edit rng, count)
    limited = List.filled_by(count, i => i).filter(_ => rng.below(2) == 0)
    tasks = random_tasks(edit rng, count)
    handlers = List.filled_by(rng.below(4), _ => rng.below(count))
    priorities = random_priorities(edit rng)

    // The emulator's time is exponential in their sum.
    most_repeats = if limited.size > 2 { 2 } else { 3 }
    sample = Sample {
      ..functions,
      tasks: tasks.map(f => "f{f}"),
      limits: limited.map(f => ("f{f}", 1 + rng.below(most_repeats))),
      handlers: handlers.map(f => ("f{f}", priorities[rng.below(3)])),
    }

    firmware = sample.build()
    for i, answer in bounds_and_truths(firmware) {
      expect (answer is none)
        == (handlers + [tasks[i]]).any(f => has_unlimited_cycle(callees, limited, [f]))
      Comparison { bound, truth, has_warning } = answer else continue
      expect if has_warning { bound >= truth } else { bound == truth }
    }
  }
}

test "an unknown answer names a shortest series of calls to a problem" (seed: u32) with scenarios {
  var rng = random.new(seed)
  count = 1 + rng.below(12)
  (functions, callees) = random_functions(edit rng, count)
  firmware = Sample { ..functions, tasks: List.filled_by(count, f => "f{f}") }.build()
  result = run_files(firmware.machine.memory, firmware.task_file)

  // There are no limits, so a function has a problem if it's on a cycle.
  calls = graph.Graph.of_lists(callees)
  has_problem = calls.cycles().map(cycle => cycle is not none)
  for task, answer in read_answers(firmware, result) {
    shortest = if has_problem[task] {
      1
    } else {
      calls.shortest_path(task, f => has_problem[f])?.size
    }

    expect (answer is :unknown(_)) == (shortest is not none)
    :unknown(entries) = answer else continue
    path = entries.map(entry => firmware.tasks.find(entry) else panic("each function is a task"))
    expect path.size == shortest and path[0] == task and has_problem[path[path.size - 1]]
    for i in 1..path.size { expect callees[path[i - 1]].has(path[i]) }
  }
}

test "whatever the code, a path neither goes wrong nor goes over a bound that was given" (seed: u32)
    with scenarios {
  var rng = random.new(seed)
  for _ in 0..programs_per_seed { expect_bounds_hold(random_code(edit rng).build()) }
}

test "recursions that each have one limit get the emulator's answer, however they stack up" (
  seed: u32,
) with scenarios {
  var rng = random.new(seed)
  for answer in bounds_and_truths(random_recursions(edit rng).build()) {
    Comparison { bound, truth, .. } = answer else panic("every cycle has a limit")
    expect bound == truth
  }
}

test "a recursion with several limits gets the emulator's answer, unless it's too large" (seed: u32)
    with scenarios {
  set_time_limit(120s)
  var rng = random.new(seed)
  var sample = random_small_recursion(edit rng)
  if rng.below(2) == 0 { sample.handlers.push(("f{rng.below(2)}", 1)) }
  for answer in bounds_and_truths(sample.build()) {
    Comparison { bound, truth, has_warning } = answer else panic("every cycle has a limit")
    expect if has_warning { bound >= truth } else { bound == truth }
  }
}

test "adding a limit never raises a bound, unless the new report warns" (seed: u32) with scenarios {
  var rng = random.new(seed)
  count = 2 + rng.below(7)
  var sample = Sample {
    ..random_functions(edit rng, count).0,
    tasks: List.filled_by(count, f => "f{f}"),
    handlers: List.filled_by(rng.below(2), _ => ("f{rng.below(count)}", 1)),
  }

  var unlimited = copy sample.tasks, before = answers_of(sample.build())
  rng.shuffle(edit unlimited)
  for function in unlimited {
    sample.limits.push((function, 1 + rng.below([3, 3, 30, 0xffff_ffff][rng.below(4)])))
    after = answers_of(sample.build())
    for task, answer in before {
      :bounded(bound_before, _) = answer else continue
      :bounded(bound, lines) = after[task] else panic("a limit made a task unknown")
      expect bound <= bound_before or lines.any(line => line.action is :warns_of_limits)
    }

    before = after
  }
}

test "a limit is only trusted if it can't be meant for just one of several functions" (seed: u32)
    with scenarios {
  var rng = random.new(seed)
  sample = random_recursions(edit rng)
  firmware = Sample { ..sample, limits: [] }.build()

  // Each line comes with a twin that gives any limit by address, and whether it might mislead.
  var lines = firmware.task_file.lines().map(line => ("{line}", "{line}", false))
  for (function, limit) in sample.limits {
    address = "0x{firmware.names[function].hex(1)}"
    others = List.filled_by([0, 0, 1, 2][rng.below(4)], i => "{function}_{i}")
    for name in others {
      line = "function {name} 0x{firmware.names[function].hex(1 + rng.below(6))}"
      lines.push((line, line, false))
    }

    words = [address, function] + others
    word = words[rng.below(words.size)]
    might_mislead = word != address and not others.is_empty()
    lines.push(("limit {word} {limit}", "limit {address} {limit}", might_mislead))
  }

  rng.shuffle(edit lines)
  result = run_files(firmware.machine.memory, lines.map(it => it.0).join("\n"))
  if lines.find_where(it => it.2) is some(index) {
    expect result == refused("tasks:{index + 1}: give this limit by address")
  } else {
    expect result.exit_code == 0
    expect result == run_files(firmware.machine.memory, lines.map(it => it.1).join("\n"))
  }
}

// The three are on the way into its recursion, in the rounds, and on the way out.
test "a function has at most three frames in a printed chain, or one for each call" (seed: u32)
    with scenarios {
  var rng = random.new(seed)
  firmware = random_large_recursion(edit rng).build()
  for answer in answers_of(firmware) {
    :bounded(_, lines) = answer else panic("every cycle has a limit")
    frames = lines.filter(line => line.action is not :warns_of_limits)
    is_call_by_call = firmware.machine.limits.size > 1 and frames.size == lines.size
    for function, own in frames.group_by(line => line.function) {
      expect own.size <= if is_call_by_call { Set.of(own.map(it => it.action)).size } else { 3 }
      if firmware.machine.limits.get(function) is some(limit) {
        expect own.sum(line => line.times) <= limit
      }
    }
  }
}

test "an image of raw bytes gets a bound that holds, or a list of problems" (seed: u32)
    with scenarios {
  var rng = random.new(seed)
  for _ in 0..programs_per_seed { expect_bounds_hold(random_bytes(edit rng).build()) }
}

test "firmware under a kernel gets the emulator's answer" (seed: u32) with scenarios {
  set_time_limit(120s)
  var rng = random.new(seed)
  for _ in 0..3 { expect_bounds_hold(random_kernel(edit rng).build()) }
}

test "an interrupt stack is unknown just as a bounded task would be with no such stacks" (seed: u32)
    with scenarios {
  var rng = random.new(seed)
  var sample = random_kernel(edit rng)
  drawn = sample.build()
  if not drawn.machine.assumed.has(drawn.tasks[0]) {
    sample.assumed.push(Assumed { function: sample.tasks[0], bytes: 4 })
  }

  firmware = sample.build()
  before = answers_of(Sample { ..sample, stacks: [] }.build())
  for i, answer in answers_of(firmware) {
    expected = before[if i < firmware.tasks.size { i } else { 0 }]
    expect if expected is :unknown(_) { answer == expected } else { answer is :bounded(_, _) }
  }
}

test "sizes add just their own section, and the exit code says whether they're enough" (seed: u32)
    with scenarios {
  var rng = random.new(seed)
  var sample = random_kernel(edit rng)
  firmware = sample.build()
  before = run_files(firmware.machine.memory, firmware.task_file)
  (blocks, problems) = before.stdout.cut_text("\nproblems:\n")
  titles = blocks.split_text("\n\n").map(block => block.cut_text(": ").0)

  var sizes = Map<Text, Int>(), section = "", exit_code = before.exit_code
  for i, answer in read_answers(firmware, before) {
    bound: Int? = if answer is :bounded(bytes, _) { bytes } else { none }
    if not titles[..i].has(titles[i]) and rng.below(3) > 0 {
      sizes[titles[i]] = ((bound else 100) + rng.between(-1, 2)).clamp(4, 0xffff_ffff)
    }

    given = sizes.get(titles[i]) else continue
    var verdict = "unknown"
    if bound is some(needed) {
      verdict = "{(given - needed).abs()} {if given < needed { "short" } else { "spare" }}"
      if given < needed { exit_code = 4 }
    }

    if section.is_empty() { section.add("\nsizes:\n") }
    section.add("  {titles[i]}: {given} given, {verdict}\n")
  }

  sample.sizes = sizes.map((title, given) => ("{title.words().list()[1]}", given))
  rng.shuffle(edit sample.sizes)

  // The sizes go first, before the lines that they refer to.
  lines = sample.build().task_file.lines().sorted_by(line => not line.starts_with("size "))
  ending = if problems is some(list) { "\nproblems:\n{list}" } else { "" }
  expect run_files(firmware.machine.memory, lines.join("\n"))
    == scenarios.CommandResult { exit_code, stdout: "{blocks}{section}{ending}" }
}
