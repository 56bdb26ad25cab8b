import random
import ./assembler { assemble }
import ./program { Hints, Limit, Problem }
import ./sources { even_and_odd }
import ./walk

const countdown = "f: reserve 6; branch out; call f; out: reserve 1; release 7; ret"

// The function at address 0 is number 0.
fn bounds_of(source: Str, limits: [(Str, Limit)] = []) -> Bounds {
  assembly = assemble(source)
  hints = Hints { limits: Map.of(limits, ((label, limit)) => (assembly.address(label), limit)) }
  solve(walk.find_functions(assembly.image, [0], hints).functions)
}

// A frame that's repeated is listed that many times, and a warning is left out.
fn frame_sizes(source: Str, limits: [(Str, Limit)] = []) -> List<Int> {
  bounds = bounds_of(source, limits)
  var chain = Chain()
  bounds.add_frames(0, edit chain)
  expect bounds.of(0) == chain.bytes
  chain.frames
    .filter(frame => frame.use is not :warning_of_limits(_))
    .flat_map(frame => List.filled(frame.times, Int(frame.size)))
}

test "the heaviest chain wins, and not the longest or the one with the largest frame" {
  source = """
    call long; call large; reserve 60; call small; halt
    long: call a; ret; a: call b; ret; b: call c; ret; c: ret
    large: reserve 100; release 100; ret
    small: reserve 50; release 50; ret
    """
  expect frame_sizes(source) == [64, 54]
}

test "a function's own peak can outweigh its calls" {
  expect frame_sizes("call f; reserve 9; halt; f: push 1; pop 1; ret") == [13]
}

test "a tail call gives up its frame" {
  expect frame_sizes("reserve 30; release 30; tail f; f: reserve 40; halt") == [0, 44]
  expect frame_sizes("reserve 50; release 50; tail f; f: reserve 40; halt") == [54]
}

test "a function is analyzed once, though 2^80 paths lead to it" {
  source =
    List.filled_by(80, i => "f{i}: call f{i + 1}; push 1; call f{i + 1}; pop 1; ret").join("\n")
  bounds = bounds_of("{source}\nf80: ret")
  expect bounds.functions.size == 81 and bounds.of(0) == 80 * 8 + 4
}

test "recursion makes its callers unknown, but not its callees" {
  bounds =
    bounds_of("call f; halt; f: call leaf; branch out; call g; out: ret; g: tail f; leaf: ret")
  expect bounds.functions.map(function => function.entry) == [0, 8, 28, 24]
  expect [0, 1, 2, 3].map(id => bounds.of(id) is none) == [true, true, false, true]
  expect bounds.path_to_problem(0) == [0, 1]
  expect bounds.functions[1].problems == [Problem { site: 16, kind: :no_limit }]
}

test "a problem far down makes the answer unknown, even off the heaviest chain" {
  bounds = bounds_of("call f; reserve 900; halt; f: tail g; g: call r; ret")
  expect bounds.of(0) is none and bounds.path_to_problem(0) == [0, 1, 2]
}

test "a function appears as often as its limit allows, and the last time is at its peak" {
  expect frame_sizes(countdown, [("f", 1)]) == [11]
  expect frame_sizes(countdown, [("f", 3)]) == [10, 10, 11]
}

test "the largest limit takes no longer, and its bound is exact" {
  expect bounds_of(countdown, [("f", 0xffff_ffff)]).of(0) == 10 * 0xffff_ffff + 1
}

test "a limit on a function that isn't recursive changes nothing" {
  expect frame_sizes("main: call f; halt; f: push 1; halt", [("main", 5), ("f", 9)]) == [4, 8]
}

test "one limit on a cycle is enough, wherever the cycle is entered" {
  expect frame_sizes(even_and_odd, [("even", 2)]) == [10, 20, 10, 20]
  expect frame_sizes(even_and_odd, [("odd", 2)]) == [10, 20, 10, 20, 10]
}

test "with several limits, a function only appears as often as the others let it" {
  expect frame_sizes(even_and_odd, [("even", 2), ("odd", 3)]).sorted() == [10, 10, 20, 20]
}

test "above the ceiling, each function appears as often as its own limit allows" {
  expect bounds_of(even_and_odd, [("even", 2), ("odd", 200_000)]).of(0) == 2 * 10 + 200_000 * 20
}

test "a call that several rounds share is listed once, with all of its repeats" {
  source = """
    a: call hub; ret
    b: call hub; ret
    hub: push 1; call pick; pop 1; ret
    pick: branch out; call a; call b; out: ret
    """

  // All the rounds but one go through hub, and then the exit does. Only a search merges the two.
  (limit, expected): (Limit, List<Int>) = each((4, [7]), (100_000, [100_002, 1]))
  var chain = Chain()
  bounds_of(source, [("a", 3), ("b", limit)]).add_frames(0, edit chain)
  expect chain.frames.filter(frame => frame.size == 8).map(frame => Int(frame.times)) == expected
}

test "every cycle needs a limit on it" {
  source = "f: branch a; call g; a: ret; g: branch b; call f; call g; b: ret"
  expect bounds_of(source, [("f", 3)]).of(0) is none
  expect bounds_of(source, [("f", 3)]).path_to_problem(0) == [0, 1]
  expect bounds_of(source, [("g", 3)]).of(0) == 7 * 4
}

test "a cycle of tail calls needs a limit, but any will do" {
  source = "a: push 1; pop 1; tail b; b: tail c; c: reserve 20; release 20; tail a"
  expect bounds_of(source).of(0) is none
  expect frame_sizes(source, [(each("a", "b", "c"), each(1, 50))]).sum() == 24
}

test "a function that leaves by a tail call still counts against its limit" {
  expect frame_sizes("f: tail g; g: push 1; branch out; call f; out: pop 1; ret", [("f", 2)])
    == [0, 8, 0, 8]
}

test "one recursion on top of another adds to it" {
  source = "outer: branch a; call outer; a: call f; ret\n{countdown}"
  expect frame_sizes(source, [("outer", 2), ("f", 2)]) == [4, 4, 10, 11]
}

test "a tail call back into the limited function is shown in the chain" {
  expect frame_sizes("f: branch out; call g; out: ret; g: tail f", [("f", 2)]) == [4, 0, 4, 4]
}

test "the check refuses a bound that's a byte too low, or one that ignores a problem" {
  bounds = bounds_of("main: call even; halt\n{even_and_odd}", [("even", 3)])
  id = each(0..3)
  var figures = copy bounds.figures, functions = copy bounds.functions
  expect certificate.check(functions, figures)
  match each(0..3) {
    0 => figures[id].bound -= 1
    1 => functions[id].problems.push(Problem { site: 0, kind: :illegal })
    else => functions[1].limit = 4
  }

  expect not certificate.check(functions, figures)
}

// The heaviest chain that goes on from `id`, found by trying every call. `seen` counts the
// appearances so far of each function that has a limit.
fn heaviest_chain(
  functions: [Function],
  id: FunctionId,
  take seen: List<Int>,
  edit known: Map<(FunctionId, List<Int>), Int>,
) -> Int {
  if functions[id].limit is not none { seen[id] += 1 }
  if known.get((id, seen)) is some(bytes) { return bytes }

  var most: Int = functions[id].peak
  for call in functions[id].calls {
    if functions[call.callee].limit == seen[call.callee] { continue }
    most = max(most, call.held + heaviest_chain(functions, call.callee, seen, edit known))
  }

  known[(id, seen)] = most
  most
}

// These have more limits, and higher ones, than the emulator can run.
test "within the ceiling, every bound is that of the heaviest chain" (seed: u32) {
  var rng = random.new(seed)
  count = 2 + rng.below(9)
  var limits = List<Limit?>(), room = 600
  for _ in 0..count {
    limit = 1 + rng.below([2, 12][rng.below(2)])
    is_limited = limit < room and rng.below(3) > 0
    limits.push(if is_limited { limit } else { none })
    if is_limited { room /= limit + 1 }
  }

  functions = List.filled_by(count, id => {
    // Only a function with a limit is called from further on, so every cycle has one.
    calls = List
      .filled_by(1 + rng.below(4), site => {
        Call { site, callee: rng.below(count), held: 4 * rng.below(6) }
      })
      .filter(call => call.callee > id or limits[call.callee] is not none)
    Function { entry: 0, peak: 20 + rng.below(40), peak_at: 0, limit: limits[id], calls }
  })

  bounds = solve(functions)
  var known = Map<(FunctionId, List<Int>), Int>()
  for id in 0..count {
    var chain = Chain()
    bounds.add_frames(id, edit chain)
    expect chain.bytes == heaviest_chain(functions, id, List.filled(count, 0), edit known)
  }
}
