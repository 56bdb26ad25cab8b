import ./assembler { assemble }
import ./walk

// The function at address 0 is number 0.
fn bounds_of(source: Str) -> Bounds {
  solve(walk.find_functions(assemble(source).image, [0]).functions)
}

fn frame_sizes(source: Str) -> List<Int> {
  bounds = bounds_of(source)
  var chain = Chain()
  bounds.add_frames(0, edit chain)
  expect bounds.of(0) == chain.bytes
  chain.frames.map(frame => Int(frame.size))
}

test "the heaviest chain wins, and not the longest or the one with the largest frame" {
  source = """
    call long; call large; reserve 60; call small; halt
    long: call a; ret; a: call b; ret; b: call c; ret; c: ret
    large: reserve 100; release 100; ret
    small: reserve 50; release 50; ret
    """
  expect frame_sizes(source) == [64, 54]
}

test "a function's own peak can outweigh its calls" {
  expect frame_sizes("call f; reserve 9; halt; f: push 1; pop 1; ret") == [13]
}

test "a tail call gives up its frame" {
  expect frame_sizes("reserve 30; release 30; tail f; f: reserve 40; halt") == [0, 44]
  expect frame_sizes("reserve 50; release 50; tail f; f: reserve 40; halt") == [54]
}

test "a function is analyzed once, though 2^80 paths lead to it" {
  source =
    List.filled_by(80, i => "f{i}: call f{i + 1}; push 1; call f{i + 1}; pop 1; ret").join("\n")
  bounds = bounds_of("{source}\nf80: ret")
  expect bounds.functions.size == 81 and bounds.of(0) == 80 * 8 + 4
}

test "recursion makes its callers unknown, but not its callees" {
  bounds =
    bounds_of("call f; halt; f: call leaf; branch out; call g; out: ret; g: tail f; leaf: ret")
  expect bounds.functions.map(function => function.entry) == [0, 8, 28, 24]
  expect [0, 1, 2, 3].map(id => bounds.of(id) is none) == [true, true, false, true]
  expect bounds.path_to_problem(0) == [0, 1]
  expect bounds.functions[1].problems == [Problem { site: 16, kind: :no_limit }]
}

test "a problem far down makes the answer unknown, even off the heaviest chain" {
  bounds = bounds_of("call f; reserve 900; halt; f: tail g; g: call r; ret")
  expect bounds.of(0) is none and bounds.path_to_problem(0) == [0, 1, 2]
}
