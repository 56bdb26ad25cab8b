import ./assembler { assemble }
import ./program { Assumption, Program }
import ./trail { unvisited }
import ./walk

// `main` goes on after a callee that returns only by way of a tail call. `f` and `g` share `out`.
const source = """
  main: push 1; call f; site: call r; reserve 8; branch stop; work; stop: halt
  f: branch out; tail h
  g: push 2; pop 2; jump out
  h: ret
  out: work; ret
  """

fn example_hints() -> Hints {
  code = assemble(source)
  Hints { targets: Map.of_pairs([(code.address("site"), [code.address("g"), code.address("h")])]) }
}

fn found() -> Program {
  walk.find_functions(assemble(source).image, [0], example_hints())
}

fn passes(program: Program, hints: Hints = example_hints()) -> Bool {
  image = assemble(source).image
  Findings {
    image,
    hints,
    functions: program.functions,
    ids: program.ids,
    trail: program.trail,
  }.cover_every_path()
}

test "what the walk finds passes" {
  expect passes(found())
  expect found().functions.size == 4 and found().functions.all(it => it.problems.is_empty())
}

test "the check notices any instruction that wasn't visited, or was at another depth" {
  var program = found()
  edit visit = program.trail.first_visits[each(0..15)]
  if each(true, false) { visit = unvisited } else { visit.depth += 4 }
  expect not passes(program)
}

test "the check notices shared code that only one function followed" {
  var program = found()
  expect program.trail.later_visits.size == 2
  _ = program.trail.later_visits.swap_remove(copy program.trail.later_visits.key_at(each(0..2)))
  expect not passes(program)
}

test "the check notices a walk that stopped at a call, taking its callee never to return" {
  var program = found()
  for word in 2..7 { program.trail.first_visits[word] = unvisited }
  expect not passes(program)
  program.trail.returns[1] = false
  expect not passes(program)
}

test "the check notices a peak that's a byte too low, or a function with the wrong limit" {
  var program = found()
  edit function = program.functions[each(0..4)]
  if each(true, false) { function.peak -= 1 } else { function.limit = 1 }
  expect not passes(program)
}

test "the check notices a call that's missing, holds too little or enters the wrong function" {
  var program = found()
  edit calls = program.functions[0].calls
  at = each(0..3)
  match each(0..3) {
    0 => _ = calls.remove(at)
    1 => calls[at].held -= 1
    else => calls[at].callee = 0
  }

  expect not passes(program)
}

test "the check notices a target that wasn't followed, or a list that was guessed" {
  var hints = example_hints()
  match each(0..3) {
    0 => hints.targets[8] = example_hints().targets[8] + [0]
    1 => hints.targets[8] = []
    else => hints.targets.clear()
  }

  expect not passes(found(), hints)
}

test "the check notices a function that was listed twice" {
  var program = found()
  program.functions.push(program.functions[each(0..4)])
  expect not passes(program)
}

test "the check notices an assumption that's charged too little, doesn't return or wasn't made" {
  var hints = example_hints()
  hints.assumed[0] = Assumption { bytes: 40, may_return: true }
  var program = walk.find_functions(assemble(source).image, [0], hints)
  expect passes(program, hints)
  match each(0..3) {
    0 => program.functions[0].peak -= 1
    1 => program.trail.returns[0] = false
    else => hints.assumed.clear()
  }

  expect not passes(program, hints)
}

test "the check only lets a walk stop at an assumed function that's said never to return" {
  var hints = example_hints()
  callee = assemble(source).address("f")
  hints.assumed[callee] = Assumption { bytes: 40, may_return: false }
  program = walk.find_functions(assemble(source).image, [0], hints)
  expect program.functions.size == 2 and passes(program, hints)
  hints.assumed[callee].may_return = true
  expect not passes(program, hints)
}
