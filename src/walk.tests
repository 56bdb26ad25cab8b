import random
import ./assembler { assemble }
import ./samples { random_code }
import ./task_file

// The first function starts at address 0.
fn functions_of(source: Str) -> List<Function> {
  find_functions(assemble(source).image, [0]).functions
}

fn problems_of(source: Str) -> List<(Int, ProblemKind)> {
  functions_of(source).flat_map(function => function.problems.map(it => (Int(it.site), it.kind)))
}

test "a frame's peak is on its deepest path, and includes the return address" {
  functions = functions_of("push 2; branch out; reserve 100; release 100; out: pop 2; ret")
  expect functions == [Function { entry: 0, peak: 112, peak_at: 8 }]
}

test "a call holds the frame as it is at that point, and a tail call holds nothing" {
  [main, leaf] = functions_of("push 1; call f; reserve 40; call f; release 44; tail f; f: ret")
    else panic("two functions")
  expect main.calls.map(call => (call.site, call.held)) == [(4, 8), (12, 48), (20, 0)]
  expect main.calls.all(call => call.callee == 1) and leaf.entry == 24
}

test "a loop that leaves the stack as it found it is followed once" {
  expect functions_of("top: push 3; pop 3; branch top; jump top")
    == [Function { entry: 0, peak: 16, peak_at: 0 }]
}

test "what follows a call that never returns isn't taken for code" {
  expect problems_of("push 1; call f; word 0; f: {each("halt", "jump f", "tail g; g: halt")}")
    .is_empty()
}

test "a function returns if one that it tail-calls does" {
  expect functions_of("call f; reserve 50; halt; f: tail g; g: tail h; h: ret")[0].peak == 54
}

test "the code after a recursive call is followed once any path returns" {
  expect functions_of("f: branch out; call f; reserve 50; release 50; out: ret")[0].peak == 54
}

test "code that two functions jump into counts in both, each at its own depth" {
  functions = functions_of(
    "branch go; call f; go: push 1; jump die; f: push 5; jump die; die: reserve 8; halt"
  )
  expect functions.map(function => function.peak) == [16, 32]
  expect functions.all(function => function.problems.is_empty())
}

test "shared code has to be even for every function that uses it" {
  source = "call f; call g; halt; f: jump out; g: branch out; push 1; jump out; out: branch done; halt; done: ret"
  expect problems_of(source).has((28, :uneven_depth))
}

test "code that can't be followed is a problem" {
  expect problems_of("work; word 0") == [(4, :illegal)]
  expect problems_of(each("work", "jump 400", "call 400", "tail 2")) == [(0, :no_destination)]
  expect problems_of("branch 400; ret") == [(0, :no_destination)]
  expect problems_of("jump go; f: ret; go: call f") == [(8, :no_destination)]
  expect problems_of(each("jump r", "tail r", "call r; ret")) == [(0, :no_targets)]
  expect problems_of("call r; call r; ret") == [(0, :no_targets)]
}

test "a stack that doesn't balance is a problem" {
  expect problems_of("setsp r; ret") == [(0, :stack_pointer_set)]
  expect problems_of("top: push 1; branch top; branch top; halt") == [(0, :uneven_depth)]
  expect problems_of("push 1; release 5; ret") == [(4, :pops_return_address)]
  expect problems_of("reserve 1; {each("ret", "tail 0")}") == [(4, :leaves_frame)]
}

test "an indirect call returns if any of its targets does" {
  image = assemble("call r; reserve 50; halt; stuck: halt; fine: ret").image
  for (targets, peak) in [([12, 12], 4), ([12, 16], 54), ([16, 12], 54)] {
    var hints = Hints {}
    hints.targets[0] = targets.map(it => Address(it))
    expect find_functions(image, [0], hints).functions[0].peak == peak
  }
}

// Checks that the image is walked if just this much code is allowed, and refused with any less.
fn expect_amount(image: Image, entries: [Address], hints: Hints, amount: Size) {
  _ = find_functions(image, entries, hints, amount)
  if amount > 0 {
    expect find_functions(image, entries, hints, amount - 1) fails TooMuchCode {}
  }
}

test "an instruction counts once for each function that reaches it, and other words don't count" {
  (source, amount): (Str, Size) = each(
    ("top: branch top; branch out; work; out: ret; work", 4),
    ("call f; call g; call f; halt; f: work; g: work; ret", 4 + 3 + 2),
    ("call f; work; f: halt", 2),
    ("call r; word 0", 1),
  )
  expect_amount(assemble(source).image, [0, 0], Hints {}, amount)
}

test "each listed target counts for each function, even if it's repeated or can't be followed" {
  source = "call f; f: {each("call r", "jump r", "tail r")}; halt"
  var hints = Hints {}
  hints.targets[4] = [8, 8, 8]
  expect_amount(assemble(source).image, [0], hints, 1 + (1 + 3) + 1)
  expect_amount(assemble("push 1; tail r; halt").image, [0, 4], hints, (1 + 4) + 4 + 1)
}

test "an assumed function's code only counts for another that runs into it" {
  var hints = Hints {}
  hints.assumed[8] = program.Assumption { bytes: 40, may_return: true }
  expect_amount(assemble("call f; halt; f: work; ret").image, [0, 8], hints, 2)
  expect_amount(assemble("call f; work; f: work; ret").image, [0, 8], hints, 4)
}

test "any code is refused just when there's more of it than is allowed" (seed: u32) {
  var rng = random.new(seed)
  firmware = random_code(edit rng).build()
  image = Image { bytes: firmware.machine.memory }
  given = task_file.parse(firmware.task_file, image)
  found = find_functions(image, given.tasks, given.hints)

  var amount = 0
  for id in 0..found.functions.size {
    for address in 0..image.bytes.size by 4 {
      if found.trail.visit(u32(id), address) is none { continue }
      amount += 1 + (firmware.machine.targets.get(address)?.size else 0)
    }
  }

  expect_amount(image, given.tasks, given.hints, amount)
}
