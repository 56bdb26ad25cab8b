// Compares the printed answers with an emulator's, on random programs.
import random { Rng }
import ./assembler { assemble }
import ./emulator { Machine }
import ./report { Report }

const programs_per_seed = 10

// The task starts at address 0. Handlers, sites, targets and limited functions are given by label.
data Sample {
  source: Text = "",
  handlers: List<(Text, Int)> = [],
  targets: List<(Text, List<Text>)> = [],
  limits: List<(Text, Int)> = [],
}

// Returns the printed bound and the most stack that the emulator uses, or none if it's unknown.
fn Sample.bound_and_truth(self) -> (Int, Int)? {
  code = assemble(@source)
  var machine = Machine { memory: code.image.bytes }, text = "task 0x0\n"
  for label, address in code.labels { text.add("function {label} 0x{address.hex(1)}\n") }
  for (label, priority) in @handlers {
    text.add("interrupt {label} {priority}\n")
    machine.handlers.push((code.address(label), priority))
  }

  for (site, labels) in @targets {
    text.add("targets {site} {labels.join(" ")}\n")
    machine.targets[code.address(site)] = labels.map(label => Int(code.address(label)))
  }

  for (label, limit) in @limits {
    text.add("limit {label} {limit}\n")
    machine.limits[code.address(label)] = limit
  }

  bound = try printed_bound(code.image, setup.parse(text, code.image))
  (bound, machine.most_stack_used(0))
}

// It also checks that the printed frames add up to it, and form a chain.
fn printed_bound(image: Image, tasks: Setup) -> Int? {
  analysis = analyze(image, tasks)
  report = Report { setup: tasks, functions: analysis.functions() }
  text = report.task("t", analysis.answer(0))
  expect text.contains("unknown") == not report.problems().is_empty()
  if text.contains("unknown") { return none }

  lines = text.lines()
  bound = lines[1..].sum(line => line.words().first()?.to_int() else panic("a frame has a size"))
  expect lines[0] == "task t: {bound} bytes"
  if tasks.hints.limits.size <= 1 { expect_connected(lines[1..]) }
  bound
}

// Each line of a chain is about the function that the line above it enters.
fn expect_connected(lines: [Str]) {
  for i in 1..lines.size {
    (above, below) = (lines[i - 1].words().list(), lines[i].words().list())
    expect below[1] == match above[2] {
      "calls" | "tail-calls" => above[3]
      "at" => above[6]
      else => "interrupt"
    }
  }
}

// Well-formed functions f0, f1 and so on, in which every call can be skipped. Also returns which
// functions each one calls.
fn random_functions(edit rng: Rng, count: Size) -> (Sample, List<List<Int>>) {
  var sample = Sample {}, callees = List.filled(count, List<Int>())
  for f in 0..count {
    registers = rng.below(4)
    sample.source.add("f{f}: push {registers}\n")
    for c in 0..rng.below(3) {
      size = rng.below(40)
      is_tail = rng.below(4) == 0

      // Most calls go to later functions, or nearly every program would be recursive.
      chosen = List.filled_by(1 + rng.below(2), _ => max(rng.below(count), rng.below(count)))
      callees[f].extend(chosen)
      operand = if chosen.size == 1 { "f{chosen[0]}" } else { "r" }
      if chosen.size > 1 {
        sample.targets.push(("site{f}_{c}", chosen.map(it => "f{it}")))
      }

      exit = if is_tail { "release {size}; pop {registers};" } else { "" }
      sample.source.add("reserve {size}; branch skip{f}_{c}; {exit}\n")
      sample.source.add("site{f}_{c}: {if is_tail { "tail" } else { "call" }} {operand}\n")
      sample.source.add("skip{f}_{c}: release {size}\n")
    }

    sample.source.add("pop {registers}; ret\n")
  }

  (sample, callees)
}

// Whether some chain of calls from the last in `path` repeats a function without meeting a limit.
fn has_unlimited_cycle(callees: [List<Int>], limited: [Int], path: [Int]) -> Bool {
  callees[path[path.size - 1]].any(callee => {
    if path.find(callee) is some(start) { return not path[start..].any(it => limited.has(it)) }
    has_unlimited_cycle(callees, limited, path + [callee])
  })
}

test "well-formed programs get the emulator's answer, or more with several limits" (seed: u32) {
  var rng = random.new(seed)
  for _ in 0..programs_per_seed {
    count = 1 + rng.below(4)
    (functions, callees) = random_functions(edit rng, count)
    limited = List.filled_by(count, i => i).filter(_ => rng.below(2) == 0)
    handlers = List.filled_by(rng.below(4), _ => rng.below(count))

    // The emulator's time is exponential in their sum.
    most_repeats = if limited.size > 2 { 2 } else { 3 }
    sample = Sample {
      ..functions,
      limits: limited.map(f => ("f{f}", 1 + rng.below(most_repeats))),
      handlers: handlers.map(f => ("f{f}", 1 + rng.below(3))),
    }

    answer = sample.bound_and_truth()
    expect (answer is none) == (handlers + [0]).any(f => has_unlimited_cycle(callees, limited, [f]))
    (bound, truth) = answer else continue
    expect if limited.size <= 1 { bound == truth } else { bound >= truth }
  }
}

// Any instructions in any order, so that paths share code, fall into each other and go wrong.
fn random_code(edit rng: Rng) -> Sample {
  var sample = Sample {}
  count = 2 + rng.below(10)
  for i in 0..count {
    label = "i{rng.below(count)}"
    choices: List<Text> = [
      "ret",
      "ret",
      "ret",
      "halt",
      "work",
      "push 1",
      "pop 1",
      "reserve 4",
      "release 4",
      "reserve 9",
      "jump {label}",
      "branch {label}",
      "branch {label}",
      "call {label}",
      "call {label}",
      "tail {label}",
      "jump r",
      "call r",
      "tail r",
    ]
    instruction = choices[rng.below(choices.size)]
    sample.source.add("i{i}: {instruction}\n")
    if instruction.ends_with(" r") and rng.below(8) > 0 {
      sample.targets.push(("i{i}", [label, "i{rng.below(count)}"]))
    }

    if sample.limits.size < 2 and rng.below(6) == 0 {
      sample.limits.push(("i{i}", 1 + rng.below(2)))
    }

    if rng.below(12) == 0 { sample.handlers.push(("i{i}", 1 + rng.below(2))) }
  }

  sample
}

test "whatever the code, a path neither goes wrong nor goes over a bound that was given" (
  seed: u32,
) {
  var rng = random.new(seed)
  for _ in 0..programs_per_seed {
    sample = random_code(edit rng)
    (bound, truth) = sample.bound_and_truth() else continue
    expect if sample.limits.is_empty() { bound == truth } else { bound >= truth }
  }
}
