// Draws random programs, each with its task file and an emulator that's set up in the same way.
import random { Rng }
import ./assembler { assemble }
import ./emulator { Machine }

// A place in the code is given as in a task file, by its label or its address.
pub data Sample {
  source: Text = "",
  stray_bytes: List<u8> = [],  // after the image's last word
  tasks: List<Text> = [],
  handlers: List<(Text, Int)> = [],
  targets: List<(Text, List<Text>)> = [],
  limits: List<(Text, Int)> = [],
  assumed: List<Assumed> = [],
  stacks: List<Int> = [],         // the priority that each starts from
  sizes: List<(Text, Int)> = [],  // of a task, by its place, or of a stack, by its name
}

pub data Assumed { function: Text, bytes: Int, may_return: Bool = true }

pub fn stack_name(start: Int) -> Text { "s{start}" }

fn hex(address: Int) -> Text { "0x{address.hex(1)}" }

// The image is the machine's memory.
pub data Firmware {
  machine: Machine,
  task_file: Text = "",
  tasks: List<Int> = [],
  names: Map<Text, Int> = Map(),
}

fn Firmware.address(self, place: Str) -> Int {
  @names.get(place) else place.strip_prefix("0x")?.parse_digits(16) else panic("no place {place}")
}

pub fn Sample.build(self) -> Firmware {
  code = assemble(@source)
  var built = Firmware { machine: Machine { memory: code.image.bytes + @stray_bytes } }
  for label, address in code.labels {
    built.task_file.add("function {label} {hex(address)}\n")
    built.names[label] = address
  }

  for task in @tasks {
    built.task_file.add("task {task}\n")
    built.tasks.push(built.address(task))
  }

  for (handler, priority) in @handlers {
    built.task_file.add("interrupt {handler} {priority}\n")
    built.machine.handlers.push((built.address(handler), priority))
  }

  for (site, targets) in @targets {
    built.task_file.add("targets {site} {targets.join(" ")}\n")
    built.machine.targets[built.address(site)] = targets.map(target => built.address(target))
  }

  for (function, limit) in @limits {
    built.task_file.add("limit {function} {limit}\n")
    built.machine.limits[built.address(function)] = limit
  }

  for Assumed { function, bytes, may_return } in @assumed {
    built.task_file.add("assume {function} {bytes}{if may_return { "" } else { " noreturn" }}\n")
    built.machine.assumed[built.address(function)] = bytes
    if not may_return { _ = built.machine.never_return.add(built.address(function)) }
  }

  for start in @stacks {
    built.task_file.add("stack {stack_name(start)} from {start}\n")
    built.machine.stacks.push(start)
  }

  for (what, bytes) in @sizes { built.task_file.add("size {what} {bytes}\n") }

  built
}

// A program of any kind that the emulator can run, with more handlers and the lines for a kernel.
pub fn random_kernel(edit rng: Rng) -> Sample {
  var sample = match rng.below(4) {
    0 => random_bytes(edit rng)
    1 => random_code(edit rng)
    2 => random_recursions(edit rng)
    else => Sample { ..random_functions(edit rng, 4).0, tasks: ["f0", "f1"] }
  }

  firmware = sample.build()
  entries = firmware.tasks + firmware.names.filter_map((name, address) => {
    if name.starts_with("site") or name.starts_with("skip") { none } else { address }
  })

  for entry in Set.of(entries) {
    if rng.below(3) > 0 { continue }
    bytes = [4, 0xffff_ffff, rng.between(5, 40), rng.between(5, 200)][rng.below(4)]
    sample.assumed.push(Assumed { function: hex(entry), bytes, may_return: rng.below(3) > 0 })
  }

  priorities = random_priorities(edit rng) + random_priorities(edit rng)
  for _ in 0..rng.below(5) {
    sample.handlers.push((hex(entries[rng.below(entries.size)]), priorities[rng.below(6)]))
  }

  sample.stacks = Set.of(List.filled_by(rng.below(4), _ => priorities[rng.below(6)])).keys()
  sample
}

// Up to three of `count` places, in any order. One may be there twice.
pub fn random_tasks(edit rng: Rng, count: Size) -> List<Int> {
  List.filled_by(1 + rng.below(3), _ => rng.below(count))
}

// A program's handlers choose among these three, so that they often tie.
pub fn random_priorities(edit rng: Rng) -> List<Int> {
  List.filled_by(3, _ => if rng.below(2) == 0 {
    rng.between(1, 255)
  } else {
    [1, 2, 127, 128, 254, 255][rng.below(6)]
  })
}

// Well-formed functions f0, f1 and so on, in which every call can be skipped. Also returns which
// functions each one calls.
pub fn random_functions(edit rng: Rng, count: Size) -> (Sample, List<List<Int>>) {
  var sample = Sample {}, callees = List<List<Int>>()
  for f in 0..count {
    // Most calls go to later functions, or nearly every program would be recursive.
    calls = List.filled_by(rng.below(3), _ => {
      List.filled_by(1 + rng.below(2), _ => max(rng.below(count), rng.below(count)))
    })

    sample.add_function(edit rng, f, calls)
    callees.push(calls.flat_map(it => it))
  }

  (sample, callees)
}

// Two or three cycles of functions, each with one limit. Any function may call into a later cycle.
pub fn random_recursions(edit rng: Rng) -> Sample {
  sizes = List.filled_by(2 + rng.below(2), _ => 1 + rng.below(2))
  count = sizes.sum()
  var sample = Sample { tasks: random_tasks(edit rng, count).map(f => "f{f}") }, first = 0
  for size in sizes {
    end = first + size
    for f in first..end {
      var calls: List<List<Int>> = [[if f + 1 < end { f + 1 } else { first }]]
      if end < count and rng.below(4) > 0 { calls.push([rng.between(end, count - 1)]) }
      rng.shuffle(edit calls)
      sample.add_function(edit rng, f, calls)
    }

    sample.limits.push(("f{first + rng.below(size)}", 1 + rng.below(3)))
    first = end
  }

  sample
}

// One recursion of up to 40 functions, with any limits. It's too large for the emulator.
pub fn random_large_recursion(edit rng: Rng) -> Sample {
  count = 2 + rng.below(39)
  limited = List.filled_by(count, f => f).filter(f => f == 0 or rng.below(2) == 0)
  var sample = random_recursion(edit rng, count, limited)
  sample.limits = limited.map(f => ("f{f}", 1 + rng.below([3, 0xffff_ffff][rng.below(2)])))
  sample
}

// One recursion with two or three small limits, which the emulator can run. Sometimes another
// function has a limit that's never reached, but makes the recursion too large to search.
pub fn random_small_recursion(edit rng: Rng) -> Sample {
  count = 2 + rng.below(4)
  var others = List.filled_by(count - 1, i => i + 1)
  rng.shuffle(edit others)
  limited = [0] + others.first_items(1 + rng.below(2))
  var sample = random_recursion(edit rng, count, limited)
  sample.limits = limited.map(f => ("f{f}", 1 + rng.below(5 - limited.size)))
  if limited.size < count and rng.below(3) == 0 {
    sample.limits.push(("f{others[others.size - 1]}", 1_000_000))
  }

  sample
}

// Functions that all lead to each other. Every cycle goes through one of `limited`, which has f0.
fn random_recursion(edit rng: Rng, count: Size, limited: [Int]) -> Sample {
  var sample = Sample { tasks: random_tasks(edit rng, count).map(f => "f{f}") }
  for f in 0..count {
    callees = List.filled_by(count, it => it).filter(it => it > f or limited.has(it))
    others = List.filled_by(rng.below(3), _ => callees[rng.below(callees.size)])
    sample.add_function(edit rng, f, ([(f + 1) % count] + others).map(it => List.filled(1, it)))
  }

  sample
}

// `calls` has the targets of each of its calls.
fn Sample.add_function(edit self, edit rng: Rng, f: Int, calls: [List<Int>]) {
  registers = rng.below(4)
  @source.add("f{f}: push {registers}\n")
  for c, chosen in calls {
    size = rng.below(40)
    is_tail = rng.below(4) == 0
    operand = if chosen.size == 1 { "f{chosen[0]}" } else { "r" }
    if chosen.size > 1 { @targets.push(("site{f}_{c}", chosen.map(it => "f{it}"))) }

    exit = if is_tail { "release {size}; pop {registers};" } else { "" }
    @source.add("reserve {size}; branch skip{f}_{c}; {exit}\n")
    @source.add("site{f}_{c}: {if is_tail { "tail" } else { "call" }} {operand}\n")
    @source.add("skip{f}_{c}: release {size}\n")
  }

  @source.add("pop {registers}; ret\n")
}

// Any instructions in any order, so that paths share code, fall into each other and go wrong.
pub fn random_code(edit rng: Rng) -> Sample {
  var sample = Sample {}
  count = 2 + rng.below(10)
  priorities = random_priorities(edit rng)
  for i in 0..count {
    label = "i{rng.below(count)}"
    choices: List<Text> = [
      "ret",
      "ret",
      "ret",
      "halt",
      "work",
      "push 1",
      "pop 1",
      "reserve 4",
      "release 4",
      "reserve 9",
      "jump {label}",
      "branch {label}",
      "branch {label}",
      "call {label}",
      "call {label}",
      "tail {label}",
      "jump r",
      "call r",
      "tail r",
    ]
    instruction = choices[rng.below(choices.size)]
    sample.source.add("i{i}: {instruction}\n")
    if instruction.ends_with(" r") and rng.below(8) > 0 {
      sample.targets.push(("i{i}", [label, "i{rng.below(count)}"]))
    }

    if sample.limits.size < 2 and rng.below(6) == 0 {
      sample.limits.push(("i{i}", 1 + rng.below(2)))
    }

    if rng.below(12) == 0 { sample.handlers.push(("i{i}", priorities[rng.below(2)])) }
  }

  sample.tasks = random_tasks(edit rng, count).map(i => "i{i}")
  sample
}

// An image of raw bytes, which may end in the middle of a word. Its task file fits it.
pub fn random_bytes(edit rng: Rng) -> Sample {
  count = 1 + rng.below(12)
  words = List.filled_by(count, _ => random_word(edit rng, count))
  var sample = Sample {
    source: words.map(word => "word {word}\n").join(""),
    stray_bytes: rng.bytes(rng.below(4)),
    tasks: random_tasks(edit rng, count).map(i => hex(4 * i)),
  }

  for i, word in words {
    (here, other) = (hex(4 * i), hex(4 * rng.below(count)))
    if word >> 4 is 0x400_0000 | 0x420_0000 | 0x430_0000 { sample.targets.push((here, [other])) }
    if sample.limits.size < 2 and rng.below(6) == 0 { sample.limits.push((here, 2)) }
    if rng.below(16) == 0 { sample.handlers.push((here, rng.between(1, 255))) }
  }

  sample
}

// Most words are instructions or nearly so, or hardly any image would get past its first.
fn random_word(edit rng: Rng, word_count: Size) -> u32 {
  opcodes = [
    0x01, 0x02, 0x10, 0x1f, 0x20, 0x21, 0x22, 0x23, 0x24, 0x30, 0x31, 0x32, 0x33, 0x40, 0x42, 0x43,
  ]
  opcode = if rng.below(8) == 0 { rng.below(256) } else { opcodes[rng.below(opcodes.size)] }
  operand = match rng.below(8) {
    0 => rng.below(1 << 24)
    1 => [15, 16, 0xffff, 0x1_0000, 0xff_fffc, 0xff_ffff][rng.below(6)]
    2 => rng.below(4 * word_count + 8)
    else => if opcode is 0x20..=0x33 { 4 * rng.below(word_count + 1) } else { 0 }
  }

  u32(opcode << 24 | operand)
}
