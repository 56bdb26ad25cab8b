// Runs the command on task files and images that were good until they were damaged.
import random { Rng }
import server/scenarios { CommandResult }
import ./assembler { assemble }
import ./command { refused, run_files }
import ./samples { random_code, random_kernel, stack_name }

const files_per_seed = 10

// Words that are at the edge of what a task file allows, or just past it.
const odd_words = """
  # function task interrupt targets limit assume noreturn stack from size i0 i99 é \u{feff} \u{0} \u{1b}[2J
  0 1 -1 +1 255 256 4294967295 4294967296 9223372036854775807 9223372036854775808
  0x 0x0 0x2 0X4 0x-4 0xfffffc 0x1000000 0x7ffffffffffffffc 0xfffffffffffffffc
  """

fn damage_bytes(edit rng: Rng, edit bytes: List<u8>) {
  at = rng.below(bytes.size + 1)
  match rng.below(4) {
    0 => bytes.truncate(at)
    1 => bytes.insert(at, u8(rng.below(256)))
    2 => if at < bytes.size { _ = bytes.remove(at) }
    else => if at < bytes.size { bytes[at] ^= u8(1 << rng.below(8)) }
  }
}

fn with_odd_word(edit rng: Rng, text: Str) -> Text {
  var lines = text.lines().map(line => line.words().map(word => "{word}"))
  edit words = lines[rng.below(lines.size)]
  at = rng.below(words.size + 1)
  choices = odd_words.words().list() + ["", "\r", "\n"]
  odd = choices[rng.below(choices.size)]
  if at < words.size and rng.below(4) > 0 { words[at] = odd } else { words.insert(at, odd) }
  lines.map(line => line.join(" ")).join("\n")
}

// The command either answers for every `task` line, or prints nothing but one line of reason.
fn expect_answers_or_reason(result: CommandResult, task_file: [u8]) {
  text = task_file.utf8() else {
    var at = 0
    while task_file.decode_char(at) is some((_, size)) { at += size }
    line = 1 + task_file[..at].count(byte => byte == '\n')
    expect result == refused("tasks:{line}: it isn't UTF-8 text")
    return
  }

  if result.exit_code == 2 {
    expect result.stdout == "" and result.stderr.starts_with("stackdepth: tasks:")
    expect result.stderr.bytes.find_where(byte => byte < ' ') == result.stderr.size - 1
    return
  }

  titles = result.stdout.lines().filter(line => line.starts_with("task "))
  expect titles.size == text.lines().count(line => line.words().first() == "task")
  is_unknown = titles.any(title => title.contains(": unknown, "))
  is_short =
    result.stdout.lines().any(line => line.contains(" given, ") and line.ends_with(" short"))
  expect result.exit_code == if is_short { 4 } else if is_unknown { 1 } else { 0 }
  expect result.stderr == ""
}

test "a damaged task file or image gets answers or a reason" (seed: u32) with scenarios {
  var rng = random.new(seed)
  has_kernel = each(false, true)
  for _ in 0..files_per_seed {
    var sample = if has_kernel { random_kernel(edit rng) } else { random_code(edit rng) }
    if has_kernel {
      sample.sizes.push(("0x{sample.build().tasks[0].hex(1)}", 100))
      for start in sample.stacks { sample.sizes.push((stack_name(start), 100)) }
    }

    firmware = sample.build()
    var image = copy firmware.machine.memory, tasks = copy firmware.task_file.bytes
    match rng.below(3) {
      0 => tasks = with_odd_word(edit rng, firmware.task_file).into_bytes()
      1 => for _ in 0..=rng.below(3) { damage_bytes(edit rng, edit tasks) }
      else => for _ in 0..=rng.below(3) { damage_bytes(edit rng, edit image) }
    }

    expect_answers_or_reason(run_files(image, tasks), tasks)
  }
}

test "any bytes at all get answers or a reason" (image: List<u8>, tasks: List<u8>, has_task: Bool)
    with scenarios {
  task_file = concat([if has_task { "task 0x0\n" } else { "" }, tasks])
  expect_answers_or_reason(run_files(image, task_file), task_file)
}

// A word of this many characters, which means the same at any length. An address is padded in the
// middle, and anything else at its end.
fn stretched(word: Str, length: Int) -> Text {
  if word.strip_prefix("0x") is some(digits) { return "0x" + digits.pad_start(length - 2, '0') }
  word + "_".repeat(length - word.char_count())
}

const stretchable = "f g s new é 7 0x0 0x2 0x4 0xz"

test "whatever the mistake, long words get the same reason as short ones, cut to 80 characters"
    with scenarios {
  good = "function f 0x0\nfunction g 0x4\ntask f\nlimit f 2\nassume f 8\nstack s from 2\nsize f 8"
  shape = each(
    "W",
    "function W 0x0",
    "function new W",
    "task W",
    "interrupt W 2",
    "interrupt f W",
    "targets W f",
    "targets g W",
    "limit W 2",
    "limit g W",
    "assume W 8",
    "assume g W",
    "assume g 8 W",
    "stack W from 2",
    "stack W from 3",
    "stack new W 3",
    "size W 8",
    "size s W",
  )

  words = stretchable.words().list()
  for word in words {
    lines = "{good}\n{shape.replace("W", word)}".lines().map(line => line.words().list())
    results = [80, 81].map(length => {
      text = lines.map(line => {
        line.map(it => if words.has(it) { stretched(it, length) } else { "{it}" }).join(" ")
      })

      run_files(assemble("halt; jump r").image.bytes, text.join("\n"))
    })

    var reason = copy results[0].stderr
    for it in words {
      start = stretched(it, 81).char_list()[..80].map(char => "{char}").join("")
      reason = reason.replace(stretched(it, 80), "{start}...")
    }

    expect results[1].exit_code == results[0].exit_code and results[1].stderr == reason
  }
}

// Every character after which Unicode requires a new line.
const line_breaks = "\n\u{b}\u{c}\r\u{85}\u{2028}\u{2029}"

test "however a line ends, the next one is read or the file is refused" (seed: u32) with scenarios {
  var rng = random.new(seed)
  firmware = random_code(edit rng).build()

  // A function may be named like a kind of line, which lets one line pass for the rest of another.
  // That's a second name for i0, so its limit has to be given by address.
  task_file = firmware.task_file.replace("limit i0 ", "limit 0x0 ") + "function task 0x0\n"
  var lines = task_file.lines().map(line => "{line}")
  rng.shuffle(edit lines)
  expected = run_files(firmware.machine.memory, lines.join("\n"))
  expect expected.exit_code < 2

  at = rng.below(lines.size - 1)
  if rng.below(2) == 0 { lines[at].add(" # note") }
  for ending in line_breaks.chars {
    text = "{lines[..at + 1].join("\n")}{ending}{lines[at + 1..].join("\n")}"
    result = run_files(firmware.machine.memory, text)
    if ending == '\n' or result.exit_code != 2 { expect result == expected }
  }
}
