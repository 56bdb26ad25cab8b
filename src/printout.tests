// Reads what the command prints, and fails the test if it isn't in the form that README.md shows.
import server/scenarios { CommandResult }
import ./samples { Firmware }

pub type Answer = bounded(Int, List<Line>) | unknown(List<Int>)

// A line of a chain, which stands for `times` frames of this size. Functions are given by address.
pub data Line { function: Int, size: Int, times: Int, action: Action }

pub type Action =
  | calls(site: Int, callee: Int)
  | tail_calls(site: Int, callee: Int)
  | is_deepest(site: Int)
  | is_assumed
  | is_entered(priority: Int)
  | leaves_stack  // has no function
  | warns_of_limits

// Returns an answer for each task, and then for each interrupt stack. It checks that they come in
// order, that each one's lines add up to its bound, and that they agree with the exit code and the
// list of problems.
pub fn read_answers(firmware: Firmware, result: CommandResult) -> List<Answer> {
  expect result.stderr == ""
  (report, problems) = result.stdout.cut_text("\nproblems:\n")
  blocks = report.split_text("\n\n").list()
  titles = blocks.map(block => block.cut_text(": ").0)
  for i, task in firmware.tasks {
    expect titles[i].starts_with("task ") and address_of(firmware, titles[i][5..]) == task
  }

  expect titles[firmware.tasks.size..].map(title => "{title}")
    == firmware.machine.stacks.sorted().map(start => "stack s{start}")
  answers = blocks.map(block => read_answer(firmware, block))

  is_any_unknown = answers.any(answer => answer is :unknown(_))
  expect result.exit_code == if is_any_unknown { 1 } else { 0 }
  expect (problems is not none) == is_any_unknown

  blamed = (problems else "").lines().map(line => {
    address_of(firmware, line.words().list()[2].trim_suffix(":"))
  })

  for answer in answers {
    if answer is :unknown(path) { expect blamed.has(path[path.size - 1]) }
  }

  answers
}

fn read_answer(firmware: Firmware, block: Str) -> Answer {
  lines = block.lines()
  (_, some(verdict)) = lines[0].cut_text(": ") else panic("a title has a colon")
  if verdict.strip_prefix("unknown, because of ") is some(path) {
    expect lines.size == 1
    return :unknown(path.split_text(" > ").map(name => address_of(firmware, name)))
  }

  chain = lines[1..].map(line => read_line(firmware, line))
  bound = chain.sum(line => line.size * line.times)
  expect verdict == "{bound} bytes"
  :bounded(bound, chain)
}

fn read_line(firmware: Firmware, line: Str) -> Line {
  (text, repeats) = line.cut('(')
  words = text.words().list()
  var size = number(words[0]), times = 1
  if repeats?.trim_suffix(")").words().list() is some(parts) {
    (times, size) = (number(parts[0]), number(parts[2]))
    expect times > 1 and times * size == number(words[0])
  }

  (name, action): (Str, Action) = match words[1..] {
    [caller, "calls", callee, "at", site] =>
      (caller, :calls(address_of(firmware, site), address_of(firmware, callee)))
    [caller, "tail-calls", callee, "at", site] =>
      (caller, :tail_calls(address_of(firmware, site), address_of(firmware, callee)))
    [function, "is", "deepest", "at", site] => (function, :is_deepest(address_of(firmware, site)))
    [function, "is", "assumed"] => (function, :is_assumed)
    ["interrupt", "at", "priority", level, "enters", handler] =>
      (handler, :is_entered(number(level)))
    ["interrupt", "leaves", "for", "another", "stack"] => return Line {
      function: -1,
      size,
      times,
      action: :leaves_stack,
    }
    [function, "enters", "a", "recursion", "with", "several", "limits,", ..] =>
      (function, :warns_of_limits)
    else => panic("can't read {line}")
  }

  Line { function: address_of(firmware, name), size, times, action }
}

fn number(word: Str) -> Int { word.to_int() else panic("{word} isn't a number") }

fn address_of(firmware: Firmware, word: Str) -> Int {
  if firmware.names.get(word) is some(address) { return address }
  word.strip_prefix("0x")?.parse_digits(16) else panic("{word} isn't a name or an address")
}
