// Reads the task file, in which the engineer says what the image can't. README.md has its format.
import ./isa { Address, Image, Priority, max_priority, return_address_size }
import ./program { Assumption, StatedBytes, max_limit, max_stated_bytes }
import ./setup { Interrupt, Setup, hex_number }

pub const max_file_size = 256 << 20
const max_quoted_chars = 80

// A mistake in the whole file has no line.
pub data Error { line_number: Int?, message: Text }

// A mistake in the line that's being read. Any word that it quotes has to be `shortened`.
data Mistake { message: Text }

type Reader {
  image: read Image,
  has_sizes: Bool = false,
  with_several_names: Set<Address> = Set(),
  setup: Setup = Setup {},
}

pub fn parse(bytes: [u8], image: Image) -> Setup {
  claim never panics
  claim terminates

  text = bytes.utf8()
    else fail Error { line_number: first_line_not_utf8(bytes), message: "it isn't UTF-8 text" }
  var reader = Reader { image }

  // Names are read first and sizes last, so that the order of the lines doesn't matter.
  each_line(text, words => if words[0] == "function" { reader.read_name(words) })
  each_line(text, words => if words[0] != "function" { reader.read_fact(words) })
  if reader.has_sizes {
    each_line(text, words => if words[0] == "size" { reader.read_size(words) })
  }

  if reader.setup.tasks.is_empty() { fail Error { line_number: none, message: "there's no task" } }

  take reader.setup
}

fn first_line_not_utf8(bytes: [u8]) -> Int? {
  for index, line in bytes.split('\n') {
    if line.utf8() is none { return index + 1 }
  }

  none
}

// Calls `read` with the words of each line that has any, apart from its comment.
fn each_line(text: Str, read: fn([Str]) fails Mistake) {
  // A list of the lines could take sixteen times the memory of the file.
  for index, line in text.trim_prefix("\u{feff}").split('\n') {
    // An editor may show what follows as a line of its own, and losing a handler would be unsafe.
    for char in line.trim().chars {
      name = line_break_name(char) else continue
      fail Error {
        line_number: index + 1,
        message: "a line has to end with LF, and not just {name}",
      }
    }

    words = line.cut('#').0.words().list()
    if words.is_empty() { continue }
    read(words) catch mistake {
      fail Error { line_number: index + 1, message: mistake.message }
    }
  }
}

// A word as a refusal quotes it. In a file that isn't a task file, one can be the whole file.
pub fn shortened(word: Str) -> Text {
  var start = "", count = 0
  for char in word.chars {
    if count == max_quoted_chars { return "{start}..." }
    start.push_char(char)
    count += 1
  }

  start
}

// Unicode requires a new line after each of these, as it does after LF.
table line_break_name(char: Char) -> Str? {
  '\r'       => "CR"
  '\u{b}'    => "a vertical tab"
  '\u{c}'    => "a form feed"
  '\u{85}'   => "U+0085"
  '\u{2028}' => "U+2028"
  '\u{2029}' => "U+2029"
  else       => none
}

fn Reader.read_name(edit self, words: [Str]) {
  [_, name, where_it_is] = words else fail Mistake { message: "expected `function NAME ADDRESS`" }
  @check_new_name(name)
  address = @address(where_it_is)
  @setup.addresses[name] = address

  // A linker can give one function several names. The first is the one that's printed.
  first = @setup.names.get_or_insert(address, name)
  if first != name { _ = @with_several_names.add(address) }
}

// Functions and stacks share one set of names.
fn Reader.check_new_name(self, name: Str) {
  if name[0].is_digit() or not name.bytes.all(byte => byte is '!'..='~') {
    fail Mistake { message: "a name has to be printable ASCII, and not start with a digit" }
  }

  if @setup.addresses.has(name) or @setup.stack_starts.has(name) {
    fail Mistake { message: "{shortened(name)} is already defined" }
  }
}

fn Reader.read_fact(edit self, words: [Str]) {
  match words[0] {
    "task" => @read_task(words)
    "interrupt" => @read_interrupt(words)
    "targets" => @read_targets(words)
    "limit" => @read_limit(words)
    "assume" => @read_assumption(words)
    "stack" => @read_stack(words)
    "size" => @has_sizes = true
    else => fail Mistake { message: "{shortened(words[0])} isn't a kind of line" }
  }
}

fn Reader.read_task(edit self, words: [Str]) {
  [_, function] = words else fail Mistake { message: "expected `task FUNCTION`" }
  @setup.add_task(@location(function))
}

fn Reader.read_interrupt(edit self, words: [Str]) {
  [_, function, level] = words
    else fail Mistake { message: "expected `interrupt FUNCTION PRIORITY`" }
  priority = stated_priority(level)
  @setup.interrupts.push(Interrupt { handler: @location(function), priority })
}

// Several lines for one instruction add up, since leaving out a target would be unsafe.
fn Reader.read_targets(edit self, words: [Str]) {
  if words.size < 3 {
    fail Mistake { message: "expected `targets ADDRESS TARGET...`" }
  }

  site = @location(words[1])

  // This catches most lists that were written for an older build of the image.
  if not (@image.fetch(site)?.is_indirect() else false) {
    fail Mistake { message: "there's no indirect call or jump at {shortened(words[1])}" }
  }

  targets = words[2..].map(word => @location(word))
  @setup.hints.targets.get_or_insert(site, []).append(targets)
}

fn Reader.read_limit(edit self, words: [Str]) {
  [_, function, count] = words else fail Mistake { message: "expected `limit FUNCTION COUNT`" }
  limit = number_between(1, max_limit, count, "a limit")
  entry = @location(function)

  // The names may be of different functions that a linker folded, and the limit true of just one.
  if @with_several_names.has(entry) and @setup.addresses.has(function) {
    fail Mistake { message: "give this limit by address" }
  }

  if @setup.hints.limits.has(entry) {
    fail Mistake { message: "{shortened(function)} already has a limit" }
  }

  @setup.hints.limits[entry] = limit
}

fn Reader.read_assumption(edit self, words: [Str]) {
  [_, function, amount, ..] = words
    else fail Mistake { message: "expected `assume FUNCTION BYTES`" }
  may_return = match words[3..] {
    [] => true
    ["noreturn"] => false
    else => fail Mistake {
      message: "expected `assume FUNCTION BYTES`, and then nothing but `noreturn`",
    }
  }

  bytes = stated_bytes(amount)
  entry = @location(function)
  if @setup.hints.assumed.has(entry) {
    fail Mistake { message: "{shortened(function)} is already assumed" }
  }

  @setup.hints.assumed[entry] = Assumption { bytes, may_return }
}

fn Reader.read_stack(edit self, words: [Str]) {
  [_, name, "from", level] = words
    else fail Mistake { message: "expected `stack NAME from PRIORITY`" }
  @check_new_name(name)
  start = stated_priority(level)
  if @setup.interrupt_stacks.get(start) is some(other) {
    fail Mistake { message: "stack {shortened(other)} already starts from priority {start}" }
  }

  @setup.stack_starts[name] = start
  @setup.interrupt_stacks[start] = name
}

fn Reader.read_size(edit self, words: [Str]) {
  [_, what, amount] = words else fail Mistake { message: "expected `size WHAT BYTES`" }
  bytes = stated_bytes(amount)
  found = if what[0].is_digit() { @setup.task_at(@address(what)) } else { @setup.find_stack(what) }
  stack = found
    else fail Mistake { message: "{shortened(what)} isn't a task or an interrupt stack" }
  if @setup.sizes.has(stack) {
    fail Mistake { message: "{shortened(what)} already has a size" }
  }

  @setup.sizes[stack] = bytes
}

// A place in the code is given by a name or an address.
fn Reader.location(self, word: Str) -> Address {
  if word[0].is_digit() { return @address(word) }
  @setup.addresses.get(word) else fail Mistake { message: "no function is named {shortened(word)}" }
}

fn Reader.address(self, word: Str) -> Address {
  number = hex_number(word)
    else fail Mistake { message: "{shortened(word)} isn't an address, such as 0x1a0" }
  if not @image.has_word(number) {
    fail Mistake { message: "{shortened(word)} is unaligned or outside the image" }
  }

  number
}

fn stated_priority(word: Str) -> Priority { number_between(1, max_priority, word, "a priority") }

fn stated_bytes(word: Str) -> StatedBytes {
  number_between(return_address_size, max_stated_bytes, word, "a number of bytes")
}

// `meaning` is what the message calls a number that's wrong.
fn number_between(least: Int, most: Int, word: Str, meaning: Str) -> Int {
  if word.parse_digits(10) is some(number) and least <= number <= most { return number }
  fail Mistake { message: "{meaning} has to be from {least} to {most}" }
}
