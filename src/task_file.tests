import ./assembler { assemble }
import ./setup { Stack }

fn setup_of(text: Str) -> Setup {
  parse(text, assemble("work; call r; jump r; tail r; ret").image)
}

// The line of the mistake, and its message.
fn mistake_in(text: Str) -> Text {
  _ = setup_of(text) catch e { return "{e.line_number else 0}: {e.message}" }
  "none"
}

test "a task is given by name or address, in any order, among comments and blank lines" {
  setup = setup_of("# Tasks\r\n\r\ntask idle  # runs last\r\n\ttask 0x0C\r\nfunction idle 0x10")
  expect setup.tasks == [16, 12]
  expect setup.name(16) == "idle" and setup.name(12) == "0x00000c"
}

test "a function with two names is printed by the first" {
  setup = setup_of("function a 0x4\nfunction b 0x4\ntask b")
  expect setup.tasks == [4] and setup.name(4) == "a"
}

test "a stack is found by any name or address, and by no other word" {
  setup = setup_of("function a 0xc\nfunction b 0xc\nfunction f 0x4\ntask a\nstack irq from 4")
  expect setup.find_stack(each("a", "b", "0xc", "0x00000C")) == Stack.of_task(12)
  expect setup.find_stack("irq") == Stack.from_priority(4)
  for word in ["f", "0x4", "4", "12", "A", "", "0x", "0xd", "0x100000c", "0x1000000000000000c"] {
    expect setup.find_stack(word) is none
  }
}

test "a handler may serve several priorities" {
  expect setup_of("task 0x0\ninterrupt 0x4 255\ninterrupt 0x4 1").interrupts
    == [Interrupt { handler: 4, priority: 255 }, Interrupt { handler: 4, priority: 1 }]
}

test "the target lists for one instruction add up" {
  setup = setup_of(
    "task 0x0\ntargets 0x4 0x0 f\ntargets 0x8 0x0\ntargets 0x4 0xc\ntargets 0xc f\nfunction f 0x10"
  )
  expect setup.hints.targets.get(4) == [0, 16, 12] and setup.hints.targets.size == 3
}

test "a line that ends with just a carriage return isn't lost in the comment above it" {
  expect mistake_in("task 0x0 #{each("", " main")}\rinterrupt 0x4 1{each("", "\r", "\n")}")
    == "1: a line has to end with LF, and not just CR"
  expect mistake_in("task 0x0 # main{each("\r", "\r\n", "\r\r\n")}") == "none"
}

test "a handler isn't lost in a comment that ends with another kind of line break" {
  expect mistake_in("task 0x0 # main\u{2028}interrupt 0x4 1")
    == "1: a line has to end with LF, and not just U+2028"
}

test "a task isn't lost in the target list above it" {
  expect mistake_in("function task 0x10\ntask task\ntargets 0x4 task\rtask 0xc")
    == "3: a line has to end with LF, and not just CR"
}

test mistake_in {
  "\u{c}\n\u{c}task 0x0 # é\u{c}\n\rtask 0x4" => "none"
  "\u{feff}task 0x0\r\n"                     => "none"
  "\u{feff}\u{feff}\ntask 0x0"               => "1: \u{feff} isn't a kind of line"
  "task 0x0\nlimit 0x0 1\nlimit 0x4 4294967295" => "none"
  "limit 0x0"                                => "1: expected `limit FUNCTION COUNT`"
  "limit 0x0 0"                              => "1: a limit has to be from 1 to 4294967295"
  "limit 0x0 4294967296"                     => "1: a limit has to be from 1 to 4294967295"
  "function f 0x0\nlimit 0x0 9\nlimit f 2"   => "3: f already has a limit"
  "limit 0x0 9\nlimit f 2\nfunction f 0x0\nfunction g 0x0" => "2: give this limit by address"
  "task 0x0\nassume 0x0 4\nassume 0x4 4294967295" => "none"
  "assume 0x0"                               => "1: expected `assume FUNCTION BYTES`"
  "task 0x0\nassume 0x0 4 noreturn # halts"  => "none"
  "assume 0x0 4 NoReturn"                    => "1: expected `assume FUNCTION BYTES`, and then nothing but `noreturn`"
  "assume 0x0 4 noreturn noreturn"           => "1: expected `assume FUNCTION BYTES`, and then nothing but `noreturn`"
  "assume 0x0 noreturn"                      => "1: a number of bytes has to be from 4 to 4294967295"
  "assume 0x0 4\nassume 0x0 4 noreturn"      => "2: 0x0 is already assumed"
  "assume 0x0 3"                             => "1: a number of bytes has to be from 4 to 4294967295"
  "assume 0x0 4294967296"                    => "1: a number of bytes has to be from 4 to 4294967295"
  "assume 0x0 0x10"                          => "1: a number of bytes has to be from 4 to 4294967295"
  "assume 0x0 +8"                            => "1: a number of bytes has to be from 4 to 4294967295"
  "assume 0x14 8"                            => "1: 0x14 is unaligned or outside the image"
  "assume 0x0 8\nassume f 8\nfunction f 0x0" => "2: f is already assumed"
  "task 0x0\nstack from from 1\nstack b from 255" => "none"
  "stack irq 2"                              => "1: expected `stack NAME from PRIORITY`"
  "stack irq at 2"                           => "1: expected `stack NAME from PRIORITY`"
  "stack irq from 0"                         => "1: a priority has to be from 1 to 255"
  "stack irq from 256"                       => "1: a priority has to be from 1 to 255"
  "stack 0x0 from 1"                         => "1: a name has to be printable ASCII, and not start with a digit"
  "stack é from 1"                           => "1: a name has to be printable ASCII, and not start with a digit"
  "stack f from 1\nfunction f 0x0"           => "1: f is already defined"
  "stack irq from 1\nstack irq from 2"       => "2: irq is already defined"
  "size irq 4\nsize 0x0 4294967295\ntask 0x0\nstack irq from 1" => "none"
  "size 0x0"                                 => "1: expected `size WHAT BYTES`"
  "task 0x0\nsize 0x0 3"                     => "2: a number of bytes has to be from 4 to 4294967295"
  "task 0x0\nsize 0x0 4294967296"            => "2: a number of bytes has to be from 4 to 4294967295"
  "task 0x0\nsize irq 8"                     => "2: irq isn't a task or an interrupt stack"
  "stack irq from 4\nsize 0x4 8"             => "2: 0x4 isn't a task or an interrupt stack"
  "task 0x0\nsize 0 8"                       => "2: 0 isn't an address, such as 0x1a0"
  "task 0x0\nsize 0x2 8"                     => "2: 0x2 is unaligned or outside the image"
  "stack s from 1\nsize s 8\nsize s 8"       => "3: s already has a size"
  "function f 0x0\ntask f\nsize f 8\nsize 0x00 9" => "4: 0x00 already has a size"
  "targets 0x4"                              => "1: expected `targets ADDRESS TARGET...`"
  "targets 0x0 0x4"                          => "1: there's no indirect call or jump at 0x0"
  "targets 0x4 0x0 0x40"                     => "1: 0x40 is unaligned or outside the image"
  "interrupt 0x0"                            => "1: expected `interrupt FUNCTION PRIORITY`"
  "interrupt 0x0 0"                          => "1: a priority has to be from 1 to 255"
  "interrupt 0x0 256"                        => "1: a priority has to be from 1 to 255"
  "interrupt 0x0 high"                       => "1: a priority has to be from 1 to 255"
  ""                                         => "0: there's no task"
  "task 0x0\nTask 0x4"                       => "2: Task isn't a kind of line"
  "task"                                     => "1: expected `task FUNCTION`"
  "task 0x0 0x4"                             => "1: expected `task FUNCTION`"
  "task main"                                => "1: no function is named main"
  "task 16"                                  => "1: 16 isn't an address, such as 0x1a0"
  "task 0x"                                  => "1: 0x isn't an address, such as 0x1a0"
  "task 0x10000000000000000"                 => "1: 0x10000000000000000 isn't an address, such as 0x1a0"
  "task 0x2"                                 => "1: 0x2 is unaligned or outside the image"
  "task 0x14"                                => "1: 0x14 is unaligned or outside the image"
  "function f"                               => "1: expected `function NAME ADDRESS`"
  "function f 0x0\nfunction f 0x4"           => "2: f is already defined"
  "function 0x0 f"                           => "1: a name has to be printable ASCII, and not start with a digit"
  "function a\u{1b} 0x0"                     => "1: a name has to be printable ASCII, and not start with a digit"
}
