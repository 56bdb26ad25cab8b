# stackdepth

Bounds each task's stack use from its machine code, for an invented processor called the Wren. It
allows for calls, tail calls, limited recursion and interrupts that nest by priority, and prints the
call chain responsible. It also bounds interrupt stacks, and checks the sizes that you've allocated.

    stet build
    sed 's/#.*//' examples/logger.hex | xxd -r -p > tmp/logger.bin
    tmp/main tmp/logger.bin examples/logger.tasks

That prints a block like this for each task. The numbers on the left add up to the bound.

    task control: 208 bytes
          12  control calls parse at 0x000004
          84  parse calls parse at 0x000028 (3 x 28)
           0  parse tail-calls checksum at 0x000030
          44  checksum is deepest at 0x000034
          20  interrupt at priority 1 enters uart
          20  uart calls store at 0x000054
           4  store is deepest at 0x000018
          20  interrupt at priority 2 enters tick
           4  tick is deepest at 0x000060

It exits with 0 if every stack has a bound and every size that you gave is enough, 1 if any is
unknown, 2 if the input can't be used, 3 if the output couldn't be written, and 4 if any size is
short, even if something is unknown.

## The task file

| Line | Meaning |
|-|-|
| `function NAME ADDRESS` | Names a function, for the other lines and the report. Names are optional. |
| `task FUNCTION` | A task starts here. There has to be at least one. |
| `interrupt FUNCTION PRIORITY` | A handler, with a priority from 1 to 255. |
| `targets ADDRESS TARGET...` | Everywhere that the indirect call or jump at ADDRESS can go. |
| `limit FUNCTION COUNT` | The function appears at most COUNT times in one call chain, even counting the times that it left by a tail call. A task and each handler count separately. |
| `assume FUNCTION BYTES` | The function uses at most BYTES of its caller's stack, including its return address and whatever it calls, and it may return. |
| `assume FUNCTION BYTES noreturn` | The same, but the function never returns. |
| `stack NAME from PRIORITY` | Handlers of this priority and above run on the interrupt stack NAME, until the next higher stack's priority. No function or other stack may have that name. |
| `size WHAT BYTES` | The allocation of a task, by name or address, or of an interrupt stack. |

An address is written as `0x1a0`, and a FUNCTION or a TARGET is a name or an address. BYTES is a
decimal number from 4 to 2^32 - 1. Lines can be in any order, and `#` starts a comment. Target lists,
limits and assumptions are taken on trust.

The file is UTF-8 text of up to 256 MiB. A longer one is refused with `it's too large`, and one that
isn't UTF-8 is refused at the first line that isn't. Where a refusal quotes a word of more than 80
characters, from the file or from `--only`, it gives the first 80 and `...`.

If an address has several names, its limit has to be given by address, and counts appearances under
all of the names together. They may be different functions that a linker folded into one, so a limit
by name is refused there, with `give this limit by address`.

An assumed function can be a task, a handler, or the callee of any call or tail call. Entering it
reads none of its code, so it has no problems, joins no recursion and adds no code to follow. Another
function that jumps or runs into that code is still followed.

A function that's assumed with `noreturn` has no path that returns, however it's entered, so the code
after a call of it isn't read. The code after an indirect call still counts if any listed target may
return. Otherwise it's counted and printed like any assumed function.

A handler keeps its priority until it returns, even inside an assumed function, and an `assume` line
states that too. A kernel which lowers the priority while a handler's frames are still on a stack
isn't covered.

## Interrupt stacks

Handlers below every interrupt stack run on the task's. An interrupt's 20 bytes go on the stack that
was in use when it came, and the handler's frames, including its return address, go on its own.

After the tasks, each interrupt stack gets a block with its worst pileup, lowest priority first. Its
first line has 0 bytes, since that interrupt came on another stack. A stack with no handlers has 0
bytes and no lines. Any other block, including a task's, ends with 20 bytes for `interrupt leaves for
another stack` if a handler on another stack can interrupt it.

## Sizes

If you give any sizes, this section comes after the blocks and before any problems. It has a line for
each block with a size, in the same order.

    sizes:
      task control: 128 given, 24 short
      task boot: 64 given, unknown
      stack irq: 132 given, 0 spare

## An example with a kernel

Apart from its `function` lines, examples/kernel.tasks says:

    task control
    task idle
    assume yield 36  # The context switch has a setsp.

    interrupt uart 2
    interrupt adc 3
    stack irq from 2

    size control 128
    size idle 56
    size irq 132

Run it like this:

    sed 's/#.*//' examples/kernel.hex | xxd -r -p > tmp/kernel.bin
    tmp/main tmp/kernel.bin examples/kernel.tasks

It exits with 4, because idle's stack has too little room for an interrupt's 20 bytes.

    task control: 96 bytes
          12  control calls parse at 0x000004
          64  parse is deepest at 0x000018
          20  interrupt leaves for another stack

    task idle: 60 bytes
           4  idle calls yield at 0x000010
          36  yield is assumed
          20  interrupt leaves for another stack

    stack irq: 132 bytes
           0  interrupt at priority 2 enters uart
          20  uart calls parse at 0x000038
          64  parse is deepest at 0x000018
          20  interrupt at priority 3 enters adc
          28  adc is deepest at 0x000044

    sizes:
      task control: 128 given, 32 spare
      task idle: 56 given, 4 short
      stack irq: 132 given, 0 spare

## Showing only some stacks

`--only WHAT` chooses a task, by any of its names or its address, or an interrupt stack, as in a `size`
line. It can be given several times.

    tmp/main --only control --only irq tmp/kernel.bin examples/kernel.tasks

The report then has just these parts, with each line as it is in the full report. A section with no
lines is left out.
- The chosen stacks' blocks, in the usual order. Choosing one twice changes nothing, and a task that
  the file lists twice still has two blocks.
- Their lines under `sizes:`.
- The lines under `problems:` for functions that a chosen task, or any handler, can reach.

The exit code still covers every stack. If it's 4 and no shown stack is short, or 1 and no shown stack
is unknown, one line on standard error names the first stack that gives that code, in the full
report's order. It ends with `is unknown` for exit 1. So that command exits with 4, and says:

    stackdepth: task idle isn't shown, and is 4 short

If WHAT is anything else, the command prints no report, says `WHAT isn't a task or an interrupt stack`
on standard error, and exits with 2.

## Recursion

Every cycle of calls needs a limit on one of its functions. Functions that all lead to each other
are one recursion. If it has just one limit, its lines are the way to that function, the round that
repeats, and the way out.

If it has several, you get the heaviest chain that keeps them all at once, from where the recursion
is entered. There's a line for each call that the chain makes, in the order in which it first makes
them. That takes a search, which has a ceiling. A recursion's *size* is its number of functions,
multiplied by each of its limits plus one, so three functions with limits of 8 and 100 make
3 x 9 x 101. It's searched if its size is at most 1,000,000. If the sizes of all such recursions add
up to more than 20,000,000 in one run, the largest are left out until the rest fit.

In one that isn't searched, each function with a limit is charged its heaviest way around as often as
that limit allows. That bound is safe and its frames add up, but they may not fit together into one
real chain, and it can be far too high. Adding a limit can even raise it. The report warns of this,
with a line of 0 bytes before that recursion's frames:

           0  even enters a recursion with several limits, whose frames may not form one chain

## When the answer is unknown

A task is unknown if it can reach one of these. If any handler can, every task and every interrupt
stack is unknown. The report names the calls that lead there, and ends with a list of the problems
that it found and their addresses.
- Recursion without a limit, or an indirect call or jump without a target list.
- A word that isn't an instruction, or a destination that's unaligned or outside the image.
- A `setsp`, or two paths that meet with different amounts on the stack, as in a loop that pushes.
- A pop of the return address, or a `ret` or `tail` with anything still on top of it.

A path ends at any indirect call, tail call or jump with no target list, and code that's only reached
past it isn't read. So mending one problem can uncover others behind it.

## Too much code

Code that several functions run into is followed once for each of them, so there's a limit on the
total. Each instruction counts once for every function that reaches it, and an indirect one with a
target list counts once more for each target listed. As soon as the total is more than 20,000,000,
the command stops with no report, says `too much code to follow` on standard error, and exits with 2.

## Limits

These can make an answer wrong:
- Nothing ties a task file to its image, so one that's stale or cut short can pass. Addresses can move
  at every link, so bring the file up to date each time.
- An `assume` by name holds for every name of its address, so it has to be true of all the functions
  that were folded there.

These can make it too cautious:
- A jump into a `noreturn` function's code doesn't enter it, and is followed. The function that jumps
  there returns if that code does.
- Past the 20,000,000 that one run searches, the order of the lines can decide which of equally large
  recursions is left out.
- A size can be called short by a bound that has the warning of several limits, and its line under
  `sizes:` doesn't repeat that warning.

## The processor

An image is the raw memory from address 0, up to 16 MiB. An instruction is an aligned, big-endian
word: one byte of opcode, and three of operand. Operand bits that aren't used have to be zero.

| Opcode | Name | Operand | Effect |
|-|-|-|-|
| 01 | `halt` | none | Stops for good. |
| 02 | `ret` | none | Pops 4 bytes, and goes to the address in them. |
| 10 to 1f | `work` | any | Arithmetic, loads and stores. They leave the stack pointer alone. |
| 20, 21 | `push`, `pop` | 16-bit mask | Pushes or pops 4 bytes for each register in the mask. |
| 22, 23 | `reserve`, `release` | 16-bit size | Grows or shrinks the stack by that many bytes. |
| 24 | `setsp` | register, 0 to 15 | Loads the stack pointer from the register. |
| 30, 31 | `jump`, `branch` | address | Goes there, in the same function. A branch may fall through. |
| 32 | `call` | address | Pushes a 4-byte return address, and enters that function. |
| 33 | `tail` | address | Enters that function, which takes over the return address. |
| 40, 42, 43 | `jump`, `call`, `tail` | register, 0 to 15 | The same, to the address in the register. |

A task starts with a 4-byte return address on its stack. An interrupt can come between any two
instructions of a task, or of a handler with a lower priority. It pushes 20 bytes on the same stack,
calls the handler on the stack for its priority, and pops them afterward. Every branch is assumed to
go either way, and stores are assumed not to overwrite code or return addresses.

## What's proved, checked and tested

The proofs are about src/machine.stet, a model of the processor above. A stack is *enough* if it never
overflows there, on any path and with any nesting of handlers, each at any point of its own code. The
model takes these as given:
- Your limits, target lists and assumptions are true, including `noreturn`, and the task file lists
  every handler.
- A handler keeps its priority until it returns, even through a context switch, and then leaves the
  stacks as it found them.
- A task, even an unknown one, keeps to its own stack.

The proofs start from the image's bytes, and from the task file as it was read. That its lines are read
rightly is only tested. So is the report's text, except that a block's first line is proved to give
its bound.

**Proved, by way of checks on every run**

The *walk* follows the code to find each function's frame and calls, and the *solver* adds them up.
Neither is proved right. Their results are checked on every run, and the proof is that whatever passes
is safe. If a check failed, the command would stop with a panic and print no bound for that stack.
That they always pass is only tested.
- The bound for a task or an interrupt stack is enough. This holds however many limits a recursion
  has, and whether or not it's searched.
- If a report ends with exit 0, every size that you gave is enough, even those that `--only` leaves
  out. When the exit is 1 or 4, and how many bytes are spare or short, are only tested.
- If a stack gets a bound, neither its task nor any handler can reach, outside an assumed function, a
  word that isn't an instruction, a bad destination, a `setsp`, an indirect call or jump with no
  target list, or a `ret`, `tail` or pop that mistreats the return address.
- A stack's bound is exactly its task's own, if it has a task, plus the most that nested handlers can
  put on that stack, each at its own bound. So two handlers of the same priority are never counted
  together, and no stack pays for bytes that can only go on another.
- A stack is unknown exactly when its task or any handler is.
- The frames of each block add up to its bound.

The checks don't rule out an answer that's too cautious. That a task's or a handler's own bound is no
higher than it has to be is only tested. So is that it's unknown in exactly the cases listed under
"When the answer is unknown".

**Proved outright**
- Every word of the image is decoded as the table of opcodes says.
- Parsing the task file's bytes always ends, and never panics.
- A walk that isn't refused has kept to its limit on code, counted as under "Too much code". That the
  limit is 20,000,000, that nothing within it is refused, and that the command stops at once on passing
  it are only tested.
- No image makes the decoder, the walk or the walk's check panic, unless one function has 2^32 calls.
  This needs every task and handler to start at a word of the image. That a task file is refused
  otherwise is only tested, and so is that the solver and the report don't panic.

No proof covers running out of memory.

**Tested**
- The command runs on random programs with up to three tasks and any priorities, and an emulator runs
  them down every path, with interrupts. It never goes over a printed bound. It meets the bound
  exactly if there are no limits. With limits it does so if the chain has no warning, and each call
  can be skipped without skipping any other code. A well-formed program is unknown exactly when it can
  reach a cycle with no limit.
- With random assumptions, some with `noreturn`, and interrupt stacks, the emulator never goes over
  any stack's bound, and meets it exactly if there are no limits. An interrupt stack is unknown just
  as a bounded task would be. Sizes just below, at and above each bound get the right lines and exit
  code.
- What `--only` shows is only tested. On random programs, it prints just the chosen parts of the full
  report, has the same exit code, and names a stack that causes any exit of 1 or 4. It's also run on a
  full image with 100,000 tasks left out, and on a task whose recursion isn't searched because of
  other tasks' recursions.
- The emulator confirms each printed frame's size, address and callee. The frames form one call chain
  that keeps the limits, except in a recursion that the chain warns of, which has to be above the
  ceiling. In one that's searched, each call has one line, in an order in which a chain first makes
  them. In any other, a function has at most three lines in the chain of a task or a handler.
- With more limits than the emulator can run, a bound within the ceiling is that of a plain search of
  every call. Adding a limit never raises a bound, unless the new report warns. Both ceilings are
  tried from each side.
- With random names and limits, a limit by name is refused just where its address has several names.
- A task that's unknown for lack of a limit is given a shortest series of calls to a cycle.
- On random programs, the walk follows no code, and lists no problem, that a slow model can't reach.
  In that model, a path ends at a missing target list, and at a function that never returns.
- src/machine.stet follows the emulator down random paths, without interrupts.
- Images of raw bytes, and damaged images and task files, get answers or a reason. However a line of
  the task file ends, the next one is read or the file is refused. Long words are cut in every kind
  of line, and bytes that aren't UTF-8 are refused at the right line.
- Task files of 256 MiB, one byte more, and endless zeros. The worst that was tried, one target list
  that fills the file, took 7 s and 4.4 GB.
- Each reason for an unknown answer, each mistake in a task file, and that a function is analyzed once
  though 2^80 paths or 100,000 tasks lead to it, whether or not it has a bound.
- Full images of 16 MiB. On four cores, one with 130,000 functions took 0.25 s and 150 MB, of which
  the walk's check costs 0.07 s and 40 MB. The worst of test/large.py, a cycle through two million
  functions, took 2 to 3 s and 1.3 GB.
- Two million assumed functions, and 255 interrupt stacks with 255,000 handlers, tasks and sizes.
- Searches and shared code at their limits. Twenty searches with a size of 1,000,000 took 0.5 s and
  330 MB. Following 20,000,000 of shared code, to an answer or a refusal, took 3 to 4 s and 0.9 GB if
  it was all `work`. The worst that was tried, with a problem at every instruction, took 9 s and 1.9 GB.
