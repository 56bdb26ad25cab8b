# stackdepth

On a small controller, a stack that's too short corrupts memory, and one that's too long wastes it.
stackdepth reads a program's machine code and tells you the most stack that each task can use, along
with the chain of calls that's responsible. It allows for calls, tail calls, limited recursion and
interrupts that nest by priority. It can also bound interrupt stacks, and check the sizes that you've
allocated. The code is for an invented processor called the Wren.

## A first example

You give the command two files. The *image* is the processor's memory. The *task file* says what the
image can't, such as where the tasks and the interrupt handlers start.

examples/logger.hex is a data logger's image, written in hex with comments. This is its task file,
examples/logger.tasks:

    function control  0x00
    function idle     0x10
    function store    0x18
    function parse    0x20
    function checksum 0x34
    function transmit 0x40
    function uart     0x50
    function tick     0x60

    task control
    task idle

    interrupt uart 1
    interrupt tick 2

    targets 0x08 store transmit
    limit parse 4  # A record nests at most four deep.

Its last two lines say where the indirect call at 0x08 can go, and how deep the recursion gets. From
the top of the project, these commands build the program as tmp/main, turn the hex into an image, and
run the program on it:

    stet build
    sed 's/#.*//' examples/logger.hex | xxd -r -p > tmp/logger.bin
    tmp/main tmp/logger.bin examples/logger.tasks

The last command prints a block for each task:

    task control: 208 bytes
          12  control calls parse at 0x000004
          84  parse calls parse at 0x000028 (3 x 28)
           0  parse tail-calls checksum at 0x000030
          44  checksum is deepest at 0x000034
          20  interrupt at priority 1 enters uart
          20  uart calls store at 0x000054
           4  store is deepest at 0x000018
          20  interrupt at priority 2 enters tick
           4  tick is deepest at 0x000060

    task idle: 72 bytes
           4  idle is deepest at 0x000010
          20  interrupt at priority 1 enters uart
          20  uart calls store at 0x000054
           4  store is deepest at 0x000018
          20  interrupt at priority 2 enters tick
           4  tick is deepest at 0x000060

The first line of a block gives the task's *bound*, so control needs a stack of 208 bytes. The other
lines are the frames on the stack at its worst moment, outermost first, and the numbers on the left add
up to the bound. `(3 x 28)` means that a frame of 28 bytes is there three times.

If the command can't be sure of a bound, it says that the answer is unknown, and why. Take the `limit`
line out of the task file to see that.

| Exit code | Meaning |
|-|-|
| 0 | Every stack has a bound, and every size that you gave is enough. |
| 1 | Some stack is unknown. |
| 2 | The input can't be used. |
| 3 | The output couldn't be written. |
| 4 | Some size is short, whether or not any stack is unknown. |

## The task file

| Line | Meaning |
|-|-|
| `function NAME ADDRESS` | The other lines and the report can call the function by this name. Names are optional. |
| `task FUNCTION` | A task starts here. There has to be at least one. |
| `interrupt FUNCTION PRIORITY` | A handler starts here, and has a priority from 1 to 255. |
| `targets ADDRESS TARGET...` | The indirect call or jump at ADDRESS can only go to these targets. |
| `limit FUNCTION COUNT` | The function appears at most COUNT times in one call chain, even counting the times that it left by a tail call. A task and each handler count separately. |
| `assume FUNCTION BYTES` | The function uses at most BYTES of its caller's stack, including its return address and whatever it calls, and it may return. |
| `assume FUNCTION BYTES noreturn` | This says the same, except that the function never returns. |
| `stack NAME from PRIORITY` | Handlers of this priority and above run on the interrupt stack NAME, until the next higher stack's priority. No function or other stack may have that name. |
| `size WHAT BYTES` | You've allocated BYTES to this interrupt stack, or to this task, which is given by name or address. |

An address is written as `0x1a0`, and a FUNCTION or a TARGET is a name or an address. BYTES is a
decimal number from 4 to 2^32 - 1. Lines can be in any order, and `#` starts a comment. Target lists,
limits and assumptions are taken on trust.

The file is UTF-8 text of up to 256 MiB. A longer one is refused with `it's too large`, and one that
isn't UTF-8 is refused at the first line that isn't. Where a refusal quotes a word of more than 80
characters, from the file or from `--only`, it gives the first 80 and `...`.

If an address has several names, its limit has to be given by address, and counts appearances under
all of the names together. They may be different functions that a linker folded into one, so a limit
by name is refused there, with `give this limit by address`.

An assumed function can be a task, a handler, or the callee of any call or tail call. Entering it
reads none of its code, so it has no problems, joins no recursion and adds no code to follow. Another
function that jumps or runs into that code is still followed.

A function that's assumed with `noreturn` has no path that returns, however it's entered, so the code
after a call of it isn't read. The code after an indirect call still counts if any listed target may
return. Otherwise it's counted and printed like any assumed function.

A handler keeps its priority until it returns, even inside an assumed function, and an `assume` line
states that too. A kernel which lowers the priority while a handler's frames are still on a stack
isn't covered.

## Interrupt stacks

Handlers below every interrupt stack run on the task's. An interrupt's 20 bytes go on the stack that
was in use when it came, and the handler's frames, including its return address, go on its own.

After the tasks, each interrupt stack gets a block with its worst pileup, lowest priority first. Its
first line has 0 bytes, since that interrupt came on another stack. A stack with no handlers has 0
bytes and no lines. Any other block, including a task's, ends with 20 bytes for `interrupt leaves for
another stack` if a handler on another stack can interrupt it.

## Sizes

If you give any sizes, this section comes after the blocks and before any problems. It has a line for
each block with a size, in the same order.

    sizes:
      task control: 128 given, 24 short
      task boot: 64 given, unknown
      stack irq: 132 given, 0 spare

## An example with a kernel

This is examples/kernel.tasks, which has an assumed function, an interrupt stack and sizes:

    function control 0x00
    function idle    0x10
    function parse   0x18
    function yield   0x24
    function uart    0x34
    function adc     0x44

    task control
    task idle
    assume yield 36  # The context switch has a setsp.

    interrupt uart 2
    interrupt adc 3
    stack irq from 2

    size control 128
    size idle 56
    size irq 132

Run it like this:

    sed 's/#.*//' examples/kernel.hex | xxd -r -p > tmp/kernel.bin
    tmp/main tmp/kernel.bin examples/kernel.tasks

It exits with 4, because idle's stack has too little room for an interrupt's 20 bytes.

    task control: 96 bytes
          12  control calls parse at 0x000004
          64  parse is deepest at 0x000018
          20  interrupt leaves for another stack

    task idle: 60 bytes
           4  idle calls yield at 0x000010
          36  yield is assumed
          20  interrupt leaves for another stack

    stack irq: 132 bytes
           0  interrupt at priority 2 enters uart
          20  uart calls parse at 0x000038
          64  parse is deepest at 0x000018
          20  interrupt at priority 3 enters adc
          28  adc is deepest at 0x000044

    sizes:
      task control: 128 given, 32 spare
      task idle: 56 given, 4 short
      stack irq: 132 given, 0 spare

## Showing only some stacks

`--only WHAT` chooses a task, by any of its names or its address, or an interrupt stack, as in a `size`
line. It can be given several times.

    tmp/main --only control --only irq tmp/kernel.bin examples/kernel.tasks

The report then has just these parts, with each line as it is in the full report. A section with no
lines is left out.
- The chosen stacks' blocks, in the usual order. Choosing one twice changes nothing, and a task that
  the file lists twice still has two blocks.
- Their lines under `sizes:`.
- The lines under `problems:` for functions that a chosen task, or any handler, can reach.

The exit code still covers every stack. If it's 4 and no shown stack is short, or 1 and no shown stack
is unknown, one line on standard error names the first stack that gives that code, in the full
report's order. It ends with `is unknown` for exit 1. So that command exits with 4, and says:

    stackdepth: task idle isn't shown, and is 4 short

If WHAT is anything else, the command prints no report, says `WHAT isn't a task or an interrupt stack`
on standard error, and exits with 2.

## Recursion

Every cycle of calls needs a limit on one of its functions. Functions that all lead to each other
are one recursion. If it has just one limit, its lines are the way to that function, the round that
repeats, and the way out.

If it has several, you get the heaviest chain that keeps them all at once, from where the recursion
is entered. There's a line for each call that the chain makes, in the order in which it first makes
them. That takes a search, which has a ceiling. A recursion's *size* is its number of functions,
multiplied by each of its limits plus one, so three functions with limits of 8 and 100 make
3 x 9 x 101. It's searched if its size is at most 1,000,000. If the sizes of all such recursions add
up to more than 20,000,000 in one run, the largest are left out until the rest fit.

In one that isn't searched, each function with a limit is charged its heaviest way around as often as
that limit allows. That bound is safe and its frames add up, but they may not fit together into one
real chain, and it can be far too high. Adding a limit can even raise it. The report warns of this,
with a line of 0 bytes before that recursion's frames:

           0  even enters a recursion with several limits, whose frames may not form one chain

## When the answer is unknown

A task is unknown if it can reach one of these. If any handler can, every task and every interrupt
stack is unknown. The report names the calls that lead there, and ends with a list of the problems
that it found and their addresses.
- Recursion without a limit, or an indirect call or jump without a target list.
- A word that isn't an instruction, or a destination that's unaligned or outside the image.
- A `setsp`, or two paths that meet with different amounts on the stack, as in a loop that pushes.
- A pop of the return address, or a `ret` or `tail` with anything still on top of it.

A path ends at any indirect call, tail call or jump with no target list, and code that's only reached
past it isn't read. So mending one problem can uncover others behind it.

## Too much code

Code that several functions run into is followed once for each of them, so there's a limit on the
total. Each instruction counts once for every function that reaches it, and an indirect one with a
target list counts once more for each target listed. As soon as the total is more than 20,000,000,
the command stops with no report, says `too much code to follow` on standard error, and exits with 2.

## Limits

These can make an answer wrong:
- Nothing ties a task file to its image, so one that's stale or cut short can pass. Addresses can move
  at every link, so bring the file up to date each time.
- An `assume` by name holds for every name of its address, so it has to be true of all the functions
  that were folded there.

These can make it too cautious:
- A jump into a `noreturn` function's code doesn't enter it, and is followed. The function that jumps
  there returns if that code does.
- Past the 20,000,000 that one run searches, the order of the lines can decide which of equally large
  recursions is left out.
- A size can be called short by a bound that has the warning of several limits, and its line under
  `sizes:` doesn't repeat that warning.

## The processor

An image is the raw memory from address 0, up to 16 MiB. An instruction is an aligned, big-endian
word: one byte of opcode, and three of operand. Operand bits that aren't used have to be zero.

| Opcode | Name | Operand | Effect |
|-|-|-|-|
| 01 | `halt` | none | Stops for good. |
| 02 | `ret` | none | Pops 4 bytes, and goes to the address in them. |
| 10 to 1f | `work` | any | Arithmetic, loads and stores. They leave the stack pointer alone. |
| 20, 21 | `push`, `pop` | 16-bit mask | Pushes or pops 4 bytes for each register in the mask. |
| 22, 23 | `reserve`, `release` | 16-bit size | Grows or shrinks the stack by that many bytes. |
| 24 | `setsp` | register, 0 to 15 | Loads the stack pointer from the register. |
| 30, 31 | `jump`, `branch` | address | Goes there, in the same function. A branch may fall through. |
| 32 | `call` | address | Pushes a 4-byte return address, and enters that function. |
| 33 | `tail` | address | Enters that function, which takes over the return address. |
| 40, 42, 43 | `jump`, `call`, `tail` | register, 0 to 15 | The same, to the address in the register. |

A task starts with a 4-byte return address on its stack. An interrupt can come between any two
instructions of a task, or of a handler with a lower priority. It pushes 20 bytes on the same stack,
calls the handler on the stack for its priority, and pops them afterward. Every branch is assumed to
go either way, and stores are assumed not to overwrite code or return addresses.

## What's proved, checked and tested

`stet prove --thorough` checks the proofs, and `stet test --thorough --scripts` runs all the tests.

In short, it's proved that a bound which the command gives is enough, and that exit 0 means that your
sizes are, so long as the task file is true and was read rightly. That a bound is no higher than it
has to be is only tested.

The proofs are about src/machine.stet, a model of the processor above. A stack is *enough* if it never
overflows there, on any path and with any nesting of handlers, each at any point of its own code. The
model takes these as given:
- Your limits, target lists and assumptions are true, including `noreturn`, and the task file lists
  every handler.
- A handler keeps its priority until it returns, even through a context switch, and then leaves the
  stacks as it found them.
- A task, even an unknown one, keeps to its own stack.

The proofs start from the image's bytes, and from the task file as it was read. That its lines are read
rightly is only tested. So is the report's text, except that a block's first line is proved to give
its bound.

### Proved, by way of checks on every run

The *walk* follows the code to find each function's frame and calls, and the *solver* adds them up.
Neither is proved right. Their results are checked on every run, and the proof is that whatever passes
is safe. If a check failed, the command would stop with a panic and print no bound for that stack.
That they always pass is only tested.
- The bound for a task or an interrupt stack is enough. This holds however many limits a recursion
  has, and whether or not it's searched.
- If a report ends with exit 0, every size that you gave is enough, even those that `--only` leaves
  out. When the exit is 1 or 4, and how many bytes are spare or short, are only tested.
- If a stack gets a bound, neither its task nor any handler can reach, outside an assumed function, a
  word that isn't an instruction, a bad destination, a `setsp`, an indirect call or jump with no
  target list, or a `ret`, `tail` or pop that mistreats the return address.
- A stack's bound is exactly its task's own, if it has a task, plus the most that nested handlers can
  put on that stack, each at its own bound. So two handlers of the same priority are never counted
  together, and no stack pays for bytes that can only go on another.
- A stack is unknown exactly when its task or any handler is.
- The frames of each block add up to its bound.

The checks don't rule out an answer that's too cautious. That a task's or a handler's own bound is no
higher than it has to be is only tested. So is that it's unknown in exactly the cases listed under
"When the answer is unknown".

### Proved outright

- Every word of the image is decoded as the table of opcodes says.
- Parsing the task file's bytes always ends, and never panics.
- A walk that isn't refused has kept to its limit on code, counted as under "Too much code". That the
  limit is 20,000,000, that nothing within it is refused, and that the command stops at once on passing
  it are only tested.
- No image makes the decoder, the walk or the walk's check panic, unless one function has 2^32 calls.
  This needs every task and handler to start at a word of the image. That a task file is refused
  otherwise is only tested, and so is that the solver and the report don't panic.

No proof covers running out of memory.

### Only tested

Most tests run the whole command on random programs. They compare its report with an emulator, which
shares no code with it and runs each program down every path, with interrupts.

- **Bounds aren't too high.** The emulator never goes over a printed bound, and meets it exactly if
  there are no limits. With limits it does so if the chain has no warning, and each call can be skipped
  without skipping any other code. Larger recursions are compared with a plain search of every call.
  Adding a limit never raises a bound, unless the new report warns.
- **The printed chain is real.** The emulator confirms each frame's size, address and callee. Unless
  the block warns, the frames form one call chain that keeps the limits, in the order that "Recursion"
  describes. Outside a recursion that's searched, a function has at most three lines in the chain of a
  task or a handler.
- **An answer is only unknown for a reason.** A well-formed program is unknown exactly when it can
  reach a cycle with no limit, and the report gives a shortest series of calls to one. Each other reason
  has an example. The walk follows no code, and lists no problem, that a slow model can't reach.
- **Sizes and `--only` are reported rightly.** Sizes just below, at and above each bound get the right
  lines and exit code. `--only` prints just the chosen parts of the full report, has the same exit code,
  and names a stack that causes any exit of 1 or 4.
- **Bad input gets a reason.** Each mistake in a task file has an example. Random bytes, and damaged
  images and task files, get answers or a reason. However a line ends, the next one is read or the file
  is refused.
- **The model is the processor.** src/machine.stet follows the emulator down random paths, without
  interrupts.
- **Large input is handled.** A function is analyzed once, though 2^80 paths or 100,000 tasks lead to
  it. The scripts in test/ try the limits on the image, the task file, searches and code to follow, from
  each side.

These are rough costs on four cores.

| Input | Time | Memory |
|-|-|-|
| A full image of 16 MiB, with 130,000 functions | 0.25 s | 150 MB |
| A full image, with a cycle through two million functions | 2 to 5 s | 1.3 GB |
| Twenty searches with a size of 1,000,000 | 0.5 s | 330 MB |
| 20,000,000 of shared code, all `work` | 3 to 5 s | 0.9 GB |
| The same, with a problem at every instruction | 9 s | 1.9 GB |
| One target list that fills a task file of 256 MiB | 7 s | 4.4 GB |

## Finding your way in the code

src/main.stet is the command, and its work goes through these steps, each in its own files in src/.
1. task_file.stet reads the task file into the `Setup` of setup.stet.
2. walk.stet follows the code, which isa.stet decodes, and coverage.stet checks what it found.
3. bounds.stet is the solver. It leaves a recursion to search.stet or charges.stet, and the reason for an
   unknown answer to causes.stet. certificate.stet checks its figures.
4. pileup.stet finds the worst nesting of handlers, and analysis.stet adds that to give each stack's bound.
5. outcome.stet compares the bounds with the sizes and chooses the exit code, and report.stet words it
   all. choice.stet says what `--only` shows.

The checks, machine.stet, the emulator and the tests' slow models repeat some of this logic on purpose.
If one shared its code with what it checks, a single slip would change both. NOTES.md lists the rules
that any change has to keep.
