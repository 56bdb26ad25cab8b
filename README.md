# stackdepth

Bounds each task's stack use from its machine code, for an invented processor called the Wren. It
allows for calls, tail calls, limited recursion and interrupts that nest by priority, and prints the
call chain responsible.

    stet build
    sed 's/#.*//' examples/logger.hex | xxd -r -p > tmp/logger.bin
    tmp/main tmp/logger.bin examples/logger.tasks

That prints a block like this for each task. The numbers on the left add up to the bound.

    task control: 208 bytes
          12  control calls parse at 0x000004
          84  parse calls parse at 0x000028 (3 x 28)
           0  parse tail-calls checksum at 0x000030
          44  checksum is deepest at 0x000034
          20  interrupt at priority 1 enters uart
          20  uart calls store at 0x000054
           4  store is deepest at 0x000018
          20  interrupt at priority 2 enters tick
           4  tick is deepest at 0x000060

It exits with 0 if every task has a bound, 1 if any is unknown, 2 if the input can't be used, and 3 if
the output couldn't be written.

## The task file

| Line | Meaning |
|-|-|
| `function NAME ADDRESS` | Names a function, for the other lines and the report. Names are optional. |
| `task FUNCTION` | A task starts here. There has to be at least one. |
| `interrupt FUNCTION PRIORITY` | A handler, with a priority from 1 to 255. |
| `targets ADDRESS TARGET...` | Everywhere that the indirect call or jump at ADDRESS can go. |
| `limit FUNCTION COUNT` | The function appears at most COUNT times in one call chain, even counting the times that it left by a tail call. A task and each handler count separately. |

An address is written as `0x1a0`, and a FUNCTION or a TARGET is a name or an address. Lines can be in
any order, and `#` starts a comment. Target lists and limits are taken on trust.

Every cycle of calls needs a limit on one of its functions. If functions that call each other have
several limits among them, each is charged its heaviest way around as often as its limit allows. That
bound is safe and its frames add up, but they may not fit together into one real chain, so give a
recursion no more limits than it needs.

## When the answer is unknown

A task is unknown if it or any handler can reach one of these. The report names the calls that lead
there, and ends with a list of the problems that it found and their addresses.
- Recursion without a limit, or an indirect call or jump without a target list.
- A word that isn't an instruction, or a destination that's unaligned or outside the image.
- A `setsp`, or two paths that meet with different amounts on the stack, as in a loop that pushes.
- A pop of the return address, or a `ret` or `tail` with anything still on top of it.

## The processor

An image is the raw memory from address 0, up to 16 MiB. An instruction is an aligned, big-endian
word: one byte of opcode, and three of operand. Operand bits that aren't used have to be zero.

| Opcode | Name | Operand | Effect |
|-|-|-|-|
| 01 | `halt` | none | Stops for good. |
| 02 | `ret` | none | Pops 4 bytes, and goes to the address in them. |
| 10 to 1f | `work` | any | Arithmetic, loads and stores. They leave the stack pointer alone. |
| 20, 21 | `push`, `pop` | 16-bit mask | Pushes or pops 4 bytes for each register in the mask. |
| 22, 23 | `reserve`, `release` | 16-bit size | Grows or shrinks the stack by that many bytes. |
| 24 | `setsp` | register, 0 to 15 | Loads the stack pointer from the register. |
| 30, 31 | `jump`, `branch` | address | Goes there, in the same function. A branch may fall through. |
| 32 | `call` | address | Pushes a 4-byte return address, and enters that function. |
| 33 | `tail` | address | Enters that function, which takes over the return address. |
| 40, 42, 43 | `jump`, `call`, `tail` | register, 0 to 15 | The same, to the address in the register. |

A task starts with a 4-byte return address on its stack. An interrupt can come between any two
instructions of a task, or of a handler with a lower priority. It pushes 20 bytes on the same stack,
calls the handler, and pops them afterward. Every branch is assumed to go either way, and stores are
assumed not to overwrite code or return addresses.

## What's proved, checked and tested

**Proved**
- Given the frames and calls that were found in the code, no call chain within the limits uses more
  than the bound of its first function, or runs into a problem. The solver's figures are checked on
  every run, and the proof is that any figures which pass are safe. Finding the frames and calls is
  only tested.
- Given each handler's bound, no nesting of handlers uses more than the pileup that's chosen, and that
  pileup can itself happen. Adding it to the task is only tested.
- A chain's total is the sum of its frames. That a function's frames come to its bound is checked on
  every run, and printing them is only tested.
- No image can make the instruction decoder panic.

**Tested**
- An emulator runs random programs down every path, with interrupts. It never goes over a printed
  bound. It meets the bound exactly if there are no limits, or if there's one and every call can be
  skipped. A well-formed program is unknown exactly when it can reach a cycle with no limit.
- Each reason for an unknown answer, each mistake in a task file, and that a function with 2^80 paths
  to it is analyzed once.
- Full images of 16 MiB. One with 130,000 functions took 0.2 s and 130 MB, and the worst of
  test/large.py, a cycle through two million functions, took 2 s and 1.2 GB. Time and memory grow with
  the total size of the functions, so code that many of them jump into is paid for in each.
