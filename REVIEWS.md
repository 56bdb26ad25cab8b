# Reviews

## 2027-01-06, at 8261b28

**No bug found.**

### What was tried
- 57,000 random programs, against a model written for this review that searches every call chain.
  They had tail calls, shared code, target lists, several limits, assumptions, interrupt stacks, sizes
  and shuffled lines. Every bound, chain, size, problem and exit code agreed, with and without `--only`.
  Each was run again with limits up to 2^32 - 1, and with two words damaged, and none panicked.
- `--only` with other names of a task, odd addresses, names such as `--help` and `a,b`, control
  characters and bytes that aren't UTF-8, and 40,000 times in one command.
- Task files with a byte order mark, CR LF, other line breaks, Latin-1, UTF-16, NULs, numbers at each
  edge, and the same content twice. The kernel example's image and task file, cut at every byte.
- Input from pipes, a link and a folder, the two files mixed up, the report as a task file, and a full
  or closed output.
- Exactly 20,000,000 of code to follow is answered, and one more is refused. Full images with four
  million functions, as a ring of tail calls or as one target list, took up to 4 s and 1.9 GB.

### For the owner to decide
None of these is counted as a bug, but each could hurt a user. The worst is first.

1. **A task file that's stale or cut short can pass.** Nothing ties its addresses to the image, and
   they can move at every link. With `function idle 0x20`, which is parse's `ret`, in place of `0x10`,
   examples/kernel.tasks says that idle has 32 spare and exits with 0, where it's really 4 short. Cut
   just before `interrupt uart 2`, the file gives 76 and 40 bytes for 96 and 60, and exits with 0.
   Should a task file be able to say which image it's for?
2. **With `--only`, the command can fail and show no reason.** On the kernel example, `--only control`
   prints just `32 spare` under `sizes:`, says nothing on standard error, and exits with 4. This is the
   open question in NOTES.md.
3. **An interrupt stack's number trusts tasks that can't be followed.** Take an image of `halt; setsp;
   ret`, with tasks at 0x0 and 0x4, and a handler at 0x8 on a stack irq of size 4. It gets
   `stack irq: 4 given, 0 spare`, though that `setsp` could point into irq. The kernel's ticket asked
   for this. But with `--only irq`, exit 1 is now the only sign of the unknown task.
4. **Above the ceiling on searches, a size that's enough is called short.** Take expr, term and factor
   in a cycle, with frames of 20, 20 and 36, limits of 8, 100 and 365, and a size of 1024. Their task
   gets 612 bytes. With 366 in place of 365 it gets 15340, `14316 short` and exit 4, though 612 is
   still enough. The block warns, as README.md says, but the line under `sizes:` doesn't.
5. **`--only` leaves out a problem that comes after another.** A task calls f, which is `setsp; ret`,
   and then g, whose indirect call has no target list. If a second task calls g too, the full report
   lists both problems. With `--only` the first task, it lists just f's, since f isn't known to return.
6. **A task file has no limit on its size.** With /dev/zero as TASKS, the command ran until it was
   killed, and gave no reason, though as IMAGE that's refused. A file of 16 MiB of zeros is refused with
   a message of 64 MiB, which quotes its one word in full.

Two other gaps were tried, and are as NOTES.md says. A limit counts the times that a function left by a
tail call, so one that only counts live frames gives a bound that's too low. And the code after a call
that the limits rule out is still paid for.

## 2027-01-06, at afaa82e

**One bug found.** It spoils the report of an unknown task. No bound was found to be too low.

### The bug: one missing target list gets sound code blamed, or the whole image refused
It takes a `panic` that never returns, and leaves through a pointer to the reset code. Its callers end
with their call of it, as compiled code does. The task file has no `targets` line yet, as on a first run.

    43000000  # 0x00  panic: tail r0
    01000000  # 0x04  reset: halt
    31000010  # 0x08  check: branch 0x10
    02000000  # 0x0c         ret
    32000000  # 0x10         call panic
    32000008  # 0x14  main:  call check
    01000000  # 0x18         halt

With a `function` line for each of the four, and `task main`, the command prints:

    task main: unknown, because of main > check

    problems:
      0x000000 in panic: an indirect call or jump has no target list
      0x000014 in check: a recursive call has no limit

The program has no recursion, and 0x14 isn't in check. The false problems grow with the square of the
number of callers. This writes 900 of them, of 50 instructions each, in an image of 184 KB:

    import struct
    n = 900
    starts = [12 + 4 * n + 200 * i for i in range(n)]
    words = [0x43000000, 0x01000000] + [0x32000000 + a for a in starts] + [0x01000000]
    for a in starts:
        words += [0x22000008, 0x31000000 + a + 196] + [0x10000000] * 45
        words += [0x23000008, 0x02000000, 0x32000000]
    open("image.bin", "wb").write(struct.pack(f">{len(words)}I", *words))

With `task 0x8`, the command prints no report, says `too much code to follow`, and exits with 2. Nothing
tells the user that a target list is missing, or where. With n = 100 it lists 5,051 problems, of which
one is real. Adding `targets 0x0 0x4` gives 20 bytes and exit 0 for both.

**The right answer** each time is exit 1, with the calls that lead to panic (`main > check > panic`) and
the one problem at 0x000000. The small image gets just that if panic has `jump r0` in place of `tail r0`.
SPEC.md and rule 2 say that a missing list makes the answer unknown, and README.md that the report names
the calls that lead there. NOTES.md says that the code after a call only counts if the callee has a path
that returns, and neither file gives panic one.

A test expects the walk to go on after an indirect call with no list, to find other missing lists, so
that much is deliberate. It's counted as a bug because neither README.md nor NOTES.md allows for it, and
an ordinary image can get no usable answer.

### What else was tried
- 600 large random programs, with up to 131,670 reachable functions, many recursions that call each
  other, ties, and data between functions. Each was linked in two orders, with its lines shuffled. In
  400, every bound was that of an independent search. The other 200 had limits too large for it, and 65
  passed the ceiling for a whole run. In all, the two links agreed, the frames added up, each chain with
  no warning kept the limits, and only the largest recursions warned.
- An image that's replaced or rewritten during 400 runs, a task file from a pipe that stalls for 35 s,
  a slow non-blocking output, and signals in the middle of a report.
- `..` after a link, odd file names, options after the files, a deleted working folder, one core, an
  empty environment, and low limits on the stack, open files and file size.
- 16,000 functions that share code, at addresses from 4 to 1024 bytes apart. Each took about 1 s.

### For the owner to decide
These aren't counted as bugs. The six of the review above still stand.

1. **A limit on one name applies to every name of that address.** A linker may fold two identical
   functions into one. Take `reserve 16; branch 0xc; call 0x0; release 16; ret`, named both a and b, with
   `task a`, `task b` and `limit a 2`. Both blocks get 40 bytes, with exit 0, though nothing was said of
   how deep b goes. The only sign is that both are titled `task a`. Adding `limit b 50` is refused.
2. **There's no way to say that an assumed function never returns.** The kernel's ticket says that it
   may, so its callers run on into whatever was linked next. Take `panic: halt; small: call panic; big:
   reserve 1024; halt`, with a size of 64 for the task small. It gets 8 bytes. With `assume panic 4`,
   which is true, it gets 1028, `964 short` and no warning. Assuming panic in the images above gives the
   false recursion and the refusal too, and if panic has a `setsp`, no `targets` line can take its place.
3. **The order of the lines can decide whether a size is short.** Take 21 tasks, each its own pair of
   4-byte functions that call each other, with limits of 499 and 999. Only twenty are searched. The task
   at 0x0, with a size of 4096, has `104 spare` if it's listed first, and is `1896 short`, with the
   warning, if it's last. README.md doesn't say which of equally large recursions is left out.
