# Reviews

## 2027-01-06, at 8261b28

**No bug found.**

### What was tried
- 57,000 random programs, against a model written for this review that searches every call chain.
  They had tail calls, shared code, target lists, several limits, assumptions, interrupt stacks, sizes
  and shuffled lines. Every bound, chain, size, problem and exit code agreed, with and without `--only`.
  Each was run again with limits up to 2^32 - 1, and with two words damaged, and none panicked.
- `--only` with other names of a task, odd addresses, names such as `--help` and `a,b`, control
  characters and bytes that aren't UTF-8, and 40,000 times in one command.
- Task files with a byte order mark, CR LF, other line breaks, Latin-1, UTF-16, NULs, numbers at each
  edge, and the same content twice. The kernel example's image and task file, cut at every byte.
- Input from pipes, a link and a folder, the two files mixed up, the report as a task file, and a full
  or closed output.
- Exactly 20,000,000 of code to follow is answered, and one more is refused. Full images with four
  million functions, as a ring of tail calls or as one target list, took up to 4 s and 1.9 GB.

### For the owner to decide
None of these is counted as a bug, but each could hurt a user. The worst is first.

1. **A task file that's stale or cut short can pass.** Nothing ties its addresses to the image, and
   they can move at every link. With `function idle 0x20`, which is parse's `ret`, in place of `0x10`,
   examples/kernel.tasks says that idle has 32 spare and exits with 0, where it's really 4 short. Cut
   just before `interrupt uart 2`, the file gives 76 and 40 bytes for 96 and 60, and exits with 0.
   Should a task file be able to say which image it's for?
2. **With `--only`, the command can fail and show no reason.** On the kernel example, `--only control`
   prints just `32 spare` under `sizes:`, says nothing on standard error, and exits with 4. This is the
   open question in NOTES.md.
3. **An interrupt stack's number trusts tasks that can't be followed.** Take an image of `halt; setsp;
   ret`, with tasks at 0x0 and 0x4, and a handler at 0x8 on a stack irq of size 4. It gets
   `stack irq: 4 given, 0 spare`, though that `setsp` could point into irq. The kernel's ticket asked
   for this. But with `--only irq`, exit 1 is now the only sign of the unknown task.
4. **Above the ceiling on searches, a size that's enough is called short.** Take expr, term and factor
   in a cycle, with frames of 20, 20 and 36, limits of 8, 100 and 365, and a size of 1024. Their task
   gets 612 bytes. With 366 in place of 365 it gets 15340, `14316 short` and exit 4, though 612 is
   still enough. The block warns, as README.md says, but the line under `sizes:` doesn't.
5. **`--only` leaves out a problem that comes after another.** A task calls f, which is `setsp; ret`,
   and then g, whose indirect call has no target list. If a second task calls g too, the full report
   lists both problems. With `--only` the first task, it lists just f's, since f isn't known to return.
6. **A task file has no limit on its size.** With /dev/zero as TASKS, the command ran until it was
   killed, and gave no reason, though as IMAGE that's refused. A file of 16 MiB of zeros is refused with
   a message of 64 MiB, which quotes its one word in full.

Two other gaps were tried, and are as NOTES.md says. A limit counts the times that a function left by a
tail call, so one that only counts live frames gives a bound that's too low. And the code after a call
that the limits rule out is still paid for.
