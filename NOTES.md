# Notes

## Open questions
- **Is a cycle of tail calls recursion?** It uses no stack, but SPEC.md says that recursion without a
  limit is unknown, and makes no exception. So it needs a limit too. If the cycle has nothing but tail
  calls, any limit gives the same bound. A plain jump is a loop, and needs none.
- **What does a limit count?** SPEC.md doesn't say. Here it's the most times that one function
  appears in one call chain, as in the source code. An appearance that ended in a tail call still
  counts, though its frame is gone.
- **Which stack do handlers use?** Here it's the stack of the task that they interrupt, so every task
  pays for the whole pileup.

## Rules that must always hold
1. If I give a task the bytes that were reported, it never overflows, whichever path it takes and
   whenever interrupts come.
2. I'm never given a number that rests on a guess. Recursion without a limit, an indirect call without
   a target list, or code that can't be followed makes the answer unknown.
3. The frames in the printed chain add up exactly to the bound.
4. I don't pay for stack that can't be used: a tail call gives up its frame, and two handlers of the
   same priority are never counted together.
5. Each function is analyzed once, however many paths lead to it.
6. No image or task file crashes or hangs the command.
