# Notes

## Open questions
- **Is a call in shared code one call, or one for each function that runs into it?** The owner says
  that a call is an address and a callee, and gets one line. But two functions of a recursion can
  make the same call with frames of different sizes, and one line would break rule 7. So here each
  of them gets its own.

## Rules that must always hold
1. If I give a task the bytes that were reported, it never overflows, whichever path it takes and
   whenever interrupts come. I can be as sure of that with several limits as with one.
2. I'm never given a number that rests on a guess. Recursion without a limit, an indirect call without
   a target list, or code that can't be followed makes the answer unknown.
3. The frames in the printed chain add up exactly to the bound.
4. I don't pay for stack that can't be used: a tail call gives up its frame, and two handlers of the
   same priority are never counted together.
5. Each function is analyzed once, however many paths lead to it.
6. A damaged image or task file gets a reason, and not a crash.
7. Unless a report warns, the frames of its task, and of each handler, can be ordered as one call
   chain that keeps every limit.
8. Adding a limit never raises a bound, unless the new report warns.

## Other rules
- Paths that meet with different amounts on the stack make the answer unknown, even where there's a bound, as in `branch a; reserve 4; a: halt`.
- A cycle of tail calls needs a limit, though it uses no stack. A plain jump is a loop, and needs none.
- A limit counts appearances that left by a tail call, though their frames are gone.
- Handlers run on the stack of the task that they interrupt, so every task pays for the whole pileup.
- The code after a call only counts if the callee has a path that returns, even one that the limits rule out. So with `limit f 1`, what comes after f's call of itself still counts.
- Code that no task or handler can reach is never read, so it can hold anything.
- A function starts wherever a task, a handler, a `call` or a `tail` goes. A `function` line only names it.
- Only a recursion that has several limits and gets a bound counts toward the 20,000,000 that one run searches.
- Toward the limit on code to follow, a word that isn't an instruction doesn't count, and a target that's listed twice counts twice.
- Tasks are reported in the order of their lines. Of equally heavy handlers, the first is shown.
- A name is printable ASCII that doesn't start with a digit. If an address has several, the first is printed.
- A line of the task file ends with LF or CR LF. Any other line break in it is refused, even in a comment, since it could hide a line. Those are a lone CR, a form feed, a vertical tab, U+0085, U+2028 and U+2029. A CR or a form feed at either end is just white space.
- Several `targets` lines for one instruction add up. One for an instruction that isn't indirect is refused, and so is an empty one.
- A limit is from 1 to 2^32 - 1. A second one for the same function is refused, and one on a function that isn't recursive changes nothing.
- If the reader of the output goes away, the command ends quietly with 141.
