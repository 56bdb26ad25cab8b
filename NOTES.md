# Notes

## Rules that must always hold
1. If what I've stated is true, and every stack has its reported bytes, none overflows, whichever path
   is taken and whenever interrupts come.
2. I'm never given a number that rests on a guess. Outside a function that I've assumed, recursion
   without a limit, an indirect call without a target list, or code that can't be followed makes the
   answer unknown.
3. Each block's frames add up exactly to its bound. Unless it warns, the frames of its task, and of
   each handler, can be ordered as one call chain that keeps every limit.
4. I don't pay for stack that can't be used: a tail call gives up its frame, two handlers of the same
   priority are never counted together, and no stack pays for bytes that can only go on another.
5. No problem, byte or refusal comes from code that no task or handler can reach. That includes code
   that's reached only past a missing target list, or past a function that I've said never returns.
6. Each function is analyzed once, however many paths lead to it.
7. A damaged image or task file gets a reason, and not a crash.
8. Adding a limit never raises a bound, unless the new report warns.
9. Exit 0 means that every size I gave is enough, and exit 1 or 4 always comes with the name of a stack
   that causes it.
10. With `--only`, every line of a chosen stack's block, and of its size, is exactly as in the full
    report. So every stack counts toward the limits on searches and on code to follow, shown or not.

## Other rules

### Following the code
- A function starts wherever a task, a handler, a `call` or a `tail` goes. A `function` line only names it.
- The code after a call only counts if the callee has a path that returns, even one that the limits rule out. So with `limit f 1`, what comes after f's call of itself counts.
- Paths that meet with different amounts on the stack make the answer unknown even where there's a bound, as in `branch a; reserve 4; a: halt`.
- A cycle of tail calls needs a limit, though it uses no stack. A plain jump is a loop, and needs none.
- Only a recursion that has several limits and gets a bound counts toward the 20,000,000 that one run searches.
- Toward the limit on code to follow, a word that isn't an instruction doesn't count, and a target that's listed twice counts twice.

### The task file
- A line ends with LF or CR LF. Any other line break in it is refused, even in a comment, since it could hide a line. Those are a lone CR, a form feed, a vertical tab, U+0085, U+2028 and U+2029. A CR or a form feed at either end is just white space.
- A name is printable ASCII that doesn't start with a digit. One that a stack and a function share is refused at the stack's line, whichever comes first.
- Several `targets` lines for one instruction add up. One for an instruction that isn't indirect is refused, and so is an empty one.
- A limit is from 1 to 2^32 - 1, and a second one for the same function is refused.
- An assumed function has to start at a word of the image, though that word can hold anything.
- A limit on a function that's assumed or isn't recursive changes nothing, and nor does an `assume` for a function that nothing enters.

### The output
- Tasks are reported in the order of their lines. Of an address's names, or of equally heavy handlers, the first is shown.
- Two functions that share a call each have their own line for it.
- The line about a stack that isn't shown comes after the whole report. If that couldn't be written, there's no such line.
- A mistake anywhere in the task file is reported before a wrong `--only`. Of several wrong ones, the first is named. One that's empty, or a malformed address, gets the same message as any other.
- The 80 characters of a quoted word are Unicode code points, counted before any are escaped.
- If the reader of the output goes away, the command ends quietly with 141.
