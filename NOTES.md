# Notes

## Open questions
- **Should an `assume` by name be refused too, where the address has several names?** One that's true
  of a folded function may be false of its twin, as a limit may. The ticket only names `limit`, so an
  assumption still holds for every name of its address.
- **Does a `jump` into a `noreturn` function enter it?** The ticket says that it never returns "however
  it's entered", and is otherwise like any assumed function. Those are entered as a task or a handler,
  or by any call or tail call. A function that jumps or runs into the code is still followed, and
  returns if that code does. This can only make an answer more cautious.

## Rules that must always hold
1. If what I've stated is true, and every stack has its reported bytes, none overflows, whichever path
   is taken and whenever interrupts come. I can be as sure of that with several limits as with one,
   and with assumed functions, `noreturn` and interrupt stacks as without.
2. I'm never given a number that rests on a guess. Outside a function that I've assumed, recursion
   without a limit, an indirect call without a target list, or code that can't be followed makes the
   answer unknown.
3. Each block's frames add up exactly to its bound.
4. I don't pay for stack that can't be used: a tail call gives up its frame, two handlers of the same
   priority are never counted together, and no stack pays for bytes that can only go on another.
5. Each function is analyzed once, however many paths lead to it.
6. A damaged image or task file gets a reason, and not a crash.
7. Unless a report warns, the frames of its task, and of each handler, can be ordered as one call
   chain that keeps every limit.
8. Adding a limit never raises a bound, unless the new report warns.
9. Exit 0 means that every size I gave is enough.
10. With `--only`, every line of a chosen stack's block, and of its size, is exactly as in the full
    report. Without it, I get the full report.
11. No problem, byte or refusal comes from code that's reached only past a missing target list, or
    past a function that I've said never returns.
12. Exit 1 or 4 always comes with the name of a stack that causes it.

## Other rules
- Paths that meet with different amounts on the stack make the answer unknown, even where there's a bound, as in `branch a; reserve 4; a: halt`.
- A cycle of tail calls needs a limit, though it uses no stack. A plain jump is a loop, and needs none.
- A limit counts appearances that left by a tail call, though their frames are gone.
- Two functions that share a call each keep their own line.
- Handlers below every interrupt stack run on the stack of the task that they interrupt, so every task pays for their whole pileup.
- A handler keeps its priority until it returns, even inside an assumed function, and an `assume` line states that too.
- The code after a call only counts if the callee has a path that returns, even one that the limits rule out. So with `limit f 1`, what comes after f's call of itself still counts.
- Code that no task or handler can reach is never read, so it can hold anything.
- A function starts wherever a task, a handler, a `call` or a `tail` goes. A `function` line only names it.
- Only a recursion that has several limits and gets a bound counts toward the 20,000,000 that one run searches.
- Toward the limit on code to follow, a word that isn't an instruction doesn't count, and a target that's listed twice counts twice.
- Tasks are reported in the order of their lines. Of equally heavy handlers, the first is shown.
- A name is printable ASCII that doesn't start with a digit. If an address has several, the first is printed.
- A line of the task file ends with LF or CR LF. Any other line break in it is refused, even in a comment, since it could hide a line. Those are a lone CR, a form feed, a vertical tab, U+0085, U+2028 and U+2029. A CR or a form feed at either end is just white space.
- Several `targets` lines for one instruction add up. One for an instruction that isn't indirect is refused, and so is an empty one.
- A limit is from 1 to 2^32 - 1. A second one for the same function is refused, and one on a function that isn't recursive changes nothing.
- An assumed function has to start at a word of the image, like any other, though that word can hold anything. An `assume` for a function that nothing enters changes nothing, and nor does a limit on an assumed one.
- A task that's listed twice has two blocks, so its one size gets two lines.
- A name that a stack and a function share is refused at the stack's line, whichever comes first.
- With `--only`, the stacks that aren't shown still count toward the limits on searches and on code to follow, and a mistake in their lines is still refused.
- The line about a stack that isn't shown comes after the whole report. If that couldn't be written, there's no such line.
- A mistake in the task file is reported before a wrong `--only`. Of several wrong ones, the first is named. One that's empty, or a malformed address, gets the same message as any other.
- The 80 characters of a quoted word are Unicode code points, counted before any are escaped. A file's path, an unknown option and the names in a report or an "isn't shown" line are given in full.
- If the reader of the output goes away, the command ends quietly with 141.
