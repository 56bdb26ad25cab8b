#!/usr/bin/env python3
"""Runs the built program, $PROGRAM, with --only, where what's left out is large."""
from images import CALL, HALT, RET, WORDS, largest_searches, nested_calls, op, run

# Many tasks share a chain that fills the image. Listing its frames for each would take far longer
# than `run` allows, but the last one's size still decides the exit code.
count = 100_000
entries = range(8, 8 * (count + 1), 8)
depth = WORDS // 2 - count - 2
words = [op(HALT)] * 2 + [op(CALL, entries.stop), op(RET)] * count
words += nested_calls(depth, entries.stop)
tasks = "task 0x0\n" + "".join(f"task {entry:#x}\n" for entry in entries)
block = b"task 0x000000: 4 bytes\n       4  0x000000 is deepest at 0x000000\n"
for short, exit_code in (0, 0), (1, 4):
    size = f"size {entries[-1]:#x} {4 * (depth + 2) - short}"
    result = run(words + [op(RET)], tasks + size, "--only", "0x0")
    reason = b"stackdepth: task %#08x isn't shown, and is 1 short\n" % entries[-1] if short else b""
    assert (result.returncode, result.stdout, result.stderr) == (exit_code, block, reason), result

# A problem at the end of that chain is listed only for a task that reaches it.
result = run(words + [0], tasks, "--only", "0x0")
assert (result.returncode, result.stdout) == (1, block), result
assert result.stderr == b"stackdepth: task 0x000008 isn't shown, and is unknown\n", result
result = run(words + [0], tasks, "--only", "0x8")
end = f"{4 * len(words):#08x}"
assert result.returncode == 1, (result.returncode, result.stderr)
assert result.stdout.decode().split("\n\n")[1:] == [f"problems:\n  {end} in {end}: the word isn't an instruction\n"]

# Each task has its own recursion, and choosing the one that isn't searched doesn't change its block.
words, entries, limits = largest_searches(21, is_nested=False)
tasks = "".join(f"task {entry:#x}\n" for entry in entries) + limits
[block] = [it for it in run(words, tasks).stdout.decode().split("\n\n") if "several limits" in it]
result = run(words, tasks, "--only", block.split()[1].rstrip(":"))
assert (result.returncode, result.stdout.decode().splitlines()) == (0, block.splitlines()), result
