#!/usr/bin/env python3
"""Runs the built program, $PROGRAM, with as many assumptions, stacks and sizes as strain it."""
from images import CALL, HALT, RESERVE, RET, WORDS, expect_bound, op, run

MAX_BYTES = 2**32 - 1

# A full image, whose second half is all assumed functions that hold no instructions.
count = WORDS // 2 - 1
entries = range(4 * (count + 1), 4 * (2 * count + 1), 4)
words = [op(CALL, entry) for entry in entries] + [op(HALT)] + [0] * (count + 1)
assumptions = "".join(f"assume {entry:#x} {entry}\n" for entry in entries)
expect_bound("many assumptions", words, "task 0x0\n" + assumptions, 4 + entries[-1])

# Every priority has its own stack and many handlers. Only the last of all the sizes is short.
entries = range(0, 4 * 255 * 1_000, 4)
lines = [f"task {entry:#x}\nsize {entry:#x} 24\ninterrupt {entry:#x} {entry // 4 % 255 + 1}\n" for entry in entries]
lines += [f"stack s{start} from {start}\nsize s{start} 24\n" for start in range(255, 0, -1)]
last = entries.stop
result = run([op(RET)] * (len(entries) + 1), "".join(lines) + f"interrupt {last:#x} 255\nassume {last:#x} 25")
assert result.returncode == 4, (result.returncode, result.stderr)
sizes = [f"  task {entry:#08x}: 24 given, 0 spare" for entry in entries]
sizes += [f"  stack s{start}: 24 given, 0 spare" for start in range(1, 255)] + ["  stack s255: 24 given, 1 short"]
assert result.stdout.decode().split("\n\nsizes:\n")[1].splitlines() == sizes

# This stack is short by more than 2^64.
count = 100_000
tasks = f"task 0x0\ninterrupt 0x4 1\nlimit 0x4 {MAX_BYTES}\nstack irq from 1\nsize irq {MAX_BYTES}"
result = run([op(HALT)] + [op(RESERVE, 0xFFFF)] * count + [op(CALL, 4)], tasks)
ending = b"  stack irq: %d given, %d short\n" % (MAX_BYTES, (3 + 0xFFFF * count) * MAX_BYTES)
assert result.returncode == 4 and result.stdout.endswith(ending), result
