#!/usr/bin/env python3
"""Runs the built program, $PROGRAM, on an image where many functions lead to one missing target list."""
from images import BRANCH, CALL, HALT, INDIRECT_TAIL, RELEASE, RESERVE, RET, WORK, op, run

# Each function ends with a call of the panic at 0x0. If that returned, each would run into all the
# later ones.
count = 900
starts = [12 + 4 * count + 200 * i for i in range(count)]
words = [op(INDIRECT_TAIL), op(HALT)] + [op(CALL, start) for start in starts] + [op(HALT)]
for start in starts:
    words += [op(RESERVE, 8), op(BRANCH, start + 196)] + [op(WORK)] * 45 + [op(RELEASE, 8), op(RET), op(CALL, 0)]
result = run(words, "task 0x8")
assert result.returncode == 1, (result.returncode, result.stderr)
assert result.stdout.decode().splitlines() == [
    f"task 0x000008: unknown, because of 0x000008 > {starts[0]:#08x} > 0x000000",
    "",
    "problems:",
    "  0x000000 in 0x000000: an indirect call or jump has no target list",
], result.stdout[:500]
