#!/usr/bin/env python3
"""Runs the built program, $PROGRAM, on the largest images, in shapes that strain each step."""
from images import (BRANCH, CALL, HALT, JUMP, RELEASE, RESERVE, RET, WORDS, WORK, expect_bound, largest_searches,
                    nested_calls, op, run)

MAX_LIMIT = 2**32 - 1

huge_frame = [op(RESERVE, 0xFFFF)] * (WORDS - 1) + [op(HALT)]
expect_bound("one function", huge_frame, "task 0x0", 4 + 0xFFFF * (WORDS - 1))

count = WORDS // 2 - 1
expect_bound("deepest chain", nested_calls(count) + [op(RET)] * 2, "task 0x0", 4 * (count + 1))

count = WORDS // 2 - 2
ring = nested_calls(count) + [op(BRANCH, 8 * count + 8), op(CALL, 0), op(RET), op(RET)]
expect_bound("one cycle", ring, f"task 0x0\nlimit 0x0 {MAX_LIMIT}", 4 * (count + 1) * MAX_LIMIT)

# This bound is over 2^64.
count = 100_000
heavy_recursion = [op(RESERVE, 0xFFFF)] * count + [op(CALL, 0)]
bound = (4 + 0xFFFF * count) * MAX_LIMIT
expect_bound("huge bound", heavy_recursion, f"task 0x0\nlimit 0x0 {MAX_LIMIT}", bound)

# Many functions with limits share one long round, which has to be printed once and not for each.
count = 100_000
pick = 16 * count
words = [op(CALL, 8 * count), op(RET)] * count + nested_calls(count, 8 * count)
words += [op(BRANCH, pick + 4 * (count + 1))] + [op(CALL, 8 * i) for i in range(count)] + [op(RET)]
limits = "".join(f"limit {8 * i:#x} {MAX_LIMIT}\n" for i in range(count))
expect_bound("shared round", words, "task 0x0\n" + limits, 4 * (count + 2) * count * MAX_LIMIT, warnings=1)

# One chain goes through as many recursions as can be searched, and then through one more.
for count, warnings in (20, 0), (21, 1):
    words, _, limits = largest_searches(count, is_nested=True)
    bound = 4 * (998 * count + 500 * warnings + 1)
    expect_bound(f"{count} searches", words, "task 0x0\n" + limits, bound, warnings)

# The most functions that a search can have.
count = 250_000
ring = nested_calls(count - 1) + [op(BRANCH, 8 * count), op(CALL, 0), op(RET)]
expect_bound("longest search", ring, "task 0x0\nlimit 0x0 1\nlimit 0x8 1", 4 * count)

# The most limits that one can have. Its functions all call each other, from many places.
count, repeats = 15, 10_000
length = 4 * (count * repeats + 2)
words = [word for i in range(count) for word in
         [op(BRANCH, length * (i + 1) - 4)] + [op(CALL, length * j) for j in range(count)] * repeats + [op(RET)]]
limits = "".join(f"limit {length * i:#x} 1\n" for i in range(count))
expect_bound("most limits", words, "task 0x0\n" + limits, 4 * count)

# Each function falls into the next, so it calls all the later ones. The last calls the first.
count = 2_500
words = [op(CALL, 4 * (i + 1)) for i in range(count - 1)] + [op(BRANCH, 4 * count + 4), op(CALL, 0), op(RET)]
expect_bound("most calls", words, "task 0x0\nlimit 0x0 19\nlimit 0x4 19", 4 * count * 19)

# The task calls many functions, which all jump into one long stretch of code.
count, length = 2_000, 5_000
shared = 4 * (2 * count + 1)
words = [op(CALL, 4 * (count + 1 + i)) for i in range(count)] + [op(HALT)] + [op(JUMP, shared)] * count
words += [op(RESERVE, 9)] + [op(WORK)] * length + [op(RELEASE, 9), op(RET)]
expect_bound("shared code", words, "task 0x0", 17)

# Every priority is used, by a light handler and a heavy one.
words = [op(HALT)] + [word for size in range(510) for word in (op(RESERVE, size), op(RELEASE, size), op(RET))]
handlers = "".join(f"interrupt {4 + 12 * size:#x} {size % 255 + 1}\n" for size in range(510))
expect_bound("every priority", words, "task 0x0\n" + handlers, 4 + sum(24 + size for size in range(255, 510)))

result = run([op(WORK)] * WORDS, "task 0x0")
assert result.returncode == 1 and b"0xfffffc in 0x000000: it goes on at" in result.stdout, result

result = run([op(HALT)] * (WORDS + 1), "task 0x0")
assert result.returncode == 2 and result.stdout == b"" and b"too large" in result.stderr, result
