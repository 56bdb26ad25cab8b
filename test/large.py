#!/usr/bin/env python3
"""Runs the built program, $PROGRAM, on the largest images, in shapes that strain each step."""
from images import (BRANCH, CALL, HALT, JUMP, RELEASE, RESERVE, RET, WORDS, WORK, expect_bound, largest_searches,
                    nested_calls, op, run)

MAX_LIMIT = 2**32 - 1

huge_frame = [op(RESERVE, 0xFFFF)] * (WORDS - 1) + [op(HALT)]
expect_bound("one function", huge_frame, "task 0x0", 4 + 0xFFFF * (WORDS - 1))

count = WORDS // 2 - 1
expect_bound("deepest chain", nested_calls(count) + [op(RET)] * 2, "task 0x0", 4 * (count + 1))

count = WORDS // 2 - 2
ring = nested_calls(count) + [op(BRANCH, 8 * count + 8), op(CALL, 0), op(RET), op(RET)]
expect_bound("one cycle", ring, f"task 0x0\nlimit 0x0 {MAX_LIMIT}", 4 * (count + 1) * MAX_LIMIT)

# This bound is over 2^64.
count = 100_000
heavy_recursion = [op(RESERVE, 0xFFFF)] * count + [op(CALL, 0)]
bound = (4 + 0xFFFF * count) * MAX_LIMIT
expect_bound("huge bound", heavy_recursion, f"task 0x0\nlimit 0x0 {MAX_LIMIT}", bound)

# Many functions with limits share one long round, which has to be printed once and not for each.
count = 100_000
pick = 16 * count
words = [op(CALL, 8 * count), op(RET)] * count + nested_calls(count, 8 * count)
words += [op(BRANCH, pick + 4 * (count + 1))] + [op(CALL, 8 * i) for i in range(count)] + [op(RET)]
limits = "".join(f"limit {8 * i:#x} {MAX_LIMIT}\n" for i in range(count))
expect_bound("shared round", words, "task 0x0\n" + limits, 4 * (count + 2) * count * MAX_LIMIT, warnings=1)

# One chain goes through as many recursions as can be searched, and then through one more.
for count, warnings in (20, 0), (21, 1):
    words, _, limits = largest_searches(count, is_nested=True)
    bound = 4 * (998 * count + 500 * warnings + 1)
    expect_bound(f"{count} searches", words, "task 0x0\n" + limits, bound, warnings)

# The most functions that a search can have.
count = 250_000
ring = nested_calls(count - 1) + [op(BRANCH, 8 * count), op(CALL, 0), op(RET)]
expect_bound("longest search", ring, "task 0x0\nlimit 0x0 1\nlimit 0x8 1", 4 * count)

# The most limits that one can have. Its functions all call each other, from many places.
count, repeats = 15, 10_000
length = 4 * (count * repeats + 2)
words = [word for i in range(count) for word in
         [op(BRANCH, length * (i + 1) - 4)] + [op(CALL, length * j) for j in range(count)] * repeats + [op(RET)]]
limits = "".join(f"limit {length * i:#x} 1\n" for i in range(count))
expect_bound("most limits", words, "task 0x0\n" + limits, 4 * count)

# Each function falls into the next, so it calls all the later ones. The last calls the first.
count = 2_500
words = [op(CALL, 4 * (i + 1)) for i in range(count - 1)] + [op(BRANCH, 4 * count + 4), op(CALL, 0), op(RET)]
expect_bound("most calls", words, "task 0x0\nlimit 0x0 19\nlimit 0x4 19", 4 * count * 19)

# The task calls many functions, which all jump into one long stretch of code.
count, length = 2_000, 5_000
shared = 4 * (2 * count + 1)
words = [op(CALL, 4 * (count + 1 + i)) for i in range(count)] + [op(HALT)] + [op(JUMP, shared)] * count
words += [op(RESERVE, 9)] + [op(WORK)] * length + [op(RELEASE, 9), op(RET)]
expect_bound("shared code", words, "task 0x0", 17)

# Every priority is used, by a light handler and a heavy one.
words = [op(HALT)] + [word for size in range(510) for word in (op(RESERVE, size), op(RELEASE, size), op(RET))]
handlers = "".join(f"interrupt {4 + 12 * size:#x} {size % 255 + 1}\n" for size in range(510))
expect_bound("every priority", words, "task 0x0\n" + handlers, 4 + sum(24 + size for size in range(255, 510)))

# Each of these has many tasks that share something large, and a short answer for each task. Going
# through the large thing again for each would take far longer than `run` allows.
count, width = 100_000, 1_000_000
hub = 8 * count
callers = [op(CALL, hub), op(RET)] * count


def expect_answers(shape, words, hints, exit_code, answer):
    """`answer` gives the rest of a task's first line, from its address."""
    entries = range(0, hub, 8)
    result = run(words, hints + "".join(f"task {entry:#x}\n" for entry in entries))
    assert result.returncode == exit_code, (shape, result.returncode, result.stderr)
    titles = [line for line in result.stdout.decode().splitlines() if line.startswith("task")]
    assert titles == [f"task {entry:#08x}: {answer(entry)}" for entry in entries], shape


words = callers + [op(WORK)] * (3 * width) + [op(RET)]
expect_answers("a long function", words, "", 0, lambda _: "8 bytes")

# The hub has many callees, and each calls it back.
callees = hub + 4 * (width + 2)
words = callers + [op(BRANCH, callees - 4)] + [op(CALL, callees + 8 * i) for i in range(width)]
words += [op(RET)] + [op(CALL, hub), op(RET)] * width
expect_answers("a wide recursion", words, f"limit {hub:#x} 2\n", 0, lambda _: "20 bytes")

# The hub's chain has a quarter of a million frames, and just a few lines.
words = callers + [op(BRANCH, hub + 12), op(CALL, hub), op(CALL, hub + 16), op(RET), op(CALL, hub), op(RET)]
limits = f"limit {hub:#x} 249999\nlimit {hub + 16:#x} 1\n"
expect_answers("a long search", words, limits, 0, lambda _: "1000004 bytes")

words = callers + [op(RET)] * width
handlers = "".join(f"interrupt {hub + 4 * i:#x} 1\n" for i in range(width))
expect_answers("many handlers", words, handlers, 0, lambda _: "32 bytes")

# The hub has many callees, of which the last is damaged.
wide_hub = [op(CALL, hub + 4 * (width + 1 + i)) for i in range(width)] + [op(RET)] * width + [0]
cause = f"{hub:#08x} > {hub + 8 * width:#08x}"
expect_answers("an unknown callee", callers + wide_hub, "", 1,
               lambda task: f"unknown, because of {task:#08x} > {cause}")
expect_answers("an unknown handler", [op(RET)] * (2 * count) + wide_hub, f"interrupt {hub:#x} 1\n", 1,
               lambda _: f"unknown, because of {cause}")

result = run([op(WORK)] * WORDS, "task 0x0")
assert result.returncode == 1 and b"0xfffffc in 0x000000: it goes on at" in result.stdout, result

result = run([op(HALT)] * (WORDS + 1), "task 0x0")
assert result.returncode == 2 and result.stdout == b"" and b"too large" in result.stderr, result
