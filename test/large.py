#!/usr/bin/env python3
"""Runs the built program, $PROGRAM, on the largest images, in shapes that strain each step."""
import os
import struct
import subprocess
import time

WORDS = 1 << 22
HALT, RET, WORK, RESERVE, RELEASE = 0x01, 0x02, 0x10, 0x22, 0x23
JUMP, BRANCH, CALL, TAIL = 0x30, 0x31, 0x32, 0x33
MAX_LIMIT = 2**32 - 1


def op(opcode, operand=0):
    return opcode << 24 | operand


def run(words, tasks):
    with open("image", "wb") as image:
        image.write(struct.pack(f">{len(words)}I", *words))
    with open("tasks", "w") as file:
        file.write(tasks)
    return subprocess.run([os.environ["PROGRAM"], "image", "tasks"], capture_output=True, timeout=120)


def expect_bound(shape, words, tasks, bound):
    start = time.monotonic()
    result = run(words, tasks)
    print(f"{shape}: {time.monotonic() - start:.1f} s, with writing the image")
    assert result.returncode == 0, (shape, result.returncode, result.stderr)
    title, *frames = result.stdout.splitlines()
    assert title == b"task 0x000000: %d bytes" % bound, (shape, title)
    assert sum(int(frame.split(None, 1)[0]) for frame in frames) == bound, shape


def nested_calls(count):
    """Functions of two words, of which each calls the next."""
    return [word for i in range(count) for word in (op(CALL, 8 * (i + 1)), op(RET))]


huge_frame = [op(RESERVE, 0xFFFF)] * (WORDS - 1) + [op(HALT)]
expect_bound("one function", huge_frame, "task 0x0", 4 + 0xFFFF * (WORDS - 1))

count = WORDS // 2 - 1
expect_bound("deepest chain", nested_calls(count) + [op(RET)] * 2, "task 0x0", 4 * (count + 1))

count = WORDS // 2 - 2
ring = nested_calls(count) + [op(BRANCH, 8 * count + 8), op(CALL, 0), op(RET), op(RET)]
expect_bound("one cycle", ring, f"task 0x0\nlimit 0x0 {MAX_LIMIT}", 4 * (count + 1) * MAX_LIMIT)

# This bound is over 2^64.
count = 100_000
heavy_recursion = [op(RESERVE, 0xFFFF)] * count + [op(CALL, 0)]
bound = (4 + 0xFFFF * count) * MAX_LIMIT
expect_bound("huge bound", heavy_recursion, f"task 0x0\nlimit 0x0 {MAX_LIMIT}", bound)

# Many functions with limits share one long round, which has to be printed once and not for each.
count = 100_000
pick = 16 * count
words = [op(CALL, 8 * count), op(RET)] * count + nested_calls(2 * count)[2 * count:]
words += [op(BRANCH, pick + 4 * (count + 1))] + [op(CALL, 8 * i) for i in range(count)] + [op(RET)]
limits = "".join(f"limit {8 * i:#x} {MAX_LIMIT}\n" for i in range(count))
expect_bound("shared round", words, "task 0x0\n" + limits, 4 * (count + 2) * count * MAX_LIMIT)

# The task calls many functions, which all jump into one long stretch of code.
count, length = 2_000, 5_000
shared = 4 * (2 * count + 1)
words = [op(CALL, 4 * (count + 1 + i)) for i in range(count)] + [op(HALT)] + [op(JUMP, shared)] * count
words += [op(RESERVE, 9)] + [op(WORK)] * length + [op(RELEASE, 9), op(RET)]
expect_bound("shared code", words, "task 0x0", 17)

# Every priority is used, by a light handler and a heavy one.
words = [op(HALT)] + [word for size in range(510) for word in (op(RESERVE, size), op(RELEASE, size), op(RET))]
handlers = "".join(f"interrupt {4 + 12 * size:#x} {size % 255 + 1}\n" for size in range(510))
expect_bound("every priority", words, "task 0x0\n" + handlers, 4 + sum(24 + size for size in range(255, 510)))

# Many tasks call one long function. Walking it for each of them would take hours.
count, length = 100_000, 3_000_000
words = [op(CALL, 8 * count), op(RET)] * count + [op(WORK)] * length + [op(RET)]
result = run(words, "".join(f"task {8 * i:#x}\n" for i in range(count)))
titles = [line for line in result.stdout.splitlines() if line.startswith(b"task")]
assert result.returncode == 0, ("many tasks", result.returncode, result.stderr)
assert titles == [b"task 0x%06x: 8 bytes" % (8 * i) for i in range(count)], "many tasks"

# Many tasks call a function with many callees, of which the last is damaged. Searching those for
# each task would take hours.
count, width = 100_000, 1_000_000
hub = 8 * count
damaged = hub + 4 * (2 * width)
words = [op(CALL, hub), op(RET)] * count + [op(CALL, hub + 4 * (width + 1 + i)) for i in range(width)]
words += [op(RET)] * width + [0]
result = run(words, "".join(f"task {8 * i:#x}\n" for i in range(count)))
titles = [line for line in result.stdout.splitlines() if line.startswith(b"task")]
title = b"task 0x%06x: unknown, because of 0x%06x > 0x%06x > 0x%06x"
assert result.returncode == 1, ("many unknown tasks", result.returncode, result.stderr)
assert titles == [title % (8 * i, 8 * i, hub, damaged) for i in range(count)], "many unknown tasks"

result = run([op(WORK)] * WORDS, "task 0x0")
assert result.returncode == 1 and b"0xfffffc in 0x000000: it goes on at" in result.stdout, result

result = run([op(HALT)] * (WORDS + 1), "task 0x0")
assert result.returncode == 2 and result.stdout == b"" and b"too large" in result.stderr, result
