#!/usr/bin/env python3
"""Runs the built program on images with about as much code as it will follow, and far more."""
from images import CALL, HALT, INDIRECT_CALL, JUMP, RET, WORDS, WORK, expect_bound, op, run


def expect_too_much(shape, words, hints=""):
    result = run(words, "task 0x0\n" + hints)
    assert (result.returncode, result.stdout) == (2, b""), (shape, result.returncode, result.stdout[:200])
    assert result.stderr == b"stackdepth: too much code to follow\n", (shape, result.stderr)


def staggered_calls(count, word=op(WORK)):
    """A task that calls each word of one stretch of code."""
    return [op(CALL, 4 * (count + 1 + i)) for i in range(count)] + [op(HALT)] + [word] * count + [op(RET)]


expect_bound("6,000 entries", staggered_calls(6_000), "task 0x0", 8)
expect_too_much("8,000 entries", staggered_calls(8_000))

# A second task brings the amount of code to exactly 20,000,000, and then to one more.
words = staggered_calls(6_000)
second = f"task {4 * len(words):#x}\n"
spare = 20_000_000 - (6_001 + sum(range(2, 6_002)))
result = run(words + [op(WORK)] * (spare - 1) + [op(HALT)], "task 0x0\n" + second)
assert result.returncode == 0 and result.stdout.startswith(b"task 0x000000: 8 bytes\n"), result
expect_too_much("one too many", words + [op(WORK)] * spare + [op(HALT)], second)

# These would take days, if the work were done before it was counted.
expect_too_much("a full image of entries", staggered_calls(WORDS // 2 - 1))
count = 1_000_000
site = 8 * count + 4
words = [op(CALL, 4 * (count + 1 + i)) for i in range(count)] + [op(HALT)] + [op(JUMP, site)] * count
words += [op(INDIRECT_CALL), op(RET), op(RET)]
expect_too_much("a shared target list", words, f"targets {site:#x}" + f" {site + 8:#x}" * count)
