#!/usr/bin/env python3
"""Runs the built program, $PROGRAM, with many tasks that share something large.

Each task has a short answer. Going through the large thing again for each would take far longer than
`run` allows.
"""
from images import BRANCH, CALL, RET, WORK, op, run

TASK_COUNT, WIDTH = 100_000, 1_000_000

# Each image starts with the tasks, two words each, and then has the hub that they can call.
HUB = 8 * TASK_COUNT
TASKS = range(0, HUB, 8)
CALLERS = [op(CALL, HUB), op(RET)] * TASK_COUNT


def expect_answers(shape, words, hints, exit_code, answer):
    """`answer` gives the rest of a task's first line, from its address."""
    result = run(words, hints + "".join(f"task {entry:#x}\n" for entry in TASKS))
    assert result.returncode == exit_code, (shape, result.returncode, result.stderr)
    titles = [line for line in result.stdout.decode().splitlines() if line.startswith("task")]
    assert titles == [f"task {entry:#08x}: {answer(entry)}" for entry in TASKS], shape


words = CALLERS + [op(WORK)] * (3 * WIDTH) + [op(RET)]
expect_answers("a long function", words, "", 0, lambda _: "8 bytes")

# The hub has many callees, and each calls it back.
callees = HUB + 4 * (WIDTH + 2)
words = CALLERS + [op(BRANCH, callees - 4)] + [op(CALL, callees + 8 * i) for i in range(WIDTH)]
words += [op(RET)] + [op(CALL, HUB), op(RET)] * WIDTH
expect_answers("a wide recursion", words, f"limit {HUB:#x} 2\n", 0, lambda _: "20 bytes")

# The hub's chain has a quarter of a million frames, and just a few lines.
words = CALLERS + [op(BRANCH, HUB + 12), op(CALL, HUB), op(CALL, HUB + 16), op(RET), op(CALL, HUB), op(RET)]
limits = f"limit {HUB:#x} 249999\nlimit {HUB + 16:#x} 1\n"
expect_answers("a long search", words, limits, 0, lambda _: "1000004 bytes")

words = CALLERS + [op(RET)] * WIDTH
handlers = "".join(f"interrupt {HUB + 4 * i:#x} 1\n" for i in range(WIDTH))
expect_answers("many handlers", words, handlers, 0, lambda _: "32 bytes")

# The hub has many callees, of which the last is damaged.
wide_hub = [op(CALL, HUB + 4 * (WIDTH + 1 + i)) for i in range(WIDTH)] + [op(RET)] * WIDTH + [0]
cause = f"{HUB:#08x} > {HUB + 8 * WIDTH:#08x}"
expect_answers("an unknown callee", CALLERS + wide_hub, "", 1,
               lambda task: f"unknown, because of {task:#08x} > {cause}")
expect_answers("an unknown handler", [op(RET)] * (2 * TASK_COUNT) + wide_hub, f"interrupt {HUB:#x} 1\n", 1,
               lambda _: f"unknown, because of {cause}")
