"""Writes images and task files, and runs the built program, $PROGRAM, on them."""
import os
import struct
import subprocess
import time

WORDS = 1 << 22
HALT, RET, WORK, RESERVE, RELEASE = 0x01, 0x02, 0x10, 0x22, 0x23
JUMP, BRANCH, CALL, TAIL, INDIRECT_CALL, INDIRECT_TAIL = 0x30, 0x31, 0x32, 0x33, 0x42, 0x43


def op(opcode, operand=0):
    return opcode << 24 | operand


def nested_calls(count, start=0):
    """Functions of two words from the address `start`, of which each calls the next."""
    return [word for i in range(count) for word in (op(CALL, start + 8 * (i + 1)), op(RET))]


def largest_searches(count, is_nested):
    """Recursions of two functions, each with a size of 1,000,000, so only twenty can be searched.

    If `is_nested`, each calls the next. Returns the words, each recursion's entry, and the limits.
    """
    words, entries, limits = [], range(0, 24 * count, 24), ""
    for entry in entries:
        words += [op(BRANCH, entry + 8), op(CALL, entry + 12), op(RET)]
        words += [op(CALL, entry), op(CALL, entry + 24) if is_nested else op(WORK), op(RET)]
        limits += f"limit {entry:#x} 499\nlimit {entry + 12:#x} 999\n"
    return words + [op(RET)], entries, limits


def run_on_file(words, task_file, *options):
    with open("image", "wb") as image:
        image.write(struct.pack(f">{len(words)}I", *words))
    return subprocess.run([os.environ["PROGRAM"], *options, "image", task_file], capture_output=True, timeout=120)


def run(words, tasks, *options):
    with open("tasks", "w") as file:
        file.write(tasks)
    return run_on_file(words, "tasks", *options)


def expect_bound(shape, words, tasks, bound, warnings=0):
    start = time.monotonic()
    result = run(words, tasks)
    print(f"{shape}: {time.monotonic() - start:.1f} s, with writing the image")
    assert result.returncode == 0, (shape, result.returncode, result.stderr)
    title, *frames = result.stdout.splitlines()
    assert title == b"task 0x000000: %d bytes" % bound, (shape, title)
    assert sum(int(frame.split(None, 1)[0]) for frame in frames) == bound, shape
    assert result.stdout.count(b"several limits") == warnings, shape
