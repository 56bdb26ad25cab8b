"""Writes images and task files, and runs the built program, $PROGRAM, on them."""
import os
import struct
import subprocess
import time

WORDS = 1 << 22
HALT, RET, WORK, RESERVE, RELEASE = 0x01, 0x02, 0x10, 0x22, 0x23
JUMP, BRANCH, CALL, TAIL, INDIRECT_CALL, INDIRECT_TAIL = 0x30, 0x31, 0x32, 0x33, 0x42, 0x43


def op(opcode, operand=0):
    return opcode << 24 | operand


def run(words, tasks, *options):
    with open("image", "wb") as image:
        image.write(struct.pack(f">{len(words)}I", *words))
    with open("tasks", "w") as file:
        file.write(tasks)
    return subprocess.run([os.environ["PROGRAM"], *options, "image", "tasks"], capture_output=True, timeout=120)


def expect_bound(shape, words, tasks, bound, warnings=0):
    start = time.monotonic()
    result = run(words, tasks)
    print(f"{shape}: {time.monotonic() - start:.1f} s, with writing the image")
    assert result.returncode == 0, (shape, result.returncode, result.stderr)
    title, *frames = result.stdout.splitlines()
    assert title == b"task 0x000000: %d bytes" % bound, (shape, title)
    assert sum(int(frame.split(None, 1)[0]) for frame in frames) == bound, shape
    assert result.stdout.count(b"several limits") == warnings, shape
