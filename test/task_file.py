#!/usr/bin/env python3
"""Runs the built program, $PROGRAM, on task files that are as large as it reads, and larger."""
from images import HALT, op, run, run_on_file

MAX_SIZE = 256 << 20

expected = run([op(HALT)], "task 0x0").stdout


def answer_for(path):
    result = run_on_file([op(HALT)], path)
    return result.returncode, result.stdout, result.stderr


def run_padded(start, size):
    """Runs on a file that has zeros after `start`."""
    with open("tasks", "wb") as file:
        file.write(start)
        file.truncate(size)
    return answer_for("tasks")


assert run_padded(b"task 0x0 #", MAX_SIZE) == (0, expected, b"")
assert run_padded(b"task 0x0 #", MAX_SIZE + 1) == (2, b"", b'stackdepth: "tasks": it\'s too large\n')
assert answer_for("/dev/zero") == (2, b"", b'stackdepth: "/dev/zero": it\'s too large\n')

code, output, reason = run_padded(b"", MAX_SIZE)
assert (code, output, reason) == (2, b"", b"stackdepth: tasks:1: %s... isn't a kind of line\n" % (rb"\x00" * 80)), reason[:500]

with open("tasks", "wb") as file:
    file.write(b"\n" * (MAX_SIZE - 1) + b"\xe9")
assert answer_for("tasks") == (2, b"", b"stackdepth: tasks:%d: it isn't UTF-8 text\n" % MAX_SIZE)

with open("tasks", "wb") as file:
    file.write(b"task 0x0".rjust(MAX_SIZE, b"\n"))
assert answer_for("tasks") == (0, expected, b"")
