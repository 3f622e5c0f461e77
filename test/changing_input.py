#!/usr/bin/env python3
"""Checks that the built program, $PROGRAM, fails if its input changes while it's being read."""
import os
import pathlib
import subprocess

CHANGED = b"changed while it was being read"
INPUT = pathlib.Path("in")


def returns_of(letter):
    """10,000 returns that are each 60 of this letter, in numbered blocks."""
    blocks = (f"{n % 10000:04}{'3122'[n % 4]}0020{letter * 15}" for n in range(1, 40001))
    return "".join(blocks).encode()


OLD, NEW = returns_of("A"), returns_of("B")
COMMAND = 'exec "$PROGRAM" --from block=24,length=decimal,numbered=yes --to block=65,length=decimal'


def copy_over():
    with INPUT.open("r+b") as file:  # It's never shorter meanwhile, which a read might notice.
        file.write(NEW)


def append():
    with INPUT.open("ab") as file:
        file.write(NEW)


def shrink():
    os.truncate(INPUT, len(OLD) // 2)


def run_during(change):
    """Makes the change while the run waits for room in the pipe of its output."""
    INPUT.write_bytes(OLD)
    os.utime(INPUT, (0, 0))  # So a write changes the time, however coarse the disk's clock is.
    line = f"{COMMAND} --header 3 in -"
    pipes = {"stdout": subprocess.PIPE, "stderr": subprocess.PIPE}
    with subprocess.Popen(line, shell=True, bufsize=0, **pipes) as program:
        first = program.stdout.read(1)
        change()
        rest, report = program.communicate(timeout=60)
    return program.returncode, first + rest, report


wrong = []
for change in [copy_over, append, shrink]:
    code, _, report = run_during(change)
    if code != 3 or CHANGED not in report:
        wrong.append((change.__name__, code))
assert not wrong, f"{len(wrong)} runs went wrong: {wrong}"
