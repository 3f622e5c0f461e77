#!/usr/bin/env python3
"""Checks that the built program, $PROGRAM, fails if its input changes while it's being read."""
import os
import pathlib
import subprocess

CHANGED = b"changed while it was being read"
INPUT = pathlib.Path("in")


def returns_of(letter):
    """10,000 returns that are each 60 of this letter, in numbered blocks."""
    blocks = (f"{n % 10000:04}{'3122'[n % 4]}0020{letter * 15}" for n in range(1, 40001))
    return "".join(blocks).encode()


OLD, NEW = returns_of("A"), returns_of("B")
COMMAND = 'exec "$PROGRAM" --from block=24,length=decimal,numbered=yes --to block=65,length=decimal'


def copy_over():
    with INPUT.open("r+b") as file:  # It's never shorter meanwhile, which a read might notice.
        file.write(NEW)


def append():
    with INPUT.open("ab") as file:
        file.write(NEW)


def shrink():
    os.truncate(INPUT, len(OLD) // 2)


def touch():
    os.utime(INPUT, ns=(0, 1_000_000_000))


def append_keeping_time():
    append()
    os.utime(INPUT, (0, 0))


def copy_over_and_remove():
    copy_over()
    INPUT.unlink()


def rename_over():
    pathlib.Path("new").write_bytes(NEW + NEW)
    os.rename("new", INPUT)


def move_away():
    os.rename(INPUT, "moved")


def remove():
    INPUT.unlink()


def protect():
    INPUT.chmod(0o400)


def run_during(change, source):
    """Makes the change while the run waits for room in the pipe of its output."""
    INPUT.unlink(missing_ok=True)
    INPUT.write_bytes(OLD)
    os.utime(INPUT, (0, 0))  # So a write changes the time, however coarse the disk's clock is.
    line = source.format(f"{COMMAND} --header 3")
    pipes = {"stdout": subprocess.PIPE, "stderr": subprocess.PIPE}
    with subprocess.Popen(line, shell=True, bufsize=0, **pipes) as program:
        first = program.stdout.read(1)
        change()
        rest, report = program.communicate(timeout=60)
    return program.returncode, first + rest, report


# Each way to give the file, and how many returns are left to read.
os.symlink("in", "link")
SOURCES = [
    ("{} in -", 10000),
    ("{} link -", 10000),
    ("{} - - < in", 10000),
    ("{} - - <> in", 10000),
    ("{} /dev/stdin - < in", 10000),
    ("{} /dev/fd/3 - 3< in", 10000),
    ("(dd bs=96 count=1 > /dev/null 2>&1; {} - -) < in", 9999),
]

wrong = []
for source, count in SOURCES:
    for change in [copy_over, append, shrink, touch, append_keeping_time, copy_over_and_remove]:
        code, _, report = run_during(change, source)
        if code != 3 or CHANGED not in report:
            wrong.append((source, change.__name__, code))

    # These leave the bytes of the open file alone. Beginning at block 5 is a fault of its own.
    for change in [rename_over, move_away, remove, protect]:
        code, output, _ = run_during(change, source)
        if code != int(count < 10000) or output != (b"00065" + b"A" * 60) * count:
            wrong.append((source, change.__name__, code))
assert not wrong, f"{len(wrong)} runs went wrong: {wrong}"

# A named pipe's time changes with each write, and that's no fault.
os.mkfifo("pipe")
for source in ["pipe out", "- out < pipe"]:
    with subprocess.Popen(f"{COMMAND} --header 3 {source} 2> /dev/null", shell=True) as program:
        with open("pipe", "wb") as pipe:
            pipe.write(OLD)
            os.utime("pipe", (0, 0))
        assert program.wait(timeout=60) == 0 and os.path.getsize("out") == 650000, source
