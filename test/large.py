#!/usr/bin/env python3
"""Streams 400 MB through the built program, $PROGRAM, into other conventions and back again."""
import hashlib
import os
import random
import subprocess

from pieces import BLOCK, FIRST, LAST, MIDDLE, WHOLE, piece

ROOM = BLOCK - 4
noise = random.Random(1).randbytes(2 * BLOCK)


def long_record(blocks, is_finished):
    for n in range(blocks):
        mark = FIRST if n == 0 else LAST if is_finished and n == blocks - 1 else MIDDLE
        yield piece(mark, noise[n : n + ROOM])


def short_records(blocks):
    # 257 pieces of 255 bytes fill a block exactly.
    for n in range(blocks):
        yield b"".join(piece(WHOLE, noise[n + i : n + i + 251]) for i in range(257))


def command(source, target, input="-"):
    return [os.environ["PROGRAM"], "--from", source, "--to", target, "--header", "40", input, "-"]


# A record of 260 MB, a chain of 65 MB that breaks, and a quarter of a million short records.
expected = hashlib.sha256()
with open("in", "wb") as file:
    for blocks, is_intact in [
        (long_record(4000, True), True),
        (long_record(1000, False), False),
        (short_records(1000), True),
    ]:
        for block in blocks:
            file.write(block)
            if is_intact:
                expected.update(block)

# The small decimal blocks take their numbers around many times.
conventions = [
    f"block={BLOCK}",
    "block=120,length=decimal,align=6,sized=yes,numbered=yes",
    "block=4096,length=le16,counts=data,align=8,split=long,numbered=yes",
    "block=2048,length=decimal,split=long,fill=20",
    f"block={BLOCK},counts=data,align=3,sized=yes,fill=40",
    f"block={BLOCK}",
]
os.mkdir("spool")
stages = []
for source, target in zip(conventions, conventions[1:]):
    stages.append(
        subprocess.Popen(
            command(source, target, "-" if stages else "in"),
            stdin=stages[-1].stdout if stages else subprocess.DEVNULL,
            stdout=subprocess.PIPE,
            stderr=subprocess.PIPE,
            env={**os.environ, "TMPDIR": os.path.abspath("spool")},
        )
    )

actual = hashlib.sha256()
while chunk := stages[-1].stdout.read(1 << 20):
    actual.update(chunk)
reports = [stage.stderr.read().decode() for stage in stages]
assert [stage.wait() for stage in stages] == [1, 0, 0, 0, 0], reports
assert actual.digest() == expected.digest()
assert "dropped 1,000 pieces with 65,531,000 bytes" in reports[0], reports[0]
assert all("records: 257,001 written" in report for report in reports), reports
assert os.listdir("spool") == []

# With nowhere to hold the long record, the run fails, and doesn't pass for a fault in the input.
failed = subprocess.run(
    command(conventions[0], conventions[1], "in"),
    capture_output=True,
    env={**os.environ, "TMPDIR": os.path.abspath("missing")},
)
assert failed.returncode == 3 and failed.stdout == b"", failed
