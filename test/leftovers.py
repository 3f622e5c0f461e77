#!/usr/bin/env python3
"""Checks that the built program, $PROGRAM, clears away what killed runs left, unless it's using it.

The hidden files come from runs that are really killed, so their names are whatever a save chooses.
"""
import itertools
import os
import pathlib

from sample import LIST, REPACKED, SENT, read, run, start, write


def files():
    paths = pathlib.Path().rglob("*")
    return {path: path.read_bytes() for path in paths if path.is_file() and not path.is_symlink()}


def start_saving(name):
    """Returns a run that's waiting for more input, and the hidden file that it's writing."""
    before = set(files())
    program = start(f"- {name}")
    program.stdin.write(b"?" * 64)
    program.stderr.readline()  # The first fault shows that the save has begun.
    [hidden] = set(files()) - before
    return program, hidden


def left_by_killed_run(name):
    program, hidden = start_saving(name)
    program.kill()
    program.communicate(timeout=60)
    hidden.write_bytes(SENT)
    return hidden


def link(target, name):
    pathlib.Path(name).unlink(missing_ok=True)
    os.symlink(target, name)


def is_refused(arguments):
    before = files()
    outcome = run(arguments)
    return outcome.returncode == 2 and b"rename" in outcome.stderr and files() == before


INPUTS = [
    "{}",
    "folder/../{}",
    "source",
    "- < {}",
    "- < source",
    "- <> {}",
    "/dev/stdin < {}",
    "/dev/fd/3 3< {}",
]

os.mkdir("folder")
write("in", SENT)
NAMES = ["out", "folder/out", ".a.b", "é" * 120, "n" * 250]
wrong = []
for name, source in itertools.product(NAMES, INPUTS):
    link(name, "target")
    for template in ["{} " + name, "{} target", f"{LIST} {name} {{}} other"]:
        hidden = left_by_killed_run(name)
        link(hidden, "source")
        arguments = template.format(source.format(hidden))
        if not is_refused(arguments):
            wrong.append(arguments[:80])
        hidden.unlink(missing_ok=True)

# A save removes no other file that the run is using, either.
for arguments in ["in out 2>> {}", f"{LIST} out in other 2>> {{}}", f"{LIST} out in {{}}"]:
    hidden = left_by_killed_run("out")
    if run(arguments.format(hidden)).returncode != 2 or not hidden.exists():
        wrong.append(arguments)
    hidden.unlink(missing_ok=True)

# One that was saved beside another has another name, which a later save may also come to need.
program, first = start_saving("out")
second = left_by_killed_run("out")
if not is_refused(f"{second} out"):
    wrong.append(f"{second} out")
program.communicate(timeout=60)
second.unlink(missing_ok=True)
assert not wrong, f"{len(wrong)} ways went wrong: {wrong}"

# With another output it's read and kept, however alike the names are.
for name, other in itertools.permutations(NAMES + ["out2", "ou", "n" * 251], 2):
    hidden = left_by_killed_run(name)
    assert run(f"{hidden} {other}").returncode == 1, (name, other)
    assert read(other) == REPACKED and read(hidden) == SENT
    hidden.unlink()

# Any other run clears it away, and so does one that reads it by a second name of its own.
for source in ["in", "copy"]:
    hidden = left_by_killed_run("out")
    os.link(hidden, "copy")
    assert run(f"{source} out").returncode == 1 and not hidden.exists()
    assert read("copy") == SENT
    os.unlink("copy")
