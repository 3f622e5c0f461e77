#!/usr/bin/env python3
"""Checks that the built program, $PROGRAM, never changes its input, however the files are given."""
import itertools
import os
import pathlib
import pty
import socket
import subprocess

# The second return is broken, so the input is its only copy.
SENT = b"00013A1:wages^^^10016B2:dividend"
REPACKED = b"00013A1:wages^^^^^^^^^^^"
OPTIONS = "--from block=16,length=decimal --to block=24,length=decimal --header 3"
COMMAND = f'"$PROGRAM" {OPTIONS}'

# Each way to give a file, as an operand and the shell's redirection.
NAMES = [("{}", ""), ("./{}", ""), ("{}.soft", ""), ("{}.hard", "")]
INPUTS = NAMES + [
    ("-", "< {}"),
    ("-", "< {}.soft"),
    ("-", "<> {}"),
    ("/dev/stdin", "< {}"),
    ("/dev/fd/3", "3< {}"),
]
OUTPUTS = NAMES + [
    ("-", ">> {}"),
    ("-", ">> {}.hard"),
    ("-", "1<> {}"),
    ("/dev/stdout", ">> {}"),
    ("/dev/fd/4", "4>> {}"),
]


def make(name, contents):
    for path in [name, f"{name}.soft", f"{name}.hard"]:
        pathlib.Path(path).unlink(missing_ok=True)
    pathlib.Path(name).write_bytes(contents)
    os.symlink(name, f"{name}.soft")
    os.link(name, f"{name}.hard")


def contents(name):
    return [pathlib.Path(path).read_bytes() for path in [name, f"{name}.hard"]]


def run(arguments, **streams):
    line = f"{COMMAND} {arguments}"
    return subprocess.run(line, shell=True, stderr=subprocess.PIPE, timeout=60, **streams)


wrong = []
for source, target, name in itertools.product(INPUTS, OUTPUTS, ["in", "out"]):
    make("in", SENT)
    make("out", b"")
    given = [[part.format("in") for part in source], [part.format(name) for part in target]]
    arguments = " ".join(part for parts in zip(*given) for part in parts if part)
    outcome = run(arguments)
    if name == "in":
        is_right = outcome.returncode == 2 and b"same file" in outcome.stderr
    else:
        is_right = outcome.returncode == 1 and REPACKED in contents("out")
    if not is_right or contents("in") != [SENT, SENT]:
        wrong.append(arguments)
assert not wrong, f"{len(wrong)} ways went wrong: {wrong}"

# A script may have read some of the input already, such as a label.
make("in", SENT)
with open("in", "rb", buffering=0) as file:
    file.read(16)
    assert run("- in", stdin=file).returncode == 2 and contents("in") == [SENT, SENT]

# A socket or a terminal may be both standard streams, since what's written there replaces nothing.
ours, theirs = socket.socketpair()
ours.sendall(SENT)
ours.shutdown(socket.SHUT_WR)
assert run("- -", stdin=theirs, stdout=theirs).returncode == 1 and ours.recv(100) == REPACKED

keyboard, terminal = pty.openpty()
os.write(keyboard, b"\x04")
assert run("- -", stdin=terminal, stdout=terminal).returncode == 0
assert run("- - < /dev/null > /dev/null").returncode == 0
