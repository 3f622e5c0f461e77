#!/usr/bin/env python3
"""Checks that the built program, $PROGRAM, refuses one file as both INPUT and OUTPUT."""
import itertools
import os
import pty
import socket

from sample import REPACKED, SENT, case, run
from ways import INPUTS, OUTPUTS, contents, make, spell


@case
def one_file_is_refused_and_two_are_not():
    wrong = []
    for source, target, name in itertools.product(INPUTS, OUTPUTS, ["in", "out"]):
        make("in", SENT)
        make("out", b"")
        arguments = spell("{} {}", (source, "in"), (target, name))
        outcome = run(arguments)
        if name == "in":
            is_right = outcome.returncode == 2 and b"same file" in outcome.stderr
        else:
            is_right = outcome.returncode == 1 and REPACKED in contents("out")
        if not is_right or contents("in") != [SENT, SENT]:
            wrong.append(arguments)
    assert not wrong, f"{len(wrong)} ways went wrong: {wrong}"


@case
def an_input_that_is_partly_read_is_still_refused():
    # A script may have read some of the input already, such as a label.
    make("in", SENT)
    with open("in", "rb", buffering=0) as file:
        file.read(16)
        assert run("- in", stdin=file).returncode == 2 and contents("in") == [SENT, SENT]


@case
def a_socket_or_a_terminal_may_be_both_streams():
    ours, theirs = socket.socketpair()
    ours.sendall(SENT)
    ours.shutdown(socket.SHUT_WR)
    assert run("- -", stdin=theirs, stdout=theirs).returncode == 1 and ours.recv(100) == REPACKED

    keyboard, terminal = pty.openpty()
    os.write(keyboard, b"\x04")
    assert run("- -", stdin=terminal, stdout=terminal).returncode == 0
    assert run("- - < /dev/null > /dev/null").returncode == 0
