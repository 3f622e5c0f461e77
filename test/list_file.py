#!/usr/bin/env python3
"""Checks where the built program, $PROGRAM, will put the list of missing serials."""
import itertools
import os
import pty
import socket
import subprocess

from sample import LIST, LISTED, REPACKED, SENT, case, read, run, start, write
from ways import INPUTS, OUTPUTS, contents, make, spell


@case
def it_may_not_be_the_input():
    for source, target in itertools.product(INPUTS, OUTPUTS):
        make("in", SENT)
        arguments = spell(LIST + " {1} {0} out", (source, "in"), (target, "in"))
        outcome = run(arguments)
        assert outcome.returncode == 2 and b"same file as INPUT" in outcome.stderr, arguments
        assert contents("in") == [SENT, SENT], arguments


@case
def it_may_not_be_the_output():
    for output, target in itertools.product(OUTPUTS, OUTPUTS):
        make("out", b"old")
        arguments = spell(LIST + " {1} in {0}", (output, "out"), (target, "out"))
        outcome = run(arguments)
        assert outcome.returncode == 2 and b"same file as OUTPUT" in outcome.stderr, arguments
        assert contents("out") == [b"old", b"old"], arguments


@case
def it_may_not_be_an_output_that_is_not_there_yet():
    os.mkdir("folder")
    os.symlink(".", "here")
    os.symlink("new", "new.soft")
    os.symlink("../new.soft", "folder/new.soft")
    names = ["new", os.path.abspath("new"), "folder/../new", "here/new"]
    for output, target in itertools.product(names + ["new.soft", "folder/new.soft"], repeat=2):
        assert run(f"{LIST} {target} in {output}").returncode == 2, (output, target)
        assert not os.path.exists("new"), (output, target)

    # Another file is fine, though it has the same name.
    assert run(f"{LIST} folder/new in new.soft").returncode == 1
    assert read("new") == REPACKED and read("folder/new") == LISTED


@case
def it_may_share_a_stream_with_the_input_but_not_with_the_output():
    _ours, theirs = socket.socketpair()
    keyboard, terminal = pty.openpty()
    for output, target in itertools.product(["-", "/dev/stdout"], repeat=2):
        for stream in [subprocess.PIPE, theirs, terminal]:
            outcome = run(f"{LIST} {target} in {output}", stdout=stream)
            assert outcome.returncode == 2, (output, target)

    os.write(keyboard, b"\x04")
    assert run(f"{LIST} - - out", stdin=terminal, stdout=terminal).returncode == 1


@case
def a_name_that_becomes_the_output_during_the_run_does_not_replace_it():
    write("out", b"old")
    with start(f"{LIST} late - out") as program:
        program.stdin.write(SENT + b"00008C3:^^^^^^^^" * 3)
        program.stderr.readline()  # The first fault shows that the run has begun.
        os.symlink("out", "late")
        program.communicate(timeout=60)
    assert program.returncode == 2 and read("out") == REPACKED


@case
def a_closed_pipe_cannot_take_it():
    reader, writer = os.pipe()
    os.close(reader)
    assert run(f"{LIST} - in out", stdout=writer).returncode == 3


@case
def one_that_cannot_be_saved_does_not_stop_a_new_output():
    os.symlink("no/gone", "lost")
    for target in ["no/gone", "lost"]:
        assert run(f"{LIST} {target} in new").returncode == 3 and os.path.exists("new"), target
        os.unlink("new")
