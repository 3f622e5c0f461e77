#!/usr/bin/env python3
"""Checks that the built program, $PROGRAM, never writes over the file that its report goes to."""
import itertools
import pty
import socket
import subprocess

from sample import LIST, LISTED, case, read, run, write
from ways import NAMES, contents, make, spell

EARLIER = b"earlier\n"
STREAMS = [
    ("-", ">> {}"),
    ("-", "1<> {}"),  # This has an offset of its own, at the start of the file.
    ("/dev/stdout", "1<> {}.hard"),
    ("/dev/stderr", ""),
    ("/dev/./stderr", ""),  # Only its link shows that this is a stream.
    ("/dev/fd/4", "4>> {}"),
]


def whole_report():
    return run(f"{LIST} list in out").stderr


def is_refused(outcome, log):
    message = log.removeprefix(EARLIER)
    has_words = b"same file" in message and b"standard error" in message
    return outcome.returncode == 2 and message != log and has_words and message.count(b"\n") == 1


@case
def it_keeps_what_it_had_and_gets_a_refusal_or_the_report_and_the_list():
    report = whole_report()
    wrong = []
    for way, log, role in itertools.product(
        NAMES + STREAMS, ["log", "log.soft", "log.hard"], ["in {}", LIST + " {} in out"]
    ):
        make("log", EARLIER)
        write("out", b"old")  # With a hard link, a development build would add to the report.
        arguments = spell(role, (way, "log")) + f" 2>> {log}"
        outcome = run(arguments)
        after, linked = contents("log")
        if role.startswith(LIST) and way in STREAMS:
            is_right = outcome.returncode == 1 and after == EARLIER + report + LISTED
        else:
            is_right = is_refused(outcome, after) and read("out") == b"old"
        if not is_right or after != linked:
            wrong.append(arguments)
    assert not wrong, f"{len(wrong)} ways went wrong: {wrong}"


@case
def the_list_follows_the_report_in_a_file_that_both_streams_begin():
    report = whole_report()
    for target, redirection in itertools.product(["-", "/dev/stdout"], ["2>&1", "2> log"]):
        assert run(f"{LIST} {target} in out > log {redirection}").returncode == 1
        assert read("log") == report + LISTED, (target, redirection)


@case
def a_file_of_its_own_is_fine():
    report = whole_report()
    assert run(f"{LIST} list in - > out 2> log").returncode == 1 and read("log") == report


@case
def anything_but_an_ordinary_file_may_be_shared():
    _ours, theirs = socket.socketpair()
    _keyboard, terminal = pty.openpty()
    for stream in [subprocess.PIPE, subprocess.DEVNULL, theirs, terminal]:
        for arguments in ["in -", "in /dev/stdout", f"{LIST} - in out"]:
            assert run(f"{arguments} 2>&1", stdout=stream).returncode == 1, (stream, arguments)
