#!/usr/bin/env python3
"""Checks what the built program, $PROGRAM, does with an input that isn't there."""
import itertools
import os

from sample import LIST, case, read, run, write


@case
def a_list_changes_nothing_even_if_its_name_is_alike():
    os.mkdir("folder")
    write("out", b"old")
    write("list", b"old")
    os.symlink("no/gone", "lost")
    os.symlink("lost", "lost.soft")
    os.symlink("gone", "unmade")
    os.symlink("folder/gone", "deep")
    os.symlink("in/x", "odd")
    absent = ["absent", "no/gone", "in/x", "lost", "lost.soft", "deep", "odd"]
    wrong = []
    for source, target in itertools.product(absent, ["fresh", "gone", "unmade", "list", "-"]):
        outcome, plain = run(f"{LIST} {target} {source} out"), run(f"{source} out")
        if (outcome.returncode, outcome.stderr) != (3, plain.stderr):
            wrong.append((source, target))
    assert not wrong, f"{len(wrong)} ways went wrong: {wrong}"


@case
def a_list_is_refused_where_the_input_should_be():
    os.symlink(".", "here")
    os.symlink("gone", "unmade")
    for source, target in itertools.product(["gone", "here/gone", "unmade"], repeat=2):
        outcome = run(f"{LIST} {target} {source} out")
        assert b"same file as INPUT" in outcome.stderr, (source, target)


@case
def a_descriptor_that_is_not_open_is_not_taken_for_a_temporary_file():
    write("out", b"old")
    for options, number in itertools.product(["", f"{LIST} list"], range(3, 7)):
        # The reason that follows depends on which descriptors the build's runtime holds.
        complaint = f'reblock: "/dev/fd/{number}": '.encode()
        outcome = run(f"{options} /dev/fd/{number} out")
        assert outcome.returncode == 3 and outcome.stderr.startswith(complaint), (options, number)
        assert read("out") == b"old", (options, number)
