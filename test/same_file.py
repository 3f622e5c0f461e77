#!/usr/bin/env python3
"""Checks that the built program, $PROGRAM, never changes its input, however the files are given."""
import itertools
import os
import pathlib
import pty
import socket
import subprocess

# The second return is broken, so the input is its only copy.
SENT = b"00013A1:wages^^^10016B2:dividend"
REPACKED = b"00013A1:wages^^^^^^^^^^^"
OPTIONS = "--from block=16,length=decimal --to block=24,length=decimal --header 3"
COMMAND = f'"$PROGRAM" {OPTIONS}'

# Each way to give a file, as an operand and the shell's redirection.
NAMES = [("{}", ""), ("./{}", ""), ("{}.soft", ""), ("{}.hard", "")]
INPUTS = NAMES + [
    ("-", "< {}"),
    ("-", "< {}.soft"),
    ("-", "<> {}"),
    ("/dev/stdin", "< {}"),
    ("/dev/fd/3", "3< {}"),
]
OUTPUTS = NAMES + [
    ("-", ">> {}"),
    ("-", ">> {}.hard"),
    ("-", "1<> {}"),
    ("/dev/stdout", ">> {}"),
    ("/dev/fd/4", "4>> {}"),
]


def make(name, contents):
    for path in [name, f"{name}.soft", f"{name}.hard"]:
        pathlib.Path(path).unlink(missing_ok=True)
    pathlib.Path(name).write_bytes(contents)
    os.symlink(name, f"{name}.soft")
    os.link(name, f"{name}.hard")


def contents(name):
    return [pathlib.Path(path).read_bytes() for path in [name, f"{name}.hard"]]


def run(arguments, **streams):
    line = f"{COMMAND} {arguments}"
    return subprocess.run(line, shell=True, stderr=subprocess.PIPE, timeout=60, **streams)


wrong = []
for source, target, name in itertools.product(INPUTS, OUTPUTS, ["in", "out"]):
    make("in", SENT)
    make("out", b"")
    given = [[part.format("in") for part in source], [part.format(name) for part in target]]
    arguments = " ".join(part for parts in zip(*given) for part in parts if part)
    outcome = run(arguments)
    if name == "in":
        is_right = outcome.returncode == 2 and b"same file" in outcome.stderr
    else:
        is_right = outcome.returncode == 1 and REPACKED in contents("out")
    if not is_right or contents("in") != [SENT, SENT]:
        wrong.append(arguments)
assert not wrong, f"{len(wrong)} ways went wrong: {wrong}"

# A script may have read some of the input already, such as a label.
make("in", SENT)
with open("in", "rb", buffering=0) as file:
    file.read(16)
    assert run("- in", stdin=file).returncode == 2 and contents("in") == [SENT, SENT]

# A socket or a terminal may be both standard streams, since what's written there replaces nothing.
ours, theirs = socket.socketpair()
ours.sendall(SENT)
ours.shutdown(socket.SHUT_WR)
assert run("- -", stdin=theirs, stdout=theirs).returncode == 1 and ours.recv(100) == REPACKED

keyboard, terminal = pty.openpty()
os.write(keyboard, b"\x04")
assert run("- -", stdin=terminal, stdout=terminal).returncode == 0
assert run("- - < /dev/null > /dev/null").returncode == 0

# The list of missing serials may be neither of them, even if the output isn't there yet.
LIST = "--serial-field 1:1 --expect 1-2 --missing"


def both_ways(first, second, order):
    """The operands in this order, and then the redirections."""
    return " ".join([order.format(first[0], second[0]), first[1], second[1]])


def named(way, name):
    return [part.format(name) for part in way]


for source, target in itertools.product(INPUTS, OUTPUTS):
    make("in", SENT)
    arguments = both_ways(named(source, "in"), named(target, "in"), "{1} {0} out")
    outcome = run(f"{LIST} {arguments}")
    assert outcome.returncode == 2 and b"same file as INPUT" in outcome.stderr, arguments
    assert contents("in") == [SENT, SENT], arguments

for output, target in itertools.product(OUTPUTS, OUTPUTS):
    make("out", b"old")
    arguments = both_ways(named(output, "out"), named(target, "out"), "{1} in {0}")
    outcome = run(f"{LIST} {arguments}")
    assert outcome.returncode == 2 and b"same file as OUTPUT" in outcome.stderr, arguments
    assert contents("out") == [b"old", b"old"], arguments

os.mkdir("folder")
os.symlink(".", "here")
os.symlink("new", "new.soft")
os.symlink("../new.soft", "folder/new.soft")
NEW = ["new", os.path.abspath("new"), "folder/../new", "here/new", "new.soft", "folder/new.soft"]
for output, target in itertools.product(NEW, NEW):
    assert run(f"{LIST} {target} in {output}").returncode == 2, (output, target)
    assert not os.path.exists("new"), (output, target)

for output, target in itertools.product(["-", "/dev/stdout"], repeat=2):
    for stream in [subprocess.PIPE, theirs, terminal]:
        assert run(f"{LIST} {target} in {output}", stdout=stream).returncode == 2, (output, target)

# Other files are fine, though one has the same name, and a terminal may give the input too.
assert run(f"{LIST} folder/new in new.soft").returncode == 1
assert [pathlib.Path(path).read_bytes() for path in ["new", "folder/new"]] == [REPACKED, b"2\n"]
os.write(keyboard, b"\x04")
assert run(f"{LIST} - - out", stdin=terminal, stdout=terminal).returncode == 1

# A name that only comes to be the output's during the run doesn't replace it.
line = f"{COMMAND} {LIST} late - out"
with subprocess.Popen(line, shell=True, stdin=subprocess.PIPE, stderr=subprocess.PIPE) as program:
    program.stdin.write(SENT + b"00008C3:^^^^^^^^" * 3)
    program.stdin.flush()
    program.stderr.readline()  # The first fault shows that the run has begun.
    os.symlink("out", "late")
    program.communicate(timeout=60)
assert program.returncode == 2 and pathlib.Path("out").read_bytes() == REPACKED

# A pipe that's closed can't take the list.
reader, writer = os.pipe()
os.close(reader)
assert run(f"{LIST} - in out", stdout=writer).returncode == 3

# The report's file keeps what it had. It then gets a refusal, or the whole report and any list.
EARLIER = b"earlier\n"
REPORT = run(f"{LIST} list in out").stderr
STREAMS = [
    ("-", ">> {}"),
    ("-", "1<> {}"),  # This has an offset of its own, at the start of the file.
    ("/dev/stdout", "1<> {}.hard"),
    ("/dev/stderr", ""),
    ("/dev/./stderr", ""),  # Only its link shows that this is a stream.
    ("/dev/fd/4", "4>> {}"),
]


def is_refused(outcome, log):
    message = log.removeprefix(EARLIER)
    has_words = b"same file" in message and b"standard error" in message
    return outcome.returncode == 2 and message != log and has_words and message.count(b"\n") == 1


for way, log, role in itertools.product(
    NAMES + STREAMS, ["log", "log.soft", "log.hard"], ["in {}", LIST + " {} in out"]
):
    make("log", EARLIER)
    os.unlink("out")  # A development build adds a line to the report if it saves over a hard link.
    pathlib.Path("out").write_bytes(b"old")
    operand, redirection = named(way, "log")
    arguments = f"{role.format(operand)} {redirection} 2>> {log}"
    outcome = run(arguments)
    after, linked = contents("log")
    if role.startswith(LIST) and way in STREAMS:
        is_right = outcome.returncode == 1 and after == EARLIER + REPORT + b"2\n"
    else:
        is_right = is_refused(outcome, after) and pathlib.Path("out").read_bytes() == b"old"
    if not is_right or after != linked:
        wrong.append(arguments)
assert not wrong, f"{len(wrong)} ways went wrong: {wrong}"

for target, redirections in itertools.product(["-", "/dev/stdout"], ["2>&1", "2> log"]):
    assert run(f"{LIST} {target} in out > log {redirections}").returncode == 1
    assert pathlib.Path("log").read_bytes() == REPORT + b"2\n", (target, redirections)

# A file of the report's own is fine, and so is sharing anything that isn't an ordinary file.
assert run(f"{LIST} list in - > out 2> log").returncode == 1
assert pathlib.Path("log").read_bytes() == REPORT
for stream in [subprocess.PIPE, subprocess.DEVNULL, theirs, terminal]:
    for arguments in ["in -", "in /dev/stdout", f"{LIST} - in out"]:
        assert run(f"{arguments} 2>&1", stdout=stream).returncode == 1, (stream, arguments)

# A list changes nothing that's said of an input that isn't there, even if its name is alike.
os.symlink("no/gone", "lost")
os.symlink("lost", "lost.soft")
os.symlink("gone", "unmade")
os.symlink("folder/gone", "deep")
os.symlink("in/x", "odd")
ABSENT = ["absent", "no/gone", "in/x", "lost", "lost.soft", "deep", "odd"]
for source, target in itertools.product(ABSENT, ["fresh", "gone", "unmade", "list", "-"]):
    outcome, plain = run(f"{LIST} {target} {source} out"), run(f"{source} out")
    if (outcome.returncode, outcome.stderr) != (3, plain.stderr):
        wrong.append((source, target))

# Nor does a list that can't be saved stop a new output from being written.
for target in ["no/gone", "lost"]:
    pathlib.Path("fresh").unlink(missing_ok=True)
    if run(f"{LIST} {target} in fresh").returncode != 3 or not os.path.exists("fresh"):
        wrong.append(("in", target))
assert not wrong, f"{len(wrong)} ways went wrong: {wrong}"

# It's still refused if it would be where the input isn't.
for source, target in itertools.product(["gone", "here/gone", "unmade"], repeat=2):
    assert b"same file as INPUT" in run(f"{LIST} {target} {source} out").stderr, (source, target)
