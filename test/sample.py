"""A small input, and a way to run the built program on it, for the scripts that are about files."""
import os
import pathlib
import subprocess

# The second return is broken, so the input is its only copy, and its serial is missing.
SENT = b"00013A1:wages^^^10016B2:dividend"
REPACKED = b"00013A1:wages^^^^^^^^^^^"
LISTED = b"2\n"

COMMAND = 'exec "$PROGRAM" --from block=16,length=decimal --to block=24,length=decimal --header 3'
LIST = "--serial-field 1:1 --expect 1-2 --missing"


def run(arguments, stdin=None, stdout=subprocess.PIPE):
    """The arguments are read by a shell, so they may have redirections."""
    streams = {"stdin": stdin, "stdout": stdout, "stderr": subprocess.PIPE}
    return subprocess.run(f"{COMMAND} {arguments}", shell=True, timeout=60, **streams)


def start(arguments):
    """Starts a run whose input and report are pipes."""
    pipes = {"stdin": subprocess.PIPE, "stderr": subprocess.PIPE}
    return subprocess.Popen(f"{COMMAND} {arguments}", shell=True, bufsize=0, **pipes)


def read(name):
    return pathlib.Path(name).read_bytes()


def write(name, contents):
    pathlib.Path(name).write_bytes(contents)


def case(check):
    """Runs the function at once, in a folder of its own that has only the sample, as "in"."""
    top = os.getcwd()
    os.mkdir(check.__name__)
    os.chdir(check.__name__)
    write("in", SENT)
    check()
    os.chdir(top)
