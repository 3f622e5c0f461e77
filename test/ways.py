"""The ways to give one file to the program, each as an operand and the shell's redirection."""
import os
import pathlib

from sample import read, write

NAMES = [("{}", ""), ("./{}", ""), ("{}.soft", ""), ("{}.hard", "")]
INPUTS = NAMES + [
    ("-", "< {}"),
    ("-", "< {}.soft"),
    ("-", "<> {}"),
    ("/dev/stdin", "< {}"),
    ("/dev/fd/3", "3< {}"),
]
OUTPUTS = NAMES + [
    ("-", ">> {}"),
    ("-", ">> {}.hard"),
    ("-", "1<> {}"),
    ("/dev/stdout", ">> {}"),
    ("/dev/fd/4", "4>> {}"),
]


def make(name, contents):
    """Makes the file anew, with the two links that the ways use."""
    for path in [name, f"{name}.soft", f"{name}.hard"]:
        pathlib.Path(path).unlink(missing_ok=True)
    write(name, contents)
    os.symlink(name, f"{name}.soft")
    os.link(name, f"{name}.hard")


def contents(name):
    """What the file holds, and what its hard link does, which differ once it has been replaced."""
    return [read(name), read(f"{name}.hard")]


def spell(template, *files):
    """Puts an operand in the template for each way and name, and their redirections after it."""
    operands = [operand.format(name) for (operand, _), name in files]
    redirections = [redirection.format(name) for (_, redirection), name in files]
    return " ".join([template.format(*operands), *redirections])
