#!/usr/bin/env python3
"""Checks that the memory of the built program, $PROGRAM, doesn't grow with its input.

It watches the resident memory, and sets no limit: the runtime reserves far more than it uses.
"""
import os
import struct
import subprocess
import sys
import time

from pieces import BLOCK, FIRST, LAST, MIDDLE, WHOLE, piece

# A run may hold a few blocks, the spool's 128 KiB and the buffers of its input and output.
ALLOWED_GROWTH_KB = 4096


def full(mark, prefix_size=0):
    return piece(mark, b"x" * (BLOCK - prefix_size - 4))


def peak_kb(pid):
    # wait4's figure won't do, since it includes what Python held before the program replaced it.
    try:
        with open(f"/proc/{pid}/status") as status:
            return next((int(line.split()[1]) for line in status if line.startswith("VmHWM")), 0)
    except OSError:
        return 0


def command(source, target):
    return [os.environ["PROGRAM"], "--from", source, "--to", target, "--header", "8"]


def run(source, target, options, is_piped):
    """Returns the peak memory, the exit code and the summary of a run on the file "in"."""
    feeder = subprocess.Popen(["cat", "in"], stdout=subprocess.PIPE) if is_piped else None
    with open("report", "wb") as report:
        program = subprocess.Popen(
            command(source, target) + options + (["-", "-"] if is_piped else ["in", "out"]),
            stdin=feeder.stdout if feeder else subprocess.DEVNULL,
            stdout=subprocess.DEVNULL,
            stderr=report,
            env={**os.environ, "TMPDIR": os.getcwd()},
        )
    peak = 0
    while program.poll() is None:
        peak = max(peak, peak_kb(program.pid))
        time.sleep(0.001)
    if feeder:
        feeder.stdout.close()
        feeder.wait()
    with open("report", "rb") as report:
        report.seek(max(os.path.getsize("report") - 1000, 0))
        return peak, program.returncode, report.read().decode()


def idle_kb():
    """The memory of a run that has taken some short records, and is waiting for more."""
    with subprocess.Popen(
        command("block=16", "block=16") + ["-", "-"],
        stdin=subprocess.PIPE,
        stdout=subprocess.DEVNULL,
        stderr=subprocess.DEVNULL,
    ) as program:
        # This is more than a pipe holds, so the program is under way once it's been written.
        program.stdin.write(piece(WHOLE, b"x" * 12) * 8192)
        program.stdin.flush()
        return peak_kb(program.pid)


if peak_kb("self") == 0:
    with open(os.environ["SKIP_FILE"], "w") as reason:
        reason.write("/proc doesn't give a process's peak memory")
    sys.exit(0)

idle = idle_kb()
assert idle > 0


def check(name, parts, code, summary, source=f"block={BLOCK}", target="block=4096", options=""):
    """`parts` are pairs of some bytes and how many times the input has them."""
    with open("in", "wb") as file:
        for data, count in parts:
            for _ in range(count):
                file.write(data)
    for is_piped in [False, True]:
        peak, actual_code, report = run(source, target, options.split(), is_piped)
        print(f"{name}, {'piped' if is_piped else 'in files'}: {peak} KB, and {idle} KB when idle")
        assert actual_code == code and summary in report, (name, actual_code, report)
        assert peak <= idle + ALLOWED_GROWTH_KB, f"{name}: memory grew from {idle} to {peak} KB"


# Each input has 65 MB, or millions of pieces, or half a million faults.
long_chain = [(full(FIRST), 1), (full(MIDDLE), 1000)]
long_record = long_chain + [(full(LAST), 1)]
check("a long record", long_record, 0, "1 written, 1 split")
check("a record that's too long", long_record, 1, "1 record too", target="block=99,split=never")
check("a record that's held back", long_record + [(b"?", 1)], 1, "dropped 65,662,062 bytes")
check("a chain that never ends", long_chain, 1, "1,001 pieces with 65,596,531 bytes")
check("a chain that never began", long_record[1:], 1, "1,001 pieces with 65,596,531 bytes")
check("many records", [(piece(WHOLE, b"x" * 11) * 4369, 1000)], 0, "4,369,000 written")
check(
    "a record of many pieces, one to a block",
    [(piece(FIRST, b"x"), 1), (piece(MIDDLE, b"x") * 10_000, 800), (piece(LAST, b"x"), 1)],
    0,
    "8,000,002 data",
    source="block=5",
    target="block=12",
)
check(
    "all that follows an impossible length",
    [(b"\xff" * BLOCK, 1000)],
    1,
    "dropped the last 65,535,000 bytes",
    source=f"block={BLOCK},sized=yes",
)


def numbered(number, contents):
    return struct.pack(">I", number) + contents


# The last piece comes after 1,000 copies of the first.
check(
    "a block that's retried again and again",
    [(numbered(1, full(FIRST, prefix_size=4)), 1001), (numbered(2, full(LAST, prefix_size=4)), 1)],
    1,
    "0 broken chains, 0 damaged blocks, 1,000 out of sequence",
    source=f"block={BLOCK},numbered=yes",
)

# A record that's too long, a broken chain, a damaged block and a repeated one, again and again.
faults = b"".join(
    numbered(n, piece(WHOLE, b"x" * 12))
    + numbered(n + 1, piece(FIRST, b"x" * 12))
    + numbered(n + 2, b"?" * 16)
    + numbered(n, piece(WHOLE, b"x" * 12))
    for n in range(1, 375_000, 3)
)
check(
    "many faults",
    [(faults, 1)],
    1,
    "125,000 broken chains, 125,000 damaged blocks, 125,000 out of sequence, 125,000 records too",
    source="block=20,numbered=yes",
    target="block=12,split=never",
)

# Only every third serial arrives, and each comes twice, so the list has 9 MB.
serials = range(0, 1_500_000, 3)
check(
    "a long list of missing serials",
    [(b"".join(2 * piece(WHOLE, b"%08d" % serial) for serial in serials), 1)],
    1,
    "500,000 rejected, 1,000,000 missing",
    source="block=12",
    options="--serial-field 0:8 --expect 0-1499999 --missing list",
)
with open("list") as saved:
    assert saved.read() == "".join(f"{serial + 1:08}-{serial + 2:08}\n" for serial in serials)

# With nowhere to hold that list, the output is still written, and the list's file is left alone.
os.remove("out")
with open("list", "w") as saved:
    saved.write("old")
failed = subprocess.run(
    command("block=12", "block=12")
    + "--serial-field 0:8 --expect 0-1499999 --missing list in out".split(),
    stderr=subprocess.DEVNULL,
    env={**os.environ, "TMPDIR": os.path.abspath("missing")},
)
with open("list") as saved:
    assert failed.returncode == 3 and saved.read() == "old"
assert os.path.getsize("out") == 12 * len(serials)
