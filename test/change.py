#!/usr/bin/env python3
"""Changes a large design while the built program, $PROGRAM, is paused partway through it."""
import math
import os
import signal
import sys
from pathlib import Path
from subprocess import PIPE

import helpers

ENDS, PICKS = 4_000, 6_000
SKIPPED = b"not part of the design\n"

FORMATS = {
    "P4": lambda digit: helpers.picture_header(8 * ENDS, PICKS) + digit * ENDS * PICKS,
    "P1": lambda digit: b"P1 %d %d\n" % (ENDS, PICKS) + digit * ENDS * PICKS,
    "text": lambda digit: (digit * ENDS + b"\n") * PICKS,
    "WIF": lambda digit: (
        b"[WEAVING]\nShafts=1\n[WARP]\nThreads=1\n[WEFT]\nThreads=%d\n" % PICKS
        + b"[THREADING]\n1=1\n[LIFTPLAN]\n"
        + b"".join(b"%d=%s\n" % (y + 1, digit.rjust(ENDS)) for y in range(PICKS))),
}

# The operand, how standard input is opened, and what has already been read of it.
WAYS = (("design", "rb", b""), ("/dev/stdin", "rb", b""), ("-", "rb", b""), ("-", "r+b", b""),
        ("-", "rb", SKIPPED))


def overwrite(contents):
    with open("design", "r+b") as file:
        file.write(contents)


def lengthen_and_keep_time(contents):
    overwrite(contents + b"x")
    os.utime("design", (0, 0))


def replace_by_renaming(contents):
    Path("new").write_bytes(contents)
    os.rename("new", "design")


def bytes_read(run):
    try:
        return int(Path(f"/proc/{run.pid}/io").read_text().split()[1])
    except PermissionError:  # Only root may ask once the run has ended.
        return math.inf


def pack_during(change, way, old, new):
    """Returns the exit code and the message. It tries again if the pause comes too late."""
    operand, mode, start = way
    for _ in range(200):
        Path("out").write_bytes(b"old")
        Path("design").unlink(missing_ok=True)
        Path("design").write_bytes(start + old)
        os.utime("design", (0, 0))
        with open("design", mode, buffering=0) as file:
            file.seek(len(start))
            run = helpers.start(f"pack {operand} -o out", stdin=file, stderr=PIPE, text=True,
                                preexec_fn=lambda: os.nice(5))
        while run.poll() is None and bytes_read(run) < 100_000:
            pass
        is_partway = False
        if run.returncode is None:
            os.kill(run.pid, signal.SIGSTOP)
            os.waitid(os.P_PID, run.pid, os.WSTOPPED | os.WEXITED | os.WNOWAIT)
            is_partway = bytes_read(run) < len(old)
            if is_partway:
                change(start + new)
            os.kill(run.pid, signal.SIGCONT)
        message = run.communicate()[1]
        if is_partway:
            return run.returncode, message
    sys.exit(f"no run was paused in time: {message}")


if not os.path.exists("/proc/self/io"):
    Path(os.environ["SKIP_FILE"]).write_text("this system doesn't say how much a run has read")
    sys.exit()

for name, design_of in FORMATS.items():
    old, new = design_of(b"0"), design_of(b"1")
    packed = helpers.run("pack - -o -", input=old).stdout
    for way in WAYS:
        for change in (overwrite, lengthen_and_keep_time):
            code, message = pack_during(change, way, old, new)
            assert code == 2 and "it changed" in message, (name, way, change.__name__, message)
            assert Path("out").read_bytes() == b"old" and sorted(os.listdir()) == ["design", "out"]

        code, message = pack_during(replace_by_renaming, way, old, new)
        assert code == 0 and Path("out").read_bytes() == packed, (name, way, message)
