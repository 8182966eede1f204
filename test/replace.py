#!/usr/bin/env python3
"""Gives the built program, $PROGRAM, one packed file as its input and its output, in many ways."""
import itertools
import os
import socket
import subprocess
from pathlib import Path

from helpers import run, start

GRID = b"##.\n.##\n"
NAMED = ("design", "link", "/dev/stdin < design")
STANDARD = ("- < design", "- < link", "- < twin", "- <> design")
OUTPUTS = ("design", "./design", "link", "twin", "/dev/stdin")
SAMPLES = ("--ends 1", "--picks 1", "--ends 1-3 --picks 1-2")
FORMATS = ("", "--text", "--wif")


def run_in_shell(script):
    return subprocess.run(script.replace("weave", '"$PROGRAM"'), shell=True, capture_output=True)


def check_refused(script):
    before = Path("design").read_bytes()
    result = run_in_shell(script)
    assert Path("design").read_bytes() == Path("twin").read_bytes() == before, result
    assert result.returncode == 2 and b"both the input and the output" in result.stderr, result


Path("grid").write_bytes(GRID)
packed = run("pack grid -o -").stdout
Path("design").write_bytes(packed)
os.symlink("design", "link")
os.link("design", "twin")

for given, out, sample, form in itertools.product(NAMED + STANDARD, OUTPUTS, SAMPLES, FORMATS):
    if "<" in given or out != "/dev/stdin":
        check_refused(f"weave unpack {sample} {form} -o {out} {given}")

Path("design").write_bytes(b"a line that the shell reads\n" + packed)
check_refused("(read line; weave unpack - --picks 1 -o design) < design")

# A sample may replace any other file, and a whole design may replace standard input's.
for given in ("- < design", "- <> design"):
    for sample, out, text in (("--picks 1", "copy", b"##.\n"), ("", "design", GRID)):
        for name in ("design", "copy"):
            Path(name).write_bytes(packed)
        result = run_in_shell(f"weave unpack {sample} --text -o {out} {given}")
        assert result.returncode == 0 and Path(out).read_bytes() == text, result

# One socket may be both standard streams.
ours, theirs = socket.socketpair()
ours.sendall(packed)
ours.shutdown(socket.SHUT_WR)
assert start("unpack - --picks 1 --text -o /dev/stdout", stdin=theirs, stdout=theirs).wait() == 0
assert ours.recv(100) == b"##.\n"
