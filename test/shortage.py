#!/usr/bin/env python3
"""Gives the built program, $PROGRAM, more and more memory, until it can write a large output."""
import os
import random
import subprocess
from pathlib import Path


def run(command, **variables):
    return subprocess.run([os.environ["PROGRAM"], *command.split()], capture_output=True,
                          env=os.environ | variables)


# Each writer's band of the first two takes 12 MB, and the third's lists of shafts take more.
rng = random.Random(1)
for name, ends, picks in (("long", 600, 200_000), ("wide", 200_000, 600), ("square", 3_000, 4_000)):
    Path(name).write_bytes(b"P4 %d %d\n" % (ends, picks) + rng.randbytes(ends * picks // 8))
    assert run(f"pack {name} -o {name}.weave").returncode == 0

for command in ("pack long", "unpack wide.weave", "unpack square.weave --wif"):
    Path("out").write_bytes(b"old")
    before = set(os.listdir())
    for megabytes in range(16, 1000, 4):
        result = run(f"{command} -o out", STET_MEMORY=f"{megabytes}M")
        assert set(os.listdir()) == before, result
        if result.returncode == 0:
            break
        assert result.returncode == 102 and Path("out").read_bytes() == b"old", result

    assert megabytes > 16, f"{command} never ran out of memory"
    assert Path("out").read_bytes() == run(f"{command} -o -").stdout
