#!/usr/bin/env python3
"""Gives the built program, $PROGRAM, more and more memory, until it can write a large output."""
import os
import random
from pathlib import Path

from helpers import run, save_picture, try_run

# Each writer's band of the first two takes 12 MB, and the third's lists of shafts take more.
rng = random.Random(1)
for name, ends, picks in (("long", 600, 200_000), ("wide", 200_000, 600), ("square", 3_000, 4_000)):
    save_picture(name, ends, picks, [rng.randbytes(ends * picks // 8)])
    run(f"pack {name} -o {name}.weave")

for command in ("pack long", "unpack wide.weave", "unpack square.weave --wif"):
    Path("out").write_bytes(b"old")
    before = set(os.listdir())
    for megabytes in range(16, 1000, 4):
        result = try_run(f"{command} -o out", env=os.environ | {"STET_MEMORY": f"{megabytes}M"})
        assert set(os.listdir()) == before, result
        if result.returncode == 0:
            break
        assert result.returncode == 102 and Path("out").read_bytes() == b"old", result

    assert megabytes > 16, f"{command} never ran out of memory"
    assert Path("out").read_bytes() == run(f"{command} -o -").stdout
