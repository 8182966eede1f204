#!/usr/bin/env python3
"""Packs and unpacks large designs with the built program, $PROGRAM, and prints the times.

Each design has to come back byte for byte, with the numbers of shafts and lifts that it was woven
with. An argument multiplies the length of each side.
"""
import filecmp
import os
import random
import sys
import time

from helpers import run, save_picture, try_run

SCALE = int(sys.argv[1]) if len(sys.argv) > 1 else 1
PACKED, AGAIN = "design.weave", "again"
rng = random.Random(1)


def timed(command):
    """Returns the report, and the seconds by the clock."""
    start = time.monotonic()
    report = run(command, text=True).stderr
    return report, time.monotonic() - start


def check(name, shafts, lifts, max_size, unpack_options=""):
    report, pack_time = timed(f"pack {name} -o {PACKED}")
    _, unpack_time = timed(f"unpack {PACKED} -o {AGAIN} {unpack_options}")
    size = os.path.getsize(PACKED)
    print(f"{name}: {os.path.getsize(name):,} bytes to {size:,}"
          f" in {pack_time:.2f} s, and back in {unpack_time:.2f} s")
    assert filecmp.cmp(name, AGAIN, shallow=False), "it came back changed"
    assert f"shafts: {shafts:,}\nlifts:  {lifts:,}\n" in report, report
    assert size <= max_size, f"it should fit in {max_size:,} bytes"
    check_damage(size)
    for path in (name, PACKED, AGAIN):
        os.remove(path)


def check_damage(size):
    """A large packed file is read in pieces, and one wrong bit in any of them has to show."""
    with open(PACKED, "r+b", buffering=0) as file:
        for at in (size // 3, 2 * size // 3, size - 5):
            byte = os.pread(file.fileno(), 1, at)
            os.pwrite(file.fileno(), bytes([byte[0] ^ 128]), at)
            done = try_run(f"show {PACKED}")
            assert (done.returncode, done.stdout) == (1, b""), f"damage at byte {at} was accepted"
            os.pwrite(file.fileno(), byte, at)


def check_twill(name, warp, weft, max_size):
    """Weaves a twill in which each shaft is up for the first half of the lifts after its own."""
    count = max(3, max(warp) + 1, max(weft) + 1)
    lines = ["".join(".#"[(lift - shaft) % count < count // 2] for shaft in warp)
             for lift in range(count)]
    picks = {lines[lift] for lift in set(weft)}
    shafts, lifts = len(set(zip(*picks))), len(picks)
    if name.endswith(".txt"):
        with open(name, "w") as file:
            file.writelines(lines[lift] + "\n" for lift in weft)
        return check(name, shafts, lifts, max_size, "--text")

    digits = [line.translate(str.maketrans(".#", "01")) + "0" * (-len(warp) % 8) for line in lines]
    rows = [int(row, 2).to_bytes(len(row) // 8, "big") for row in digits]
    save_picture(name, len(warp), len(weft), (rows[lift] for lift in weft))
    check(name, shafts, lifts, max_size)


def bordered(length):
    """A point draw with an incomplete last repeat, between mirrored borders."""
    border = list(range(16, 24)) * 20
    point = list(range(16)) + list(range(14, 0, -1))
    return border + [point[i % len(point)] for i in range(length - 2 * len(border))] + border[::-1]


def fibonacci(length):
    """It has repeats and reversals of every size, nearly everywhere."""
    word, before = [0, 1], [0]
    while len(word) < length:
        word, before = word + before, word
    return word[:length]


side = 25_000 * SCALE
check_twill("bordered.pbm", bordered(side + 3), bordered(side), 200)
check_twill("bordered.txt", bordered(side // 4), bordered(side // 4), 200)

# In noise every thread is different, so all of it is transposed and nothing can be saved.
side = 16_384 * SCALE
save_picture("noise.pbm", side, side, (rng.randbytes(side // 8) for _ in range(side)))
check("noise.pbm", side, side, side * side // 8 + 100)

# These would take hours if finding repeats were quadratic.
length = 1_000_000 * SCALE
narrow = list(range(8))
check_twill("one-stripe.pbm", narrow, [0] * (length // 3) + [1] + [0] * length, 100)
check_twill("fibonacci.pbm", narrow, fibonacci(length), 200)
check_twill("thue-morse.pbm", narrow, [bin(i).count("1") % 2 for i in range(length)], 2_000 * SCALE)
check_twill("random-weft.pbm", narrow, rng.choices(narrow, k=length), 0.38 * length)
check_twill("wide.pbm", bordered(length), list(range(24)), 200)
