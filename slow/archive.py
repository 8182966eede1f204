#!/usr/bin/env python3
"""Times the built program, $PROGRAM, on a mill's archive: five designs of each of five kinds.

Each design is packed from its file and unpacked to the same form, and has to come back byte for
byte. If $OTHER names another build, the two have to write the same packed file too.

An argument names a folder in which to keep the designs (10 GB) for the next run.
"""
import filecmp
import os
import random
import subprocess
import sys
import time

FOLDER = sys.argv[1] if len(sys.argv) > 1 else None
PACKED, AGAIN = "design.weave", "again"


def motif(rng, groups):
    length, first = rng.randint(4, 120), rng.randrange(groups)
    kind = rng.choice(["straight", "point", "irregular"])
    if kind == "straight":
        return [(first + i) % groups for i in range(length)]
    if kind == "point":
        return [(first + min(i, length - i)) % groups for i in range(length)]
    return rng.choices(range(groups), k=length)


def stripes(rng, length, groups):
    stock, threads = [motif(rng, groups) for _ in range(30)], []
    while len(threads) < length:
        threads += rng.choice(stock) * rng.randint(1, 12)
    return threads[:length]


def digits(rng, count):
    return format(rng.getrandbits(count), f"0{count}b")


def picture(ends, lines, weft):
    rows = [int(line + "0" * (-ends % 8), 2).to_bytes((ends + 7) // 8, "big") for line in lines]
    yield b"P4\n%d %d\n" % (ends, len(weft))
    yield from (rows[lift] for lift in weft)


def striped(rng, ends, picks, shafts, lifts):
    warp = stripes(rng, ends, shafts)
    lines = ["".join(lift[shaft] for shaft in warp)
             for lift in (digits(rng, shafts) for _ in range(lifts))]
    return lines, stripes(rng, picks, lifts)


def dobby(rng):
    return picture(12_000, *striped(rng, 12_000, 400_000, 24, 200))


def jacquard(rng):
    lines = []
    for pick in range(6_000):
        figure, selvedge = digits(rng, 2_400), ("01", "10")[pick % 2] * 12
        point = figure + figure[-2:0:-1]
        lines.append(selvedge + (point * 3)[:12_000 - 2 * len(selvedge)] + selvedge)
    return picture(12_000, lines, [pick % 6_000 for pick in range(400_000)])


def tapestry(rng):
    """One thread in a hundred is the same as the one before it."""
    ends = [0]
    while len(ends) < 12_000:
        ends.append(ends[-1] + (rng.random() >= 0.01))
    cuts = [0] + [x for x in range(1, 12_000) if ends[x] == ends[x - 1]] + [12_000]
    spans = [(ends[start], ends[end - 1] + 1) for start, end in zip(cuts, cuts[1:])]
    lines, weft = [], []
    while len(weft) < 40_000:
        if not lines or rng.random() >= 0.01:
            line = digits(rng, 12_000)
            lines.append("".join(line[start:end] for start, end in spans))
        weft.append(len(lines) - 1)
    return picture(12_000, lines, weft)


def ribbon(rng):
    return picture(200, *striped(rng, 200, 5_000_000, 16, 64))


def text(rng):
    lines, weft = striped(rng, 12_000, 50_000, 24, 200)
    rows = [line.translate(str.maketrans("01", ".#")).encode() + b"\n" for line in lines]
    return (rows[lift] for lift in weft)


def run(program, *arguments):
    """Returns the seconds that it takes."""
    os.sync()
    start = time.monotonic()
    done = subprocess.run([program, *arguments], capture_output=True, text=True)
    assert done.returncode == 0, done.stderr
    return time.monotonic() - start


def time_design(kind, seed):
    name = os.path.join(FOLDER or ".", f"{kind.__name__}-{seed}")
    if not os.path.exists(name):
        with open(name, "wb", buffering=1 << 20) as file:
            file.writelines(kind(random.Random(seed)))

    pack_time = run(os.environ["PROGRAM"], "pack", name, "-o", PACKED)
    options = ["--text"] if kind is text else []
    unpack_time = run(os.environ["PROGRAM"], "unpack", PACKED, "-o", AGAIN, *options)
    assert filecmp.cmp(name, AGAIN, shallow=False), f"{name} came back changed"
    if "OTHER" in os.environ:
        run(os.environ["OTHER"], "pack", name, "-o", AGAIN)
        assert filecmp.cmp(PACKED, AGAIN, shallow=False), f"{name} was packed differently"
    for path in [PACKED, AGAIN] + ([] if FOLDER else [name]):
        os.remove(path)
    return pack_time, unpack_time


total = 0
for kind in (dobby, jacquard, tapestry, ribbon, text):
    pack_time, unpack_time = map(sum, zip(*(time_design(kind, seed) for seed in range(1, 6))))
    print(f"{kind.__name__:9} pack {200 * pack_time:4.0f} ms, unpack {200 * unpack_time:4.0f} ms")
    total += pack_time + unpack_time
print(f"all 25 designs: {total:.2f} s")
