#!/usr/bin/env python3
"""Unpacks samples of large designs with the built program, $PROGRAM.

The cloths would take 25 GB as a grid. Times are the processor's and not the clock's.
"""
import filecmp
import os
import random

from helpers import run, run_within, save_picture

ENDS, PICKS, SHAFTS, LIFTS = 100_000, 2_000_000, 24, 200
MAX_SECONDS, MAX_MEGABYTES = 1, 150
FORMS = ("", "--text", "--wif", "--wif --tieup")
rng = random.Random(1)


def unpack_sample(options):
    run_within(MAX_SECONDS, MAX_MEGABYTES, f"unpack cloth.weave {options} -o sample")


def check_sample(ends, picks, lines):
    """Each form has to be what the lines would give as a design of their own."""
    with open("by_hand.txt", "w") as file:
        file.writelines(f"{line}\n" for line in lines)
    run("pack by_hand.txt -o by_hand.weave")
    options = f"--ends {ends.start + 1}-{ends.stop} --picks {picks.start + 1}-{picks.stop}"
    for form in FORMS:
        unpack_sample(f"{options} {form}")
        run(f"unpack by_hand.weave {form} -o expected")
        assert filecmp.cmp("sample", "expected", shallow=False), "it isn't the design's sample"


def irregular(length, groups):
    return bytes(rng.randrange(groups) for _ in range(length))


def striped(length, groups):
    """It has tens of thousands of repeats and reversals, and is mirrored as a whole."""
    motifs = [irregular(rng.randint(2, 12), groups) for _ in range(300)]
    half = bytearray()
    while len(half) < length // 2:
        motif = rng.choice(motifs)
        half += rng.choice((motif, motif + motif[::-1])) * rng.randint(1, 4)
    del half[length // 2:]
    return half + half[::-1]


def check_dobby(sequence):
    warp, weft = sequence(ENDS, SHAFTS), sequence(PICKS, LIFTS)
    lifts = [rng.choices(".#", k=SHAFTS) for _ in range(LIFTS)]
    with open("cloth.wif", "w") as file:
        file.write(f"[WEAVING]\nShafts={SHAFTS}\nTreadles={LIFTS}\n"
                   f"[WARP]\nThreads={ENDS}\n[WEFT]\nThreads={PICKS}\n[TIEUP]\n")
        for number, lift in enumerate(lifts, 1):
            raised = ",".join(str(shaft) for shaft, mark in enumerate(lift, 1) if mark == "#")
            file.write(f"{number}={raised}\n")
        for section, groups in (("THREADING", warp), ("TREADLING", weft)):
            file.write(f"[{section}]\n")
            file.writelines(f"{number}={group + 1}\n" for number, group in enumerate(groups, 1))
    run("pack cloth.wif -o cloth.weave")

    for left, top in ((0, 0), (ENDS // 2 - 777, PICKS // 2 - 1234), (ENDS - 2000, PICKS - 3000)):
        ends, picks = range(left, left + 2000), range(top, top + 3000)
        lines = ["".join(lift[warp[x]] for x in ends) for lift in lifts]
        check_sample(ends, picks, (lines[weft[y]] for y in picks))

    # A loom file doesn't go by the sample's own grid either.
    unpack_sample(f"--ends 2-{ENDS} --picks 1-200000 --wif --tieup")


def check_tapestry():
    """Every thread is different, and its packed file is read in several pieces."""
    size = 1000
    rows = rng.randbytes(size * 10_000)
    save_picture("cloth.pbm", 8000, 10_000, [rows])
    run("pack cloth.pbm -o cloth.weave")

    def line(y):
        return format(int.from_bytes(rows[y * size:(y + 1) * size], "big"), "08000b")

    for ends, picks in ((range(5003, 6200), range(7001, 8300)), (range(7995, 8000), range(10_000)),
                        (range(8000), range(9997, 10_000))):
        check_sample(ends, picks, (line(y)[ends.start:ends.stop] for y in picks))


check_dobby(irregular)
check_dobby(striped)
check_tapestry()
