#!/usr/bin/env python3
"""Reads and writes large loom files with the built program, $PROGRAM.

Most of these cloths would take 25 GB as a grid. Times are the processor's and not the clock's.
"""
import filecmp
import os
import random

from helpers import run_within, save_picture

ENDS, PICKS, SHAFTS, LIFTS = 100_000, 2_000_000, 24, 200
MAX_SECONDS, MAX_MEGABYTES = 5, 500
rng = random.Random(1)


def run_cheaply(command):
    return run_within(MAX_SECONDS, MAX_MEGABYTES, command)


def listed(numbers):
    return ",".join(str(number + 1) for number in numbers) or "0"


def save(name, shafts, treadles, ends, picks, **sections):
    """Writes a loom file in the layout of `unpack --wif`."""
    with open(name, "w") as file:
        file.write("[WIF]\nVersion=1.1\nDate=April 20, 1997\nDevelopers=weave\n"
                   "Source Program=weave\n[CONTENTS]\nWEAVING=true\nWARP=true\nWEFT=true\n")
        file.writelines(f"{section}=true\n" for section in sections)
        file.write(f"[WEAVING]\nShafts={shafts}\nTreadles={treadles}\nRising Shed=true\n"
                   f"[WARP]\nThreads={ends}\n[WEFT]\nThreads={picks}\n")
        for section, lists in sections.items():
            file.write(f"[{section}]\n")
            file.writelines(f"{number}={text}\n" for number, text in enumerate(lists, 1))


def sequence(length, groups):
    """Its groups first appear in order."""
    return bytes(range(groups)) + bytes(rng.randrange(groups) for _ in range(length - groups))


def some_of(numbers):
    return [number for number in numbers if rng.random() < 0.5]


warp, weft = sequence(ENDS, SHAFTS), sequence(PICKS, LIFTS)
lifts = [some_of(range(SHAFTS)) for _ in range(LIFTS)]
lift_texts = [listed(lift) for lift in lifts]


def check_same_cloth(name):
    run_cheaply(f"pack {name} -o again.weave")
    assert filecmp.cmp("cloth.weave", "again.weave", shallow=False), f"{name} packs differently"
    os.remove(name)


def check_both_layouts():
    threading = [listed([shaft]) for shaft in warp]
    save("plan.wif", SHAFTS, SHAFTS, ENDS, PICKS, THREADING=threading,
         LIFTPLAN=(lift_texts[lift] for lift in weft))
    save("tieup.wif", SHAFTS, LIFTS, ENDS, PICKS, THREADING=threading, TIEUP=lift_texts,
         TREADLING=(lift + 1 for lift in weft))
    assert f"shafts: {SHAFTS}\nlifts:  {LIFTS}\n" in run_cheaply("pack plan.wif -o cloth.weave")
    for name, options in (("plan.wif", "--wif"), ("tieup.wif", "--wif --tieup")):
        run_cheaply(f"unpack cloth.weave {options} -o again.wif")
        assert filecmp.cmp(name, "again.wif", shallow=False), f"{name} came back changed"
    check_same_cloth("tieup.wif")


def check_wasteful_drafts():
    """These weave the same cloth, though their ends and their picks have 100,000 different lists."""
    extras = [listed(some_of(range(24, 47)) + [47]) for _ in range(100_000)]

    def picks():
        return (f"{lift_texts[lift]},{extras[y]}" if y < len(extras) else lift_texts[lift]
                for y, lift in enumerate(weft))

    # Some shafts have no ends, and others never move.
    save("idle.wif", 72, 72, ENDS, PICKS, LIFTPLAN=picks(),
         THREADING=(listed([shaft] + some_of(range(48, 72))) for shaft in warp))
    check_same_cloth("idle.wif")

    # Each end has a shaft of its own, and each pick several treadles.
    save("harness.wif", ENDS, 48, ENDS, PICKS, THREADING=range(1, ENDS + 1), TREADLING=picks(),
         TIEUP=(listed(x for x in range(ENDS) if warp[x] == treadle) for treadle in range(48)))
    check_same_cloth("harness.wif")


def check_against_picture():
    """Its lifts all come twice, and their lists are more than the writer keeps."""
    save_picture("figure.pbm", 4000, 8000, [rng.randbytes(500 * 4000)] * 2)
    run_cheaply("pack figure.pbm -o cloth.weave")
    for options in ("--wif", "--wif --tieup"):
        run_cheaply(f"unpack cloth.weave {options} -o figure.wif")
        check_same_cloth("figure.wif")


check_both_layouts()
check_wasteful_drafts()
check_against_picture()
