#!/usr/bin/env python3
"""Checks that awkward designs don't cost the built program, $PROGRAM, far more than easy ones.

Times are the processor's and not the clock's, and are compared with an easy design's, so a slow or
busy machine doesn't matter.
"""
import os
import random

from helpers import measure, save_picture

rng = random.Random(1)


def pack(ends, picks, rows):
    save_picture("design", ends, picks, rows)
    return measure("pack design -o -")


FLAWS = {
    "a stray pick": lambda weft, at: weft[:at] + b"z" + weft[at:],
    "a doubled pick": lambda weft, at: weft[:at + 1] + weft[at:],
    "a dropped pick": lambda weft, at: weft[:at] + weft[at + 1:],
    "a swap": lambda weft, at: weft[:at] + weft[at:at + 2][::-1] + weft[at + 2:],
    "a turn": lambda weft, at: weft[:at] + weft[at:][::-1],
}


def check_flaws():
    """A long weave with any few flaws takes about as long as one with a stray pick."""
    picks = 3_000_000

    def seconds_for(weft):
        return pack(8, len(weft), [weft]).seconds

    before, after = b"ab" * (picks // 5), b"ab" * (3 * picks // 10)
    easy = seconds_for(before + b"z" + after)

    def check(name, weft):
        seconds = seconds_for(weft)
        print(f"{name}: {seconds:.2f} s, against {easy:.2f} s")
        assert seconds < 8 * easy, f"{name} is too slow"

    for motif in (b"ab", b"abc", b"aab", b"aabb", b"abcb", b"ababc"):
        for name, add_flaw in FLAWS.items():
            weft = motif * (picks // len(motif))
            for _ in range(rng.randint(1, 3)):
                weft = add_flaw(weft, rng.randrange(picks))
            check(f"{motif.decode()} with {name}", weft)

    check("a plain weave with a doubled pick", before + b"a" + after)


def check_memory():
    """Memory goes by the size of the distinct picks, and not by the file's."""

    def check(ends, gap):
        # A figure of 12 MB comes first, and then a ground with a new pick after each gap.
        size = ends // 8
        figure, picks = 12_000_000 // size, 250_000_000 // size
        ground = rng.randbytes(size)
        rows = (rng.randbytes(size) if y < figure or y % gap == 0 else ground for y in range(picks))
        megabytes = pack(ends, picks, rows).megabytes
        distinct = (figure + (picks - figure) / gap) * size / 2**20
        name = f"{ends:,} ends with a new pick in every {gap:,}"
        print(f"{name}: {megabytes:.0f} MB, for {distinct:.0f} MB of distinct picks")
        assert megabytes < 1.5 * distinct + 60 + 4 * os.cpu_count(), f"{name} takes too much memory"

    for ends in (5_000, 12_000):
        for gap in (1, 2, 10, 500, 100_000):
            check(ends, gap)


def check_wrong_files():
    """A large file of the wrong kind is refused without being read into memory."""

    def check(command, start):
        with open("wrong", "wb") as file:
            file.write(start)
            file.truncate(400_000_000)
        with open("wrong", "rb") as file:
            megabytes = measure(command, exit_code=1, stdin=file).megabytes
        os.remove("wrong")
        assert megabytes < 100, f"{command} takes {megabytes:.0f} MB to refuse {start}"

    for name in ("wrong", "-"):
        for start in (b"", b"BM", b"WEAV\1", b"P5\n", b"#!", b"\xef\xbb\xbfx"):
            check(f"pack {name} -o -", start)
        for start in (b"", b"P4\n8000 400000\n", b"#.\n"):
            check(f"show {name}", start)
            check(f"unpack {name} -o -", start)


# A child's peak memory starts from this script's, so that's measured while it's still small.
check_wrong_files()
check_memory()
check_flaws()
