#!/usr/bin/env python3
"""Sends real signals to the built program, $PROGRAM, in each thing that it does."""
import contextlib
import filecmp
import os
import random
import select
import signal
import time
from pathlib import Path
from subprocess import DEVNULL, PIPE

from helpers import picture_header, save_picture, start

SIGNALS = (signal.SIGINT, signal.SIGTERM, signal.SIGHUP, signal.SIGQUIT, signal.SIGXCPU)

# README.md lists these as leaving the hidden file, along with the real-time signals.
UNTIDY = "KILL USR1 USR2 ALRM VTALRM PROF IO PWR STKFLT ABRT BUS FPE ILL SEGV SYS TRAP".split()

# Other scripts keep the disk busy meanwhile. src/output.tests allows one second, in simulated time.
MAX_SECONDS = 5


@contextlib.contextmanager
def running(command, ignored=(), stdin=DEVNULL, stdout=DEVNULL, stderr=PIPE):
    def set_signals():
        for number in SIGNALS:
            signal.signal(number, signal.SIG_IGN if number in ignored else signal.SIG_DFL)

    with start(command, preexec_fn=set_signals, stdin=stdin, stdout=stdout, stderr=stderr,
               bufsize=0) as run:
        try:
            yield run
        finally:
            run.kill()


def pack(name, ends, rows):
    save_picture(name, ends, 8 * len(rows) // ends, [rows])
    with running(f"pack {name} -o {name}.weave") as run:
        assert run.wait() == 0


def names():
    return {Path(folder, name) for folder in (".", "far") for name in os.listdir(folder)}


def wait_for_hidden_file(run):
    while run.poll() is None and not any(path.match(".*.saving~") for path in names()):
        pass


def stop(run, number):
    run.send_signal(number)
    assert run.wait(MAX_SECONDS) == -number, (run, number)


def check_large_output(number, name, target, command, old):
    """It doesn't finish a gigabyte of text first."""
    if old:
        target.write_bytes(old)
    before = names()
    with running(f"{command} -o {name}") as run:
        wait_for_hidden_file(run)
        time.sleep(rng.choice((0, 0.02)))
        stop(run, number)
        # At SIGQUIT, Stet's runtime may say what the run was waiting for.
        message = run.stderr.read()
        assert message == b"" or number == signal.SIGQUIT and message.startswith(b"waits:"), message
    assert names() == before, names() ^ before
    if old:
        assert target.read_bytes() == old
        target.unlink()


def check_late_signal(number, name, target, command, whole):
    """These outputs take so little time that the signal may come after they're done."""
    target.write_bytes(b"old")
    before = names()
    with running(f"{command} -o {name}") as run:
        wait_for_hidden_file(run)
        run.send_signal(number)
        code = run.wait(MAX_SECONDS)
    assert names() == before, names() ^ before
    if target.read_bytes() == Path(whole).read_bytes():
        assert code in (0, -number), run
    else:
        assert code == -number and target.read_bytes() == b"old", run
    target.unlink()


def check_before_writing(number):
    before = names()
    for command in ("pack - -o out", "unpack - -o out", "show -", "pack fifo -o out",
                    "pack dot -o fifo", "unpack cloth.weave -o fifo"):
        with running(command, stdin=PIPE) as run:
            time.sleep(0.05)
            stop(run, number)

    # It's still reading after half of this design, and searching for repeats after all of it.
    design = picture_header(8, 10_000_001) + b"ab" * 2_000_000 + b"z" + b"ab" * 3_000_000
    for size in (len(design) // 2, len(design)):
        with running("pack - -o out", stdin=PIPE) as run:
            run.stdin.write(design[:size])
            if size == len(design):
                run.stdin.close()
                time.sleep(0.05)
            stop(run, number)
    assert names() == before, names() ^ before


PRINTS = ("pack noise -o -", "unpack cloth.weave -o -", "unpack cloth.weave -o /dev/stdout",
          "unpack figure.weave --wif -o -", "show noise.weave --draft")


def check_unread_pipes(number):
    for command in PRINTS:
        with running(command, stdout=PIPE) as run:
            run.stdout.read(1)
            stop(run, number)

    with running("unpack cloth.weave -o fifo") as run, open("fifo", "rb") as fifo:
        fifo.read(1)
        stop(run, number)

    # The file is saved, and then there's no room for the report.
    reader, writer = os.pipe()
    while select.select([], [writer], [], 0)[1]:
        os.write(writer, bytes(select.PIPE_BUF))
    with running("pack dot -o out", stderr=writer) as run:
        while run.poll() is None and not os.path.exists("out"):
            pass
        stop(run, number)
    assert Path("out").read_bytes() == Path("dot.weave").read_bytes()
    os.remove("out")
    os.close(reader)
    os.close(writer)


def check_closed_pipes():
    for command in PRINTS:
        with running(command, stdout=PIPE) as run:
            run.stdout.read(1)
            run.stdout.close()
            assert run.wait(MAX_SECONDS) == -signal.SIGPIPE and run.stderr.read() == b"", run


def check_every_signal():
    """Any signal that isn't listed either ends a run tidily, or lets it finish."""
    before = names()
    for number in map(signal.Signals, range(1, 32)):
        if number.name.removeprefix("SIG") in UNTIDY:
            continue

        # How a run ends depends on a race between its threads, so this is tried many times.
        for _ in range(20 if number in SIGNALS else 1):
            options = "--text" if number in SIGNALS else ""
            with running(f"unpack cloth.weave {options} -o out") as run:
                wait_for_hidden_file(run)
                time.sleep(0.005)
                if number in SIGNALS:
                    stop(run, number)
                else:
                    run.send_signal(number)
                    run.send_signal(signal.SIGCONT)
                    assert run.wait() == 0 and filecmp.cmp("cloth", "out", shallow=False), number
                    os.remove("out")
            assert names() == before, (number, names() ^ before)


def check_nohup():
    with running("unpack cloth.weave -o out", ignored=[signal.SIGHUP]) as run:
        while run.poll() is None:
            run.send_signal(signal.SIGHUP)
            time.sleep(0.001)
    assert run.returncode == 0 and filecmp.cmp("cloth", "out", shallow=False)
    os.remove("out")


rng = random.Random(1)
pack("cloth", 12_000, rng.randbytes(1_500 * 20) * 5_000)
pack("noise", 8_000, rng.randbytes(16_000_000))
pack("figure", 4_000, rng.randbytes(500 * 20) * 6_000)
pack("dot", 8, b"x")
os.mkdir("far")
os.symlink("far/out", "link")
os.mkfifo("fifo")

check_closed_pipes()
check_nohup()
check_every_signal()
for number in SIGNALS:
    check_before_writing(number)
    check_unread_pipes(number)
    for name, target in (("out", Path("out")), ("link", Path("far/out"))):
        for old in (None, b"old"):
            for command in ("unpack cloth.weave --text", "unpack figure.weave --wif"):
                check_large_output(number, name, target, command, old)
        for design in ("dot", "noise"):
            check_late_signal(number, name, target, f"pack {design}", f"{design}.weave")
            check_late_signal(number, name, target, f"unpack {design}.weave", design)
