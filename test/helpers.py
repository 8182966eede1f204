"""How the scripts start the built program, $PROGRAM, and write pictures for it.

A command is the program's arguments, with spaces between them. Other options are `subprocess`'s.
"""
import os
import subprocess
from collections import namedtuple
from subprocess import DEVNULL, PIPE

# The seconds are the processor's and not the clock's, so a busy machine matters less.
Measured = namedtuple("Measured", "report seconds megabytes")


def command_line(command):
    return [os.environ["PROGRAM"], *command.split()]


def start(command, **options):
    return subprocess.Popen(command_line(command), **options)


def try_run(command, **options):
    """Returns the finished run with all that it printed, however it ended."""
    return subprocess.run(command_line(command), capture_output=True, **options)


def run(command, exit_code=0, **options):
    result = try_run(command, **options)
    assert result.returncode == exit_code, (command, result.returncode, result.stderr)
    return result


def measure(command, exit_code=0, **options):
    child = start(command, stdout=DEVNULL, stderr=PIPE, text=True, **options)
    report = child.stderr.read()
    _, status, usage = os.wait4(child.pid, 0)
    assert os.waitstatus_to_exitcode(status) == exit_code, (command, report)
    return Measured(report, usage.ru_utime + usage.ru_stime, usage.ru_maxrss / 1024)


def run_within(max_seconds, max_megabytes, command):
    """Prints what the run takes, and returns its report."""
    report, seconds, megabytes = measure(command)
    print(f"{command}: {seconds:.2f} s, {megabytes:.0f} MB")
    assert seconds < max_seconds and megabytes < max_megabytes, "it costs too much"
    return report


def picture_header(ends, picks):
    return b"P4\n%d %d\n" % (ends, picks)


def save_picture(name, ends, picks, pieces):
    """The pieces are the rows' bytes, cut anywhere."""
    with open(name, "wb") as file:
        file.write(picture_header(ends, picks))
        file.writelines(pieces)
