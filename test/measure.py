"""Runs a hunt with the built program and measures it, for the scripts beside this file."""
import collections
import os
import resource
import subprocess

# The seconds are the processor's, which other scripts disturb less than they do the clock's.
Measured = collections.namedtuple("Measured", ["report", "seconds", "megabytes"])


def hunt(arguments, most_seconds=None):
    """The hunt has to succeed. If it has a limit, it's stopped soon after passing that."""

    def limit_time():
        if most_seconds is not None:
            resource.setrlimit(resource.RLIMIT_CPU, (int(most_seconds) + 1,) * 2)

    command = [os.environ["PROGRAM"], "hunt", "--size", "8", *arguments.split()]
    child = subprocess.Popen(command, stdout=subprocess.PIPE, text=True, preexec_fn=limit_time)
    report = child.stdout.read()
    _, status, usage = os.wait4(child.pid, 0)
    seconds = usage.ru_utime + usage.ru_stime
    assert status == 0 and (most_seconds is None or seconds <= most_seconds), (
        f"hunt {arguments}: {status=}, {seconds=:.2f}, {most_seconds=}"
    )
    return Measured(report, seconds, usage.ru_maxrss // 1024)
