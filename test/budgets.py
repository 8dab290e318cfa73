#!/usr/bin/env python3
"""Checks that a budget larger than any orbit needs changes neither a hunt's report nor its time."""
import os
import resource
import subprocess

LARGEST_BUDGET = 2**63 - 1


def hunt(arguments, budget, most_seconds=120):
    """Returns the report, and the processor's time, which other scripts disturb less than they do
    the clock's."""
    command = [os.environ["PROGRAM"], "hunt", "--size", "8", "-b", str(budget), *arguments.split()]
    child = subprocess.Popen(
        command, stdout=subprocess.PIPE, text=True,
        preexec_fn=lambda: resource.setrlimit(resource.RLIMIT_CPU, (int(most_seconds) + 1,) * 2),
    )
    report = child.stdout.read()
    _, status, usage = os.wait4(child.pid, 0)
    seconds = usage.ru_utime + usage.ru_stime
    assert status == 0 and seconds <= most_seconds, (
        f"hunt {arguments} -b {budget}: {status=}, {seconds:.2f} s of {most_seconds:.2f}"
    )
    return report, seconds


def check(arguments, longest_period):
    report, seconds = hunt(arguments, longest_period)
    assert f"period     {longest_period:,}\nunresolved starts  0\n" in report, report
    assert hunt(arguments, LARGEST_BUDGET, 3 * seconds + 0.5)[0] == report, arguments


check("-s 2+3,1+5 -r 256", 427_065)
check("-s 6+21,0+8 -r 512", 6_561_641)
