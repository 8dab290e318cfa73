#!/usr/bin/env python3
"""Checks that a budget larger than any orbit needs changes neither a hunt's report nor its time."""
import os
import random
import re
import resource
import subprocess

LARGEST_BUDGET = 2**63 - 1


def hunt(arguments, budget, most_seconds=120):
    """Returns the report, and the processor's time, which other scripts disturb less than they do
    the clock's."""
    command = [os.environ["PROGRAM"], "hunt", "--size", "8", "-b", str(budget), *arguments.split()]
    child = subprocess.Popen(
        command, stdout=subprocess.PIPE, text=True,
        preexec_fn=lambda: resource.setrlimit(resource.RLIMIT_CPU, (int(most_seconds) + 1,) * 2),
    )
    report = child.stdout.read()
    _, status, usage = os.wait4(child.pid, 0)
    seconds = usage.ru_utime + usage.ru_stime
    assert status == 0 and seconds <= most_seconds, (
        f"hunt {arguments} -b {budget}: {status=}, {seconds:.2f} s of {most_seconds:.2f}"
    )
    return report, seconds


def check(arguments, longest_period):
    report, seconds = hunt(arguments, longest_period)
    assert f"period     {longest_period:,}\nunresolved starts  0\n" in report, report
    assert hunt(arguments, LARGEST_BUDGET, 3 * seconds + 0.5)[0] == report, arguments


check("-s 2+3,1+5 -r 256", 427_065)
check("-s 6+21,0+8 -r 512", 6_561_641)


def check_if_settled(arguments):
    """Returns whether two million steps are enough for every orbit."""
    report, _ = hunt(f"{arguments} -n 0", 2_000_000)
    settled = re.search(r"longest period +(\S+)\nunresolved starts  0\n", report)
    if settled:
        check(arguments, int(settled[1].replace(",", "")))
    return bool(settled)


def pull(rng, shifts, forms):
    shift = rng.choice(shifts)
    return rng.choice(forms).format(shift, shift + rng.randint(1, 15))


def check_drawn(count, x_shifts, y_shifts, forms):
    rng = random.Random(2)
    tunings = [f"{pull(rng, x_shifts, forms)},{pull(rng, y_shifts, forms)}" for _ in range(count)]
    settled = sum(check_if_settled(f"-s {one} -r {rng.randint(100, 300)}") for one in tunings)
    assert settled > count / 2, f"only {settled} of {count} hunts were checked"


check_drawn(60, range(12), range(12), ["{}", "{}+{}", "{}-{}"])

# Sums of two copies round the most, so these have the orbits that wander furthest.
check_drawn(200, range(1, 8), range(2), ["{}+{}"])
