#!/usr/bin/env python3
"""Checks that a budget larger than any orbit needs changes neither a hunt's report nor its time."""
import random
import re

from measure import hunt

LARGEST_BUDGET = 2**63 - 1
MOST_SECONDS = 120  # For a hunt that has no other to be compared with.


def check(arguments, longest_period):
    report, seconds, _ = hunt(f"{arguments} -b {longest_period}", MOST_SECONDS)
    assert f"period     {longest_period:,}\nunresolved starts  0\n" in report, report

    # The largest budget may cost a little more, since a sweep then follows an orbit that misses
    # the window until it's paused. The factor allows for that and for a busy machine, and the half
    # second is for hunts that are too short to time. A sweep that followed such an orbit to its
    # end could take minutes.
    allowed = 3 * seconds + 0.5
    assert hunt(f"{arguments} -b {LARGEST_BUDGET}", allowed).report == report, arguments


def check_if_settled(arguments):
    """Returns whether two million steps are enough for every orbit."""
    report = hunt(f"{arguments} -n 0 -b 2000000", MOST_SECONDS).report
    settled = re.search(r"longest period +(\S+)\nunresolved starts  0\n", report)
    if settled:
        check(arguments, int(settled[1].replace(",", "")))
    return bool(settled)


def pull(rng, shifts, forms):
    shift = rng.choice(shifts)
    return rng.choice(forms).format(shift, shift + rng.randint(1, 15))


def check_drawn(count, x_shifts, y_shifts, forms):
    rng = random.Random(2)
    tunings = [f"{pull(rng, x_shifts, forms)},{pull(rng, y_shifts, forms)}" for _ in range(count)]
    settled = sum(check_if_settled(f"-s {one} -r {rng.randint(100, 300)}") for one in tunings)
    assert settled > count / 2, f"only {settled} of {count} hunts were checked"


# These two once stalled for minutes.
check("-s 2+3,1+5 -r 256", 427_065)
check("-s 6+21,0+8 -r 512", 6_561_641)

check_drawn(60, range(12), range(12), ["{}", "{}+{}", "{}-{}"])

# Sums of two copies round the most, so these have the orbits that wander furthest.
check_drawn(200, range(1, 8), range(2), ["{}+{}"])
