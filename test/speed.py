#!/usr/bin/env python3
"""Checks that a sweep isn't far slower than the plain survey that it stands in for."""
import random

from measure import hunt

LEAST_SWEPT_BUDGET = 16_384  # With one step less, a hunt is a survey.


def check(arguments):
    # A sweep that gives way to a survey takes up to about five times as long.
    survey = hunt(f"{arguments} -b {LEAST_SWEPT_BUDGET - 1}").seconds
    sweep = hunt(f"{arguments} -b {LEAST_SWEPT_BUDGET}").seconds
    assert sweep <= 10 * survey + 0.5, f"hunt {arguments}: {sweep=:.2f} s, {survey=:.2f} s"


def pull(rng, shift):
    finer = min(shift + rng.randint(1, 8), 31)
    return str(shift) if finer == shift else rng.choice(["{}", "{}+{}", "{}-{}"]).format(shift, finer)


check("-s 20-24,22 -r 1024")  # Its orbits are traced a step at a time, from the end backward.

# Each shift has a partner that's near it. With one that's far off, every start can cost a whole
# budget by either method, and a window of this size would take minutes.
rng = random.Random(1)
for shift in range(1, 32, 3):
    partner = min(max(shift + rng.randint(-3, 3), 0), 31)
    check(f"-s {pull(rng, shift)},{pull(rng, partner)} -r {rng.randint(700, 1100)}")
