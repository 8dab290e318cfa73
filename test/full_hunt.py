#!/usr/bin/env python3
"""Runs hunts of the spec's size, and checks what they report by plain stepping in Python."""
import os
import re
import subprocess


def hunt(arguments):
    # The largest takes under a second. The limit leaves room for a slow and busy machine.
    command = [os.environ["PROGRAM"], "hunt", "-o", "gallery.png", *arguments.split()]
    report = subprocess.run(command, check=True, capture_output=True, text=True, timeout=40).stdout
    captions = re.findall(r"period (\d+): orbit (\S+) (\S+) -s (\S+),(\S+)", report)
    assert len(captions) == 9, report
    for period, x, y, on_x, on_y in captions:
        assert period_of(int(x), int(y), pull(on_x), pull(on_y)) == int(period), report
    totals = re.findall(r"^([a-z ]+?)  +([\d,]+)$", report, re.MULTILINE)
    return {name: int(number.replace(",", "")) for name, number in totals}


def pull(text):
    shift, sign, finer = re.fullmatch(r"(\d+)([+-]?)(\d*)", text).groups()
    if not sign:
        return lambda value: value >> int(shift)
    return lambda value: (value >> int(shift)) + int(sign + "1") * (value >> int(finer))


def period_of(x, y, on_x, on_y):
    start = (x, y)
    for steps in range(1, 1_000_001):
        x -= on_x(y)
        y += on_y(x)
        if (x, y) == start:
            return steps
    return None


totals = hunt("")
assert totals["starting points"] == 253 * 65 * 65 and totals["unresolved starts"] == 0, totals

# These totals were worked out by a separate program, with a byte for each starting point.
assert hunt("-s 0,17 -r 512") == {
    "tunings": 1,
    "starting points": 1025 * 1025,
    "steps": 314_971_946,
    "closed orbits": 132_353,
    "longest period": 262_148,
    "unresolved starts": 0,
}
