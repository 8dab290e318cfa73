#!/usr/bin/env python3
"""Checks the most memory that large hunts take."""
import os

from measure import hunt

# In MB. Each limit is about twice what the hunt takes.
LIMITS = {
    "-r 1024": 40,  # This is mostly Python's own memory, which a child starts with.
    "-s 0-3,1-4 -r 8192": 40,
    "-s 0,17 -r 512": 40,
    "-s 0+1,2 -r 11000": 70,
    "-s 0+1,0+2 -r 8000": 70,  # Most starts are unresolved.
    "-s 10,12 -r 1500": 60,  # These two weave in and out of the rings, and took 135 and 315 MB.
    "-s 9-15,11+17 -r 4000 -n 3": 150,
}

# Each core has memory of its own.
os.sched_setaffinity(0, sorted(os.sched_getaffinity(0))[:4])

for arguments, limit in LIMITS.items():
    megabytes = hunt(arguments).megabytes
    assert megabytes <= limit, f"hunt {arguments}: {megabytes} MB"
