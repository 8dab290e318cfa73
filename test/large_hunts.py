#!/usr/bin/env python3
"""Runs large hunts, and compares all that they write with what the plain survey wrote."""
import hashlib
import os
import subprocess

# The start of the SHA-256 of the report followed by the gallery. They're those of the program
# when every hunt is a plain survey.
EXPECTED = {
    "-r 1024": "516ba7c266612bfa",  # The whole catalog, with some starts unresolved.
    "-s 0-3,1-4 -r 8192": "ea437c3a6e21ad34",
    "-s 0,17 -r 512": "3077ca1e996b8719",  # Slow orbits, with many tied scores.
    "-s 0+1,2 -r 11000": "7305873f8e6029fc",  # Too wide for 16-bit lanes.
    "-s 0,21 -r 16 -b 9000000": "213ed9e056383cce",  # Scored from a part of each orbit.
    "-s 0+1,0+2 -r 1100 -b 50000000": "3d2df5104a869fe1",  # A period of 42 million.
}

for arguments, expected in EXPECTED.items():
    command = [os.environ["PROGRAM"], "hunt", "-n", "25", "-o", "gallery.png", *arguments.split()]
    # Each takes under a second, but over a minute in a development build beside the other scripts.
    report = subprocess.run(command, check=True, capture_output=True, timeout=240).stdout
    with open("gallery.png", "rb") as gallery:
        digest = hashlib.sha256(report + gallery.read()).hexdigest()
    assert digest.startswith(expected), f"hunt {arguments}\n{report.decode()}"
