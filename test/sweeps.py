#!/usr/bin/env python3
"""Builds and runs compare/main.stet. As a script of its own it wouldn't be optimized, and would be
too slow for hunts of the real size."""
import pathlib
import subprocess

source = pathlib.Path(__file__).resolve().parent.parent / "compare" / "main.stet"
subprocess.run(["stet", "build", str(source), "-o", "compare"], check=True)
subprocess.run(["./compare"], check=True)
