#!/usr/bin/env python3
"""Assesses one plan at 1,000 defect rates, as someone would who's looking for its worst rate."""
import os
import re
import subprocess

PPMS = [37 * step for step in range(1, 1001)]
STUDY = f"""
overlook 5%
limit 0.25%
rates {" ".join(f"{ppm}ppm" for ppm in PPMS)}
level screening check all passes 2000
level spot check 1/10
"""

# This takes under two seconds.
output = subprocess.run(
    [os.environ["PROGRAM"], "-"], input=STUDY, capture_output=True, text=True, check=True, timeout=40
).stdout

# Dodge's formula.
mean = sum(1 / (1 + 9 * (1 - ppm / 1e6 * 0.95) ** 2000) for ppm in PPMS) / len(PPMS)
assert f"Mean workload: {100 * mean:.4f}% " in output, output[-200:]
assert len(re.findall(r" met$", output, re.M)) == len(PPMS)
