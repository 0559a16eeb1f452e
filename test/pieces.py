#!/usr/bin/env python3
"""Counts a number of pieces that has 30,000 digits, and compares each count with Dodge's formula."""
import math
import os
import subprocess
import sys
from fractions import Fraction

if hasattr(sys, "set_int_max_str_digits"):
    sys.set_int_max_str_digits(0)

MADE = int("1234567891" * 3000)
STUDY = f"""
overlook 5%
limit 1%
rates 0.1% 0.2%
pieces {MADE}
level screening check all passes 2000
level spot check 1/10
"""


def nearest(share):
    return f"{math.floor(share * MADE + Fraction(1, 2)):,}"


output = subprocess.run(
    [os.environ["PROGRAM"], "-"], input=STUDY, capture_output=True, text=True, check=True, timeout=40
).stdout
rows = output.split(f"\nIn {MADE:,} pieces made:\n")[1].splitlines()[1:3]

mean = 0
for row, rate in zip(rows, [Fraction(1, 1000), Fraction(2, 1000)], strict=True):
    found = rate * Fraction(95, 100)
    checked = 1 / (1 + 9 * (1 - found) ** 2000)
    removed = checked * found
    escaped = f"{math.ceil((rate - removed) * MADE):,}"
    assert row.split()[1:] == [nearest(checked), nearest(removed), nearest(1 - removed), escaped]
    mean += checked / 2

assert f" of pieces checked, or {nearest(mean)} in {MADE:,}\n" in output
