#!/usr/bin/env python3
"""Searches 100,000 two-level plans with the built program, and compares it with Dodge's formula."""
import os
import re
import subprocess
import sys
from fractions import Fraction

if hasattr(sys, "set_int_max_str_digits"):
    sys.set_int_max_str_digits(0)

PERCENTS = ["0.05", "0.1", "0.2", "0.3", "0.5", "0.75", "1", "2"]
RATES = [Fraction(percent) / 100 for percent in PERCENTS]
OVERLOOK = Fraction(5, 100)
LIMIT = Fraction(25, 10000)
STUDY = f"""
overlook 5%
limit 0.25%
rates {" ".join(percent + "%" for percent in PERCENTS)}
level screening check all passes 100
level spot check 1/10
vary passes 1..2000 at screening
vary check 1/2..1/51 at spot
"""


def figures(passes, one_in, rate, overlook):
    found = rate * (1 - overlook)
    checked = 1 / (1 + (one_in - 1) * (1 - found) ** passes)
    removed = checked * found
    return checked, removed, 1 - removed, rate - removed, (rate - removed) / (1 - removed)


def lightest():
    rates, overlook, limit = [float(rate) for rate in RATES], float(OVERLOOK), float(LIMIT)
    acceptable = []
    for passes in range(1, 2001):
        for one_in in range(2, 52):
            rows = [figures(passes, one_in, rate, overlook) for rate in rates]
            if all(row[4] <= limit for row in rows):
                acceptable.append((sum(row[0] for row in rows), passes, one_in))
    return min(acceptable)[1:]


output = subprocess.run(
    [os.environ["PROGRAM"], "-", "--exact"], input=STUDY, capture_output=True, text=True, check=True
).stdout
result = output.split("Searching 100,000 plans.")[1]

passes, one_in = lightest()
assert f"to spot after {passes} passes" in result, result[:500]
assert re.search(rf"^spot +1/{one_in} ", result, re.M), result[:500]

rows = [figures(passes, one_in, rate, OVERLOOK) for rate in RATES]
printed = re.findall(r"^  (?:checked|removed|shipped|escaped|outgoing) +(\S+)$", result, re.M)
assert [Fraction(text) for text in printed] == [figure for row in rows for figure in row]
assert f"Exact mean workload: {sum(row[0] for row in rows) / len(rows)}\n" in result
