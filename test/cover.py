#!/usr/bin/env python3
"""Runs the largest covers that have a time limit, and compares them with Dodge's formula."""
import math
import os
import re
import subprocess

OVERLOOK = 0.02
LIMIT = 0.0025


def run(lines, seconds):
    study = f"limit 0.25%\nlevel full check all passes 2000\n{lines}"
    command = [os.environ["PROGRAM"], "-", "--places", "8"]
    done = subprocess.run(command, input=study, capture_output=True, text=True, timeout=seconds)
    assert done.returncode in (0, 1), done.stderr
    return done.stdout


def outgoing(passes, one_in, ppm, overlook):
    rate = ppm / 1e6
    unchecked = (one_in - 1) * (1 - rate * (1 - overlook)) ** passes
    escaped = rate * (unchecked + overlook)
    return escaped and escaped / (escaped + (1 - rate) * (1 + unchecked))


def percent(ppm):
    return f"{ppm / 10000:.4f}".rstrip("0").rstrip(".") + "%"


# One plan, at each of a million and one rates.
for overlook in [0, OVERLOOK]:
    output = run(f"level spot check 1/5000\noverlook {overlook * 100}%\nrates 1%\ncover 0%..100%", 5)
    figures = [outgoing(2000, 5000, ppm, overlook) for ppm in range(1000001)]
    worst = max(figures)
    figure, rate = re.search(r"Worst outgoing from 0% to 100%: (\S+)% .* (\S+)", output).groups()
    assert 0 <= float(figure) / 100 - worst < 1e-10 and rate == percent(figures.index(worst)), output

    over = [False] + [figure > LIMIT for figure in figures] + [False]
    edges = [ppm for ppm in range(1000002) if over[ppm] != over[ppm + 1]]
    intervals = [f"from {percent(a)} to {percent(b - 1)}" for a, b in zip(edges[::2], edges[1::2])]
    assert output.endswith(f"when the defect rate is {' or '.join(intervals)}.\n"), output


def is_acceptable(passes, one_in):
    # These plans have one peak, which is in this bracket. After the dip, they only get worse.
    low, high = 0, 9_000_000 // passes
    while low < high:
        middle = (low + high) // 2
        here, further = (outgoing(passes, one_in, ppm, OVERLOOK) for ppm in (middle, middle + 1))
        low, high = (middle + 1, high) if here < further else (low, middle)
    return all(outgoing(passes, one_in, ppm, OVERLOOK) <= LIMIT for ppm in (low, 100000))


def heaviness(passes, one_in, rate):
    return -math.log(one_in - 1) - passes * math.log(1 - rate * (1 - OVERLOOK))


# 100,000 plans. At a listed rate of 10% they all check practically everything, and so nearly tie.
plans = [(passes, one_in) for passes in range(1001, 2001) for one_in in range(20, 2020, 20)]
for rate in [0.0005, 0.1]:
    output = run(
        f"level spot check 1/10\noverlook 2%\nrates {rate * 100}%\ncover 0%..10%\n"
        "vary passes 1001..2000 at full\nvary check 1/20..1/2000 by 20 at spot",
        30,
    )
    result = output.split("Searching 100,000 plans.")[1]
    plans.sort(key=lambda plan: heaviness(*plan, rate))
    passes, one_in = next(plan for plan in plans if is_acceptable(*plan))
    assert f"to spot after {passes:,} passes" in result, (passes, one_in, result)
    assert re.search(rf"^spot +1/{one_in} ", result, re.M), (passes, one_in, result)
