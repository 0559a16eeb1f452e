#!/usr/bin/env python3
"""Runs one plan, with no search, at a great many rates or pieces, and checks it by Dodge's formula."""
import math
import re
from fractions import Fraction

import dodge
from program import run


def study(one_in, lines):
    return f"level full check all passes 2000\nlevel spot check 1/{one_in}\n{lines}"


def percent(ppm):
    return f"{ppm / 10000:.4f}".rstrip("0").rstrip(".") + "%"


def check_a_million_covered_rates(overlook):
    lines = f"limit 0.25%\noverlook {overlook * 100}%\nrates 1%\ncover 0%..100%"
    output = run(study(5000, lines), "--places", "8", exit_codes=(1,), seconds=5).stdout
    figures = [dodge.figures(2000, 5000, ppm / 1e6, overlook).outgoing for ppm in range(1000001)]
    worst = max(figures)
    figure, rate = re.search(r"Worst outgoing from 0% to 100%: (\S+)% .* (\S+)", output).groups()
    assert 0 <= float(figure) / 100 - worst < 1e-10 and rate == percent(figures.index(worst)), output

    over = [False] + [figure > 0.0025 for figure in figures] + [False]
    edges = [ppm for ppm in range(1000002) if over[ppm] != over[ppm + 1]]
    intervals = [f"from {percent(a)} to {percent(b - 1)}" for a, b in zip(edges[::2], edges[1::2])]
    assert output.endswith(f"when the defect rate is {' or '.join(intervals)}.\n"), output


def check_a_thousand_listed_rates():
    ppms = [37 * step for step in range(1, 1001)]
    rates = " ".join(f"{ppm}ppm" for ppm in ppms)
    output = run(study(10, f"overlook 5%\nlimit 0.25%\nrates {rates}"), seconds=40).stdout
    mean = sum(dodge.figures(2000, 10, ppm / 1e6, 0.05).checked for ppm in ppms) / len(ppms)
    assert f"Mean workload: {100 * mean:.4f}% " in output, output[-200:]
    assert len(re.findall(r" met$", output, re.M)) == len(ppms)


def check_counts_of_30000_digits():
    made = int("1234567891" * 3000)

    def nearest(share):
        return f"{math.floor(share * made + Fraction(1, 2)):,}"

    lines = f"overlook 5%\nlimit 1%\nrates 0.1% 0.2%\npieces {made}"
    output = run(study(10, lines), seconds=40).stdout
    rows = output.split(f"\nIn {made:,} pieces made:\n")[1].splitlines()[1:3]
    truths = [dodge.figures(2000, 10, Fraction(top, 1000), Fraction(5, 100)) for top in (1, 2)]
    for row, truth in zip(rows, truths, strict=True):
        counts = [nearest(share) for share in (truth.checked, truth.removed, truth.shipped)]
        assert row.split()[1:] == counts + [f"{math.ceil(truth.escaped * made):,}"]

    mean = sum(truth.checked for truth in truths) / 2
    assert f" of pieces checked, or {nearest(mean)} in {made:,}\n" in output


check_a_million_covered_rates(overlook=0)
check_a_million_covered_rates(overlook=0.02)
check_a_thousand_listed_rates()
check_counts_of_30000_digits()
