#!/usr/bin/env python3
"""Runs searches of about 100,000 plans, and checks their winners and their time limits."""
import re
from fractions import Fraction

import dodge
from program import run


def search(lines, plans, *options, described_passes=100, seconds=None):
    """Searches this many plans of two levels, and returns what's printed of the winner."""
    study = f"level full check all passes {described_passes}\nlevel spot check 1/10\n{lines}"
    result = run(study, *options, seconds=seconds).stdout.split(f"Searching {plans:,} plans.")[1]
    return result.split("The lightest acceptable plan in the range")[1]


def expect_winner(result, passes, one_in):
    assert f"to spot after {passes:,} passes" in result, (passes, one_in, result[:500])
    assert re.search(rf"^spot +1/{one_in} ", result, re.M), (passes, one_in, result[:500])


def check_exact_figures_at_eight_rates():
    percents = ["0.05", "0.1", "0.2", "0.3", "0.5", "0.75", "1", "2"]
    lines = f"""
        overlook 5%
        limit 0.25%
        rates {" ".join(percent + "%" for percent in percents)}
        vary passes 1..2000 at full
        vary check 1/2..1/51 at spot
    """
    result = search(lines, 100_000, "--exact")

    rates = [Fraction(percent) / 100 for percent in percents]
    float_rates = [float(rate) for rate in rates]
    acceptable = []
    for passes in range(1, 2001):
        for one_in in range(2, 52):
            rows = [dodge.figures(passes, one_in, rate, 0.05) for rate in float_rates]
            if all(row.outgoing <= 0.0025 for row in rows):
                acceptable.append((sum(row.checked for row in rows), passes, one_in))
    _, passes, one_in = min(acceptable)
    expect_winner(result, passes, one_in)

    rows = [dodge.figures(passes, one_in, rate, Fraction(5, 100)) for rate in rates]
    printed = re.findall(r"^  (?:checked|removed|shipped|escaped|outgoing) +(\S+)$", result, re.M)
    assert [Fraction(text) for text in printed] == [figure for row in rows for figure in row]
    assert f"Exact mean workload: {sum(row.checked for row in rows) / len(rows)}\n" in result


def check_a_span(rate):
    lines = f"""
        overlook 2%
        limit 0.25%
        rates {rate * 100}%
        cover 0%..10%
        vary passes 1001..2000 at full
        vary check 1/20..1/2000 by 20 at spot
    """
    result = search(lines, 100_000, "--places", "8", described_passes=2000, seconds=30)

    def is_acceptable(passes, one_in):
        def outgoing(ppm):
            return dodge.figures(passes, one_in, ppm / 1e6, 0.02).outgoing

        # These plans have one peak, which is in this bracket. After the dip, they only get worse.
        low, high = 0, 9_000_000 // passes
        while low < high:
            middle = (low + high) // 2
            is_rising = outgoing(middle) < outgoing(middle + 1)
            low, high = (middle + 1, high) if is_rising else (low, middle)
        return all(outgoing(ppm) <= 0.0025 for ppm in (low, 100_000))

    plans = [(passes, one_in) for passes in range(1001, 2001) for one_in in range(20, 2020, 20)]
    plans.sort(key=lambda plan: -dodge.unchecked_per_check(*plan, rate, 0.02))
    expect_winner(result, *next(plan for plan in plans if is_acceptable(*plan)))


def check_high_counts_of_passes(cover_line, winning_passes):
    lines = f"""
        overlook 2%
        limit 50ppm
        rates 5ppm 10ppm 20ppm 50ppm 100ppm
        vary passes 1000..100000 at full
        {cover_line}
    """
    expect_winner(search(lines, 99_001, described_passes=10_000, seconds=30), winning_passes, 10)


def check_a_bad_process():
    lines = """
        overlook 5%
        limit 1%
        rates 5% 6% 7% 8% 10%
        vary passes 1001..2000 at full
        vary check 1/2..1/101 at spot
    """
    expect_winner(search(lines, 100_000, seconds=10), 1001, 101)


check_exact_figures_at_eight_rates()
check_a_span(rate=0.0005)
check_a_span(rate=0.1)  # Here the plans all check practically everything, and so nearly tie.
check_high_counts_of_passes("", 22_838)
check_high_counts_of_passes("cover 0%..0.1%", 22_886)
check_a_bad_process()
