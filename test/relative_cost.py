#!/usr/bin/env python3
"""Compares the processor time of one study with another's, which holds on a machine of any speed."""
import random

from program import cpu_seconds

# Work in proportion grows 8 times, and work in proportion to the square grows 64 times.
SCALE = 8
MOST_GROWTH = 28

# Working out this many plans exactly costs several hundred times what the described one does.
PLANS = 2000
MOST_PLANS_WORTH = 80


def sized(rates=8, passes=2000, checks=0):
    return f"""
        overlook 5%
        limit 0.25%
        rates {" ".join(f"{37 * step}ppm" for step in range(1, rates + 1))}
        level screening check all passes {passes}
        level spot check 1/10
        {f"vary check 1/1..1/{checks} at spot" if checks else ""}
    """


def check_work_is_in_proportion(name, size):
    def growth():
        return cpu_seconds(sized(**{name: SCALE * size})) / cpu_seconds(sized(**{name: size}))

    # A busy machine can slow any one run.
    least = min(growth() for _ in range(3))
    assert least < MOST_GROWTH, f"{SCALE} times the {name} take {least:.0f} times as long"


def expect_cheap(described, vary_lines):
    allowed = MOST_PLANS_WORTH * cpu_seconds(described, exit_codes=(0, 1))

    # A busy machine can slow any one run.
    study = described + vary_lines
    times = (cpu_seconds(study, exit_codes=(0, 1)) for _ in range(3))
    assert any(time < allowed for time in times), f"this search is slow:\n{study}"


def levels(draw, passes):
    return draw.choice([
        f"level full check all passes {passes}\nlevel spot check 1/10\n",
        f"level full check all passes {passes}\nlevel half check 1/2 passes {passes}\n"
        f"level spot check 1/10 tighten {draw.choice(['full', 'half'])}\n",
    ])


def shares(numbers, unit):
    return " ".join(f"{number}{unit}" for number in numbers)


def check_a_search_of_high_counts(draw):
    """The limit is broken at a listed rate, or only at a covered one."""
    passes = draw.randrange(30_000, 60_000)
    limit = draw.randrange(1_000_000, 2_000_000) // passes
    rates = draw.sample(range(1, limit * draw.choice([1, 4])), 3) + draw.choice([[], [0]])
    expect_cheap(
        f"overlook {draw.choice([0, 2])}%\nlimit {limit}ppm\nrates {shares(rates, 'ppm')}\n"
        + draw.choice(["", "cover 0%..0.1%\n"])
        + levels(draw, passes),
        f"vary passes {passes - 12 * (PLANS - 1)}..{passes} by 12 at full\n",
    )


def check_a_search_of_near_ties(draw):
    """Defects are so common that the plans differ only far down in their figures, or not at all."""
    passes = draw.randrange(20_000, 30_000)
    tenths = [draw.randrange(21, 100, 2) / 10 for _ in range(3)] + draw.choice([[], [0]])
    plan = levels(draw, passes)
    varied = "half" if "level half" in plan else "full"
    if varied == "half" and draw.choice([False, True]):
        plan = plan.replace(f"all passes {passes}", "all passes 50")
    expect_cheap(
        f"overlook 5%\nlimit 50%\nrates {shares(tenths, '%')}\n"
        + draw.choice(["", "cover 0%..0%\n"])
        + plan,
        f"vary passes {passes - 8 * (PLANS - 1)}..{passes} by 8 at {varied}\n"
        + draw.choice(["", "", f"vary check all at {varied.replace('full', '')} spot\n"]),
    )


check_work_is_in_proportion("passes", 10000)
check_work_is_in_proportion("checks", 1000)
check_work_is_in_proportion("rates", 40)
for seed in range(12):
    check_a_search_of_high_counts(random.Random(seed))
for seed in range(24):
    check_a_search_of_near_ties(random.Random(seed))
