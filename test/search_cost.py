#!/usr/bin/env python3
"""Checks, on drawn studies, that a search costs far less than working out each plan exactly."""
import os
import random
import resource
import subprocess

PLANS = 2000

# Working out every plan exactly costs several hundred times what the described one does.
MOST_PLANS_WORTH = 80


def cpu_seconds(study):
    before = resource.getrusage(resource.RUSAGE_CHILDREN)
    done = subprocess.run([os.environ["PROGRAM"], "-"], input=study, capture_output=True, text=True)
    assert done.returncode in (0, 1), study + done.stderr
    after = resource.getrusage(resource.RUSAGE_CHILDREN)
    return after.ru_utime + after.ru_stime - before.ru_utime - before.ru_stime


def expect_cheap(described, vary_lines):
    allowed = MOST_PLANS_WORTH * cpu_seconds(described)

    # A busy machine can slow any one run.
    study = described + vary_lines
    assert any(cpu_seconds(study) < allowed for _ in range(3)), f"this search is slow:\n{study}"


def levels(draw, passes):
    return draw.choice([
        f"level full check all passes {passes}\nlevel spot check 1/10\n",
        f"level full check all passes {passes}\nlevel half check 1/2 passes {passes}\n"
        f"level spot check 1/10 tighten {draw.choice(['full', 'half'])}\n",
    ])


def shares(numbers, unit):
    return " ".join(f"{number}{unit}" for number in numbers)


# High counts of passes, where the limit is broken at a listed rate or only at a covered one.
for seed in range(12):
    draw = random.Random(seed)
    passes = draw.randrange(30_000, 60_000)
    limit = draw.randrange(1_000_000, 2_000_000) // passes
    rates = draw.sample(range(1, limit * draw.choice([1, 4])), 3) + draw.choice([[], [0]])
    expect_cheap(
        f"overlook {draw.choice([0, 2])}%\nlimit {limit}ppm\nrates {shares(rates, 'ppm')}\n"
        + draw.choice(["", "cover 0%..0.1%\n"])
        + levels(draw, passes),
        f"vary passes {passes - 12 * (PLANS - 1)}..{passes} by 12 at full\n",
    )

# Defects so common that the plans differ only far down in their figures, or not at all.
for seed in range(24):
    draw = random.Random(seed)
    passes = draw.randrange(20_000, 30_000)
    tenths = [draw.randrange(21, 100, 2) / 10 for _ in range(3)] + draw.choice([[], [0]])
    plan = levels(draw, passes)
    varied = "half" if "level half" in plan else "full"
    if varied == "half" and draw.choice([False, True]):
        plan = plan.replace(f"all passes {passes}", "all passes 50")
    expect_cheap(
        f"overlook 5%\nlimit 50%\nrates {shares(tenths, '%')}\n"
        + draw.choice(["", "cover 0%..0%\n"])
        + plan,
        f"vary passes {passes - 8 * (PLANS - 1)}..{passes} by 8 at {varied}\n"
        + draw.choice(["", "", f"vary check all at {varied.replace('full', '')} spot\n"]),
    )
