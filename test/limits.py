#!/usr/bin/env python3
"""Runs studies that are exactly at each limit, and others that are far over it."""
from program import run

CONDITIONS = "overlook 5%\nlimit 1%\nrates 0.2% 0.5% 1% 2% 4%\n"
TWO_LEVELS = CONDITIONS + "level full check all passes 100\nlevel spot check 1/10\n"
TOO_MANY_PLANS = "more than 10,000,000 plans"


def expect_refusal(study, message):
    result = run(study, exit_codes=(2,), seconds=10)
    assert result.stdout == "" and message in result.stderr, result.stderr


def ladder(count):
    levels = "".join(f"level L{at} check all passes 100\n" for at in range(count))
    return f"{CONDITIONS}{levels}level spot check 1/10\n"


def vary_each(count, values):
    return ladder(count) + "".join(f"vary passes {values} at L{at}\n" for at in range(count))


expect_refusal(TWO_LEVELS.replace("100", "10000000"), ":4: 10000000 passes is more than")
expect_refusal(TWO_LEVELS + "vary passes 100 1000001 at full", ":6: 1000001 passes is more than")
expect_refusal(vary_each(3, "10..500"), TOO_MANY_PLANS)
expect_refusal(TWO_LEVELS + "vary check 1/1..1/99999999999 at spot", TOO_MANY_PLANS)
expect_refusal(TWO_LEVELS + "vary check 1/1..1/10000001 at spot", TOO_MANY_PLANS)
expect_refusal(TWO_LEVELS + f"vary passes {'1..1000000 ' * 100_000}at full", TOO_MANY_PLANS)
expect_refusal(TWO_LEVELS + f"vary passes {'7 ' * 10_000_001}at full", TOO_MANY_PLANS)

# Each takes under a second, but minutes if every line or name is compared with all the earlier ones.
every_level = " ".join(f"L{at}" for at in range(300_000))
expect_refusal(vary_each(300_000, "1 2"), TOO_MANY_PLANS)
expect_refusal(ladder(300_000) + f"vary passes {'1..1000000 ' * 11}at {every_level}", TOO_MANY_PLANS)

# In 64 bits, this product and this sum would both wrap around to 0.
expect_refusal(vary_each(64, "1 2"), TOO_MANY_PLANS)
expect_refusal(TWO_LEVELS + f"vary check {f'1/1..1/{2**55} ' * 512}at spot", TOO_MANY_PLANS)

most_plans = run(
    """
    overlook 0%
    limit 1%
    rates 5%
    level full check all passes 200
    level spot check 1/10
    vary passes 1..100 at full
    vary check 1/100..1/100099 at spot
    """,
    exit_codes=(1,),
    seconds=120,
)
assert most_plans.stdout.endswith(
    "Mean workload: 99.9685% of pieces checked\n"
    "ACCEPTED: it meets the limit at every listed defect rate.\n\n"
    "Searching 10,000,000 plans.\n"
    "NONE: no plan in the range meets the limit at every listed defect rate.\n"
), most_plans.stdout

most_passes = run(
    """
    overlook 0%
    limit 1%
    rates 0% 50%
    level full check all passes 1000000
    level spot check 1/10
    """,
    seconds=120,
)
assert "to spot after 1,000,000 passes in a row" in most_passes.stdout, most_passes.stdout
assert "50%  100.0000%  50.0000%   50.0000%  0.0001%   0.0001%  met" in most_passes.stdout
assert "Mean workload: 55.0000% " in most_passes.stdout, most_passes.stdout
