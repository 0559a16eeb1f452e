#!/usr/bin/env python3
"""Checks that the work is about in proportion to the passes, the checks to try and the rates."""
import os
import resource
import subprocess

# Work in proportion grows 8 times, and work in proportion to the square grows 64 times.
SCALE = 8
MOST_GROWTH = 28


def study(rates=8, passes=2000, checks=0):
    return f"""
        overlook 5%
        limit 0.25%
        rates {" ".join(f"{37 * step}ppm" for step in range(1, rates + 1))}
        level screening check all passes {passes}
        level spot check 1/10
        {f"vary check 1/1..1/{checks} at spot" if checks else ""}
    """


def cpu_seconds(text):
    before = resource.getrusage(resource.RUSAGE_CHILDREN)
    subprocess.run(
        [os.environ["PROGRAM"], "-"], input=text, text=True, stdout=subprocess.DEVNULL, check=True
    )
    after = resource.getrusage(resource.RUSAGE_CHILDREN)
    return after.ru_utime + after.ru_stime - before.ru_utime - before.ru_stime


def growth(name, size):
    return cpu_seconds(study(**{name: SCALE * size})) / cpu_seconds(study(**{name: size}))


for name, size in [("passes", 10000), ("checks", 1000), ("rates", 40)]:
    # A busy machine can slow any one run.
    least = min(growth(name, size) for _ in range(3))
    assert least < MOST_GROWTH, f"{SCALE} times the {name} take {least:.0f} times as long"
