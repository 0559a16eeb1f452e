#!/usr/bin/env python3
"""Runs the searches that the owner has given a time limit."""
import os
import subprocess


def lightest(study, seconds):
    command = [os.environ["PROGRAM"], "-"]
    done = subprocess.run(
        command, input=study, capture_output=True, text=True, check=True, timeout=seconds
    )
    return done.stdout.split("The lightest acceptable plan in the range")[1]


IN_PPM = """
overlook 2%
limit 50ppm
rates 5ppm 10ppm 20ppm 50ppm 100ppm
level full check all passes 10000
level spot check 1/10
vary passes 1000..100000 at full
"""
assert "to spot after 22,838 passes" in lightest(IN_PPM, 30)
assert "to spot after 22,886 passes" in lightest(IN_PPM + "cover 0%..0.1%", 30)

BAD_PROCESS = """
overlook 5%
limit 1%
rates 5% 6% 7% 8% 10%
level full check all passes 100
level spot check 1/10
vary passes 1001..2000 at full
vary check 1/2..1/101 at spot
"""
found = lightest(BAD_PROCESS, 10)
assert "to spot after 1,001 passes" in found and " 1/101 " in found, found
