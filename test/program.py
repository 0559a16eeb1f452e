"""Starts the built program, for the scripts in this folder."""
import os
import resource
import subprocess
import sys

# Exact figures run to many thousands of digits.
if hasattr(sys, "set_int_max_str_digits"):
    sys.set_int_max_str_digits(0)


def run(study, *options, exit_codes=(0,), seconds=None):
    """Runs the study, and expects it to end with one of these codes within this time."""
    command = [os.environ["PROGRAM"], "-", *options]
    done = subprocess.run(command, input=study, capture_output=True, text=True, timeout=seconds)
    assert done.returncode in exit_codes, f"exit {done.returncode}: {done.stderr}\n{study[:1000]}"
    return done


def cpu_seconds(study, exit_codes=(0,)):
    before = resource.getrusage(resource.RUSAGE_CHILDREN)
    run(study, exit_codes=exit_codes)
    after = resource.getrusage(resource.RUSAGE_CHILDREN)
    return after.ru_utime + after.ru_stime - before.ru_utime - before.ru_stime
