"""Dodge's formula for a plan with two levels, which the scripts compare the program with.

It's exact if the rate and the chance of overlooking are Fractions, and quick if they're floats.
"""
from collections import namedtuple

Figures = namedtuple("Figures", "checked removed shipped escaped outgoing")


def unchecked_per_check(passes, one_in, rate, overlook):
    """Floats can tell plans apart by this, even if they all check practically everything."""
    return (one_in - 1) * (1 - rate * (1 - overlook)) ** passes


def figures(passes, one_in, rate, overlook):
    unchecked = unchecked_per_check(passes, one_in, rate, overlook)
    checked = 1 / (1 + unchecked)
    removed = checked * rate * (1 - overlook)

    # Taking what's removed from the rate would lose a tiny float.
    escaped = checked * rate * (unchecked + overlook)
    shipped = escaped + (1 - rate)
    return Figures(checked, removed, shipped, escaped, escaped and escaped / shipped)
