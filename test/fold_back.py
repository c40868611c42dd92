#!/usr/bin/env python3
"""Folds the printed parts lists back up with Python's own fractions, so that nothing of the
program's is trusted between the typed formula and the printed values."""
import math
import os
import re
import subprocess
from fractions import Fraction

OHMS, HERTZ = 50, 7.1e6
PREFIXES = dict(f=1e-15, p=1e-12, n=1e-9, u=1e-6, m=1e-3, k=1e3, M=1e6, G=1e9)
PART = re.compile(r"^([LC])\d+ +(series|shunt) +\w+ +(\S+) (\w?)[HF] .* (\S+) [HF]$", re.MULTILINE)


def folded(parts, s):
    load = None
    for letter, placement, value in reversed(parts):
        own = value * s if letter == "L" else 1 / (value * s)
        if load is None:
            load = own
        else:
            load = own + load if placement == "series" else 1 / (1 / own + 1 / load)
    return load


def read_parts(ladder):
    parts = []
    for letter, placement, scaled, prefix, exact in PART.findall(ladder):
        value = Fraction(exact)
        assert value > 0, ladder
        expected = float(value) * (OHMS if letter == "L" else 1 / OHMS) / (math.tau * HERTZ)
        assert abs(float(scaled) * PREFIXES.get(prefix, 1) / expected - 1) < 0.00051, ladder
        parts.append((letter, placement, value))
    return parts


def check(part_count, options, ladder_count):
    tanks = [(Fraction(k, 3), Fraction(k * k, 7)) for k in range(1, part_count // 2)]
    formula = "s + 1/s" + "".join(f" + {weight} s/(s^2 + {pole})" for weight, pole in tanks)
    command = [os.environ["PROGRAM"], formula, f"--ohms={OHMS}", f"--hertz={HERTZ}", *options]
    output = subprocess.run(command, check=True, capture_output=True, text=True).stdout
    ladders = [read_parts(ladder) for ladder in output.split("\nLadder ")[1:]]
    assert len(ladders) == len(set(map(tuple, ladders))) == ladder_count

    # Two ratios of degree n that agree at 2n + 1 points are the same.
    for s in map(Fraction, range(1, 2 * part_count + 2)):
        impedance = s + 1 / s + sum(weight * s / (s * s + pole) for weight, pole in tanks)
        for parts in ladders:
            assert len(parts) == part_count and folded(parts, s) == impedance, parts


check(12, ["--all"], 243)
check(32, [], 10)  # This only finishes if the search skips nearly all of its 14 million ladders.
check(40, ["--ends", "low"], 1)
check(100, ["--ends", "high"], 1)
