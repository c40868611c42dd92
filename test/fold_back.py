#!/usr/bin/env python3
"""Reads the printed ladders back and checks them with Python's own fractions, so that nothing of
the program's is trusted between the typed formula and what's printed."""
import math
import os
import re
import subprocess
from collections import namedtuple
from fractions import Fraction

PREFIXES = dict(f=1e-15, p=1e-12, n=1e-9, u=1e-6, m=1e-3, k=1e3, M=1e6, G=1e9)
PRACTICAL = dict(L=("100e-9", "100e-3"), C=("10e-12", "10e-6"))
ROW = re.compile(
    r"^([LC])(\d+) +(series|shunt) +(high|low) +(\S+ \w?[HF]) +(\S.*?) +(\S+) [HF]$", re.MULTILINE
)
VERDICT = re.compile(
    r"^(?:Every part is practical|The worst part is (\S+) out of range), "
    r"and the spread of values is (\S+)\.$",
    re.MULTILINE,
)

# `value` is exact and unscaled. `shown` and `size` are the text in the columns Value and Size.
Part = namedtuple("Part", "letter placement end value shown size")


def folded(parts, s):
    load = None
    for part in reversed(parts):
        own = part.value * s if part.letter == "L" else 1 / (part.value * s)
        if load is None:
            load = own
        else:
            load = own + load if part.placement == "series" else 1 / (1 / own + 1 / load)
    return load


def is_rounded(written, exact):
    """Whether a figure such as "530.5 pF" or "32,200x" is right to four digits."""
    number, prefix = re.fullmatch(r"([\d.,e-]+)(?:x| (\w?)[HF])", written).groups()
    return abs(float(number.replace(",", "")) * PREFIXES.get(prefix, 1) / exact - 1) < 0.00051


def read_parts(ladder):
    parts = []
    for letter, number, placement, end, shown, size, exact in ROW.findall(ladder):
        assert int(number) == len(parts) + 1 and Fraction(exact) > 0, ladder
        assert (end == "high") == ((letter, placement) in [("L", "series"), ("C", "shunt")]), ladder
        parts.append(Part(letter, placement, end, Fraction(exact), shown, size))
    return parts


def check_diagram(ladder, parts):
    """Reads each part's kind and placement from the symbols in the column under its name."""
    drawn = []
    for block in ladder.split("\n\n")[1:-1]:
        names, values, top, _, rung, _, bottom = [row.ljust(80) for row in block.split("\n")]
        assert len(top) == 80 and re.fullmatch(r"[o>][-+]+>? *", bottom), ladder
        for name, shown in zip(re.finditer(r"\S+", names), re.findall(r"\S+ \S+", values)):
            under = slice(name.start() - 1, name.end() + 1)
            on_rail, on_rung = top[under].strip("- "), rung[under].strip()
            symbol = {
                ("UUUU", ""): ("L", "series"),
                ("||", ""): ("C", "series"),
                ("+", ")"): ("L", "shunt"),
                ("+", "==="): ("C", "shunt"),
            }[on_rail, on_rung]
            drawn.append((name.group(), *symbol, shown))
    assert drawn == [
        (f"{part.letter}{number}", part.letter, part.placement, part.shown)
        for number, part in enumerate(parts, 1)
    ], ladder

    # The rails are joined behind a last part in series, and only there.
    assert rung.rstrip().endswith("|") == (parts[-1].placement == "series"), ladder


def checked_rating(ladder, parts, ohms, hertz):
    """Returns the excess and the spread, as README.md defines them, and checks the printed ones."""
    excess, spread = 1, 1
    for part in parts:
        ohms_factor = ohms if part.letter == "L" else Fraction(1, ohms)
        scaled = part.value * ohms_factor / (Fraction(math.tau) * hertz)
        assert is_rounded(part.shown, scaled), ladder
        smallest, largest = map(Fraction, PRACTICAL[part.letter])
        times, way = max((smallest / scaled, "small"), (scaled / largest, "large"))
        if times > 1:
            written, _, words = part.size.partition(" ")
            assert is_rounded(written, times) and words == f"too {way}", ladder
        else:
            assert part.size == "practical", ladder
        excess = max(excess, times)
    for letter in "LC":
        values = [part.value for part in parts if part.letter == letter]
        spread *= max(values) / min(values)

    printed_excess, printed_spread = VERDICT.search(ladder).groups()
    assert printed_excess is None if excess == 1 else is_rounded(printed_excess, excess), ladder
    assert is_rounded(printed_spread, spread), ladder
    return excess, spread


def check(part_count, options, ladder_count, ohms=50, hertz=7_100_000):
    tanks = [(Fraction(k, 3), Fraction(k * k, 7)) for k in range(1, part_count // 2)]
    formula = "s + 1/s" + "".join(f" + {weight} s/(s^2 + {pole})" for weight, pole in tanks)
    command = [os.environ["PROGRAM"], formula, f"--ohms={ohms}", f"--hertz={hertz}", *options]
    output = subprocess.run(command, check=True, capture_output=True, text=True).stdout
    printed = [ladder.strip() for ladder in output.split("\nLadder ")[1:]]
    ladders = [read_parts(ladder) for ladder in printed]
    assert len(ladders) == len(set(map(tuple, ladders))) == ladder_count

    # Two ratios of degree n that agree at 2n + 1 points are the same.
    for s in map(Fraction, range(1, 2 * part_count + 2)):
        impedance = s + 1 / s + sum(weight * s / (s * s + pole) for weight, pole in tanks)
        for parts in ladders:
            assert len(parts) == part_count and folded(parts, s) == impedance, parts

    order = []
    for rank, (ladder, parts) in enumerate(zip(printed, ladders), 1):
        ends = [part.end for part in parts]
        form = "both ends" if len(set(ends)) == 2 else f"the {ends[0]} end"
        assert ladder.startswith(f"{rank}: from {form}"), ladder
        check_diagram(ladder, parts)
        order.append((*checked_rating(ladder, parts, ohms, hertz), ends))
    assert order == sorted(order)  # "high" sorts before "low", which is the rule for ties.


check(12, ["--all"], 243)
check(12, ["--all"], 243, ohms=600, hertz=440)  # This puts other parts out of range.
check(32, [], 10)  # This only finishes if the search skips nearly all of its 14 million ladders.
check(40, ["--ends", "low"], 1)
check(100, ["--ends", "high"], 1)
