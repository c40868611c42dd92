#!/usr/bin/env python3
"""Reads the printed ladders back and checks them with Python's own fractions, so that nothing of
the program's is trusted between the typed formula and what's printed."""
import math
import os
import re
import subprocess
from collections import namedtuple
from fractions import Fraction

PREFIXES = dict(f=1e-15, p=1e-12, n=1e-9, u=1e-6, m=1e-3, k=1e3, M=1e6, G=1e9)
PRACTICAL = dict(L=("100e-9", "100e-3"), C=("10e-12", "10e-6"))
ROW = re.compile(
    r"^([LC])(\d+) +(series|shunt) +(high|low) +(\S+ \w?[HF]) +(\S.*?) +(\S+) [HF]$", re.MULTILINE
)
VERDICT = re.compile(
    r"^(?:Every part is practical|The worst part is (\S+) out of range), "
    r"and the spread of values is (\S+)\.$",
    re.MULTILINE,
)

STEP = re.compile(
    r"^  Step (\d+), (high|low) end: divide the (impedance Z|admittance 1/Z) = (.*)\n"
    r"    quotient   (.*), so (series|shunt) (?:coil|capacitor) ([LC]\d+) = (\S+) [HF]\n"
    r"    remainder  (.*)$",
    re.MULTILINE,
)

# `value` is exact and unscaled. `shown` and `size` are the text in the columns Value and Size.
Part = namedtuple("Part", "letter placement end value shown size")


def folded(parts, s):
    behind = None
    for part in reversed(parts):
        own = part.value * s if part.letter == "L" else 1 / (part.value * s)
        if behind is None:
            behind = own
        else:
            behind = own + behind if part.placement == "series" else 1 / (1 / own + 1 / behind)
    return behind


def evaluated(formula, s):
    """The value of a formula as the program prints it, with whole coefficients."""
    assert re.fullmatch(r"[-+/^()s\d ]+", formula), formula
    python = re.sub(r"(\d)s", r"\1*s", formula).replace("^", "**")
    return eval(re.sub(r"\d+", r"Fraction(\g<0>)", python), dict(Fraction=Fraction, s=s))


def is_rounded(written, exact):
    """Whether a figure such as "530.5 pF" or "32,200x" is right to four digits."""
    number, prefix = re.fullmatch(r"([\d.,e-]+)(?:x| (\w?)[HF])", written).groups()
    return abs(float(number.replace(",", "")) * PREFIXES.get(prefix, 1) / exact - 1) < 0.00051


def is_excess(written, exact):
    """Whether a figure says how far out of range a part is. One that would round to 1x is a word."""
    if 1 < exact < Fraction("1.0005"):
        return written == "barely"
    return is_rounded(written, exact)


def read_parts(ladder):
    parts = []
    for letter, number, placement, end, shown, size, exact in ROW.findall(ladder):
        assert int(number) == len(parts) + 1 and Fraction(exact) > 0, ladder
        assert (end == "high") == ((letter, placement) in [("L", "series"), ("C", "shunt")]), ladder
        parts.append(Part(letter, placement, end, Fraction(exact), shown, size))
    return parts


def check_diagram(ladder, parts):
    """Reads each part's kind and placement from the symbols in the column under its name."""
    drawn = []
    for block in ladder.split("\n\n")[1:-1]:
        names, values, top, _, rung, _, bottom = [row.ljust(80) for row in block.split("\n")]
        assert len(top) == 80 and re.fullmatch(r"[o>][-+]+>? *", bottom), ladder
        for name, shown in zip(re.finditer(r"\S+", names), re.findall(r"\S+ \S+", values)):
            under = slice(name.start() - 1, name.end() + 1)
            on_rail, on_rung = top[under].strip("- "), rung[under].strip()
            symbol = {
                ("UUUU", ""): ("L", "series"),
                ("||", ""): ("C", "series"),
                ("+", ")"): ("L", "shunt"),
                ("+", "==="): ("C", "shunt"),
            }[on_rail, on_rung]
            drawn.append((name.group(), *symbol, shown))
    assert drawn == [
        (f"{part.letter}{number}", part.letter, part.placement, part.shown)
        for number, part in enumerate(parts, 1)
    ], ladder

    # The rails are joined behind a last part in series, and only there.
    assert rung.rstrip().endswith("|") == (parts[-1].placement == "series"), ladder


def checked_rating(ladder, parts, ohms, hertz):
    """Returns the excess and the spread, as README.md defines them, and checks the printed ones."""
    excess, spread = 1, 1
    for part in parts:
        ohms_factor = ohms if part.letter == "L" else Fraction(1, ohms)
        scaled = part.value * ohms_factor / (Fraction(math.tau) * hertz)
        assert is_rounded(part.shown, scaled), ladder
        smallest, largest = map(Fraction, PRACTICAL[part.letter])
        times, way = max((smallest / scaled, "small"), (scaled / largest, "large"))
        if times > 1:
            written, _, words = part.size.partition(" ")
            assert is_excess(written, times) and words == f"too {way}", ladder
        else:
            assert part.size == "practical", ladder
        excess = max(excess, times)
    for letter in "LC":
        values = [part.value for part in parts if part.letter == letter]
        spread *= max(values) / min(values)

    printed_excess, printed_spread = VERDICT.search(ladder).groups()
    assert printed_excess is None if excess == 1 else is_excess(printed_excess, excess), ladder
    assert is_rounded(printed_spread, spread), ladder
    return excess, spread


def check_steps(steps, parts, s):
    """Each division starts from what the one before it left, and gives the ladder's own part."""
    found = STEP.findall(steps)
    assert len(found) == len(parts), steps
    left, left_placement = folded(parts, s), "series"
    for index, (step, part) in enumerate(zip(found, parts), 1):
        number, end, divided, dividend, quotient, placement, name, value, remainder = step
        assert (int(number), end, placement) == (index, part.end, part.placement), steps
        assert (name, Fraction(value)) == (f"{part.letter}{index}", part.value), steps
        assert divided.startswith("impedance") == (placement == "series"), steps
        whole = left if placement == left_placement else 1 / left
        own = folded([part], s) if placement == "series" else 1 / folded([part], s)
        left, left_placement = whole - own, placement
        printed = [evaluated(each, s) for each in (dividend, quotient, remainder)]
        assert printed == [whole, own, left], steps
    assert remainder == "0", steps


def tanks_of(part_count):
    return [(Fraction(k, 3), Fraction(k * k, 7)) for k in range(1, (part_count + 1) // 2)]


def run(part_count, options, ohms=50, hertz=7_100_000):
    """Returns the text of each ladder, for a formula that has this many parts."""
    formula = "s" if part_count % 2 else "s + 1/s"
    formula += "".join(f" + {weight} s/(s^2 + {pole})" for weight, pole in tanks_of(part_count))
    command = [os.environ["PROGRAM"], formula, f"--ohms={ohms}", f"--hertz={hertz}", *options]
    output = subprocess.run(command, check=True, capture_output=True, text=True).stdout
    return [ladder.strip() for ladder in output.split("\nLadder ")[1:]]


def check(part_count, options, ladder_count, ohms=50, hertz=7_100_000):
    printed = run(part_count, options, ohms, hertz)
    ladders = [read_parts(ladder) for ladder in printed]
    assert len(ladders) == len(set(map(tuple, ladders))) == ladder_count

    # Two ratios of degree n that agree at 2n + 1 points are the same.
    for s in map(Fraction, range(1, 2 * part_count + 2)):
        entered = s if part_count % 2 else s + 1 / s
        entered += sum(weight * s / (s * s + pole) for weight, pole in tanks_of(part_count))
        impedance = 1 / entered if "--admittance" in options else entered
        for parts in ladders:
            assert len(parts) == part_count and folded(parts, s) == impedance, parts

    order = []
    for rank, (ladder, parts) in enumerate(zip(printed, ladders), 1):
        ends = [part.end for part in parts]
        form = "both ends" if len(set(ends)) == 2 else f"the {ends[0]} end"
        assert ladder.startswith(f"{rank}: from {form}"), ladder
        if "--steps" in options:
            ladder, steps = ladder.rsplit("\n\n", 1)
            check_steps(steps, parts, Fraction(1009, 13))
        check_diagram(ladder, parts)
        order.append((*checked_rating(ladder, parts, ohms, hertz), ends))
    assert order == sorted(order)  # "high" sorts before "low", which is the rule for ties.


check(12, ["--all"], 243)
check(13, ["--all"], 486, ohms=600, hertz=440)  # This scale puts other parts out of range.
check(16, ["--steps"], 10)
check(32, [], 10)  # This only finishes if the search skips nearly all of its 14 million ladders.
check(40, ["--ends", "low"], 1)
check(100, ["--ends", "high"], 1)
check(12, ["--admittance", "--all", "--steps"], 243)
check(100, ["--admittance", "--ends", "high"], 1)

# A search that skips most of the ladders finds the same best ones as one that skips none.
everything = run(16, ["--all"])
assert len(everything) == 3**7 and run(16, ["--top", "50"]) == everything[:50]
