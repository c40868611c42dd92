#!/usr/bin/env python3
"""Reads the printed ladders back and checks them with Python's own fractions, so that nothing of
the program's is trusted between the typed formula and what's printed."""
import re
from fractions import Fraction

from program import misfit, printed_ladders, rating, read_rows, scaled

PREFIXES = dict(f=1e-15, p=1e-12, n=1e-9, u=1e-6, m=1e-3, k=1e3, M=1e6, G=1e9)
VERDICT = re.compile(
    r"^(?:Every part is practical|The worst part is (\S+) out of range), "
    r"and the spread of values is (\S+)\.$",
    re.MULTILINE,
)

STEP = re.compile(
    r"^  Step (\d+), (high|low) end: divide the (impedance Z|admittance 1/Z) = (.*)\n"
    r"    quotient   (.*), so (series|shunt) (?:coil|capacitor) ([LC]\d+) = (\S+) [HF]\n"
    r"    remainder  (.*)$",
    re.MULTILINE,
)


def folded(parts, s):
    behind = None
    for part in reversed(parts):
        own = part.value * s if part.letter == "L" else 1 / (part.value * s)
        if behind is None:
            behind = own
        else:
            behind = own + behind if part.placement == "series" else 1 / (1 / own + 1 / behind)
    return behind


def evaluated(formula, s):
    """The value of a formula as the program prints it, with whole coefficients."""
    assert re.fullmatch(r"[-+/^()s\d ]+", formula), formula
    python = re.sub(r"(\d)s", r"\1*s", formula).replace("^", "**")
    return eval(re.sub(r"\d+", r"Fraction(\g<0>)", python), dict(Fraction=Fraction, s=s))


def is_rounded(written, exact):
    """Whether a figure such as "530.5 pF" or "32,200x" is right to four digits."""
    number, prefix = re.fullmatch(r"([\d.,e-]+)(?:x| (\w?)[HF])", written).groups()
    return abs(float(number.replace(",", "")) * PREFIXES.get(prefix, 1) / exact - 1) < 0.00051


def is_excess(written, exact):
    """Whether a figure says how far out of range a part is. One that would round to 1x is a word."""
    if 1 < exact < Fraction("1.0005"):
        return written == "barely"
    return is_rounded(written, exact)


def check_diagram(ladder, parts):
    """Reads each part's kind and placement from the symbols in the column under its name."""
    drawn = []
    for block in ladder.split("\n\n")[1:-1]:
        names, values, top, _, rung, _, bottom = [row.ljust(80) for row in block.split("\n")]
        assert len(top) == 80 and re.fullmatch(r"[o>][-+]+>? *", bottom), ladder
        for name, shown in zip(re.finditer(r"\S+", names), re.findall(r"\S+ \S+", values)):
            under = slice(name.start() - 1, name.end() + 1)
            on_rail, on_rung = top[under].strip("- "), rung[under].strip()
            symbol = {
                ("UUUU", ""): ("L", "series"),
                ("||", ""): ("C", "series"),
                ("+", ")"): ("L", "shunt"),
                ("+", "==="): ("C", "shunt"),
            }[on_rail, on_rung]
            drawn.append((name.group(), *symbol, shown))
    assert drawn == [
        (f"{part.letter}{number}", part.letter, part.placement, part.shown)
        for number, part in enumerate(parts, 1)
    ], ladder

    # The rails are joined behind a last part in series, and only there.
    assert rung.rstrip().endswith("|") == (parts[-1].placement == "series"), ladder


def checked_rating(ladder, parts, ohms, hertz):
    """Returns the excess and the spread, as README.md defines them, and checks the printed ones."""
    for part in parts:
        assert is_rounded(part.shown, scaled(part, ohms, hertz)), ladder
        times, way = misfit(part, ohms, hertz)
        if times > 1:
            written, _, words = part.size.partition(" ")
            assert is_excess(written, times) and words == f"too {way}", ladder
        else:
            assert part.size == "practical", ladder

    excess, spread = rating(parts, ohms, hertz)
    printed_excess, printed_spread = VERDICT.search(ladder).groups()
    assert printed_excess is None if excess == 1 else is_excess(printed_excess, excess), ladder
    assert is_rounded(printed_spread, spread), ladder
    return excess, spread


def check_steps(steps, parts, s):
    """Each division starts from what the one before it left, and gives the ladder's own part."""
    found = STEP.findall(steps)
    assert len(found) == len(parts), steps
    left, left_placement = folded(parts, s), "series"
    for index, (step, part) in enumerate(zip(found, parts), 1):
        number, end, divided, dividend, quotient, placement, name, value, remainder = step
        assert (int(number), end, placement) == (index, part.end, part.placement), steps
        assert (name, Fraction(value)) == (f"{part.letter}{index}", part.value), steps
        assert divided.startswith("impedance") == (placement == "series"), steps
        whole = left if placement == left_placement else 1 / left
        own = folded([part], s) if placement == "series" else 1 / folded([part], s)
        left, left_placement = whole - own, placement
        printed = [evaluated(each, s) for each in (dividend, quotient, remainder)]
        assert printed == [whole, own, left], steps
    assert remainder == "0", steps


def tanks_of(part_count):
    return [(Fraction(k, 3), Fraction(k * k, 7)) for k in range(1, (part_count + 1) // 2)]


def ladders_for(part_count, options, ohms=50, hertz=7_100_000):
    """Returns the text of each ladder, for a formula that has this many parts."""
    formula = "s" if part_count % 2 else "s + 1/s"
    formula += "".join(f" + {weight} s/(s^2 + {pole})" for weight, pole in tanks_of(part_count))
    printed = printed_ladders(formula, f"--ohms={ohms}", f"--hertz={hertz}", *options)
    return [ladder.strip() for ladder in printed]


def check(part_count, options, ladder_count, ohms=50, hertz=7_100_000):
    printed = ladders_for(part_count, options, ohms, hertz)
    ladders = [read_rows(ladder) for ladder in printed]
    assert len(ladders) == len(set(map(tuple, ladders))) == ladder_count

    # Two ratios of degree n that agree at 2n + 1 points are the same.
    for s in map(Fraction, range(1, 2 * part_count + 2)):
        entered = s if part_count % 2 else s + 1 / s
        entered += sum(weight * s / (s * s + pole) for weight, pole in tanks_of(part_count))
        impedance = 1 / entered if "--admittance" in options else entered
        for parts in ladders:
            assert len(parts) == part_count and folded(parts, s) == impedance, parts

    order = []
    for rank, (ladder, parts) in enumerate(zip(printed, ladders), 1):
        ends = [part.end for part in parts]
        form = "both ends" if len(set(ends)) == 2 else f"the {ends[0]} end"
        assert ladder.startswith(f"{rank}: from {form}"), ladder
        if "--steps" in options:
            ladder, steps = ladder.rsplit("\n\n", 1)
            check_steps(steps, parts, Fraction(1009, 13))
        check_diagram(ladder, parts)
        order.append((*checked_rating(ladder, parts, ohms, hertz), ends))
    assert order == sorted(order)  # "high" sorts before "low", which is the rule for ties.


check(12, ["--all"], 243)
check(13, ["--all"], 486, ohms=600, hertz=440)  # This scale puts other parts out of range.
check(16, ["--steps"], 10)
check(32, [], 10)  # This only finishes if the search skips nearly all of its 14 million ladders.
check(40, ["--ends", "low"], 1)
check(100, ["--ends", "high"], 1)
check(12, ["--admittance", "--all", "--steps"], 243)
check(100, ["--admittance", "--ends", "high"], 1)

# A search that skips most of the ladders finds the same best ones as one that skips none.
everything = ladders_for(16, ["--all"])
assert len(everything) == 3**7 and ladders_for(16, ["--top", "50"]) == everything[:50]
