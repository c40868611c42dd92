"""What the Python scripts share: running the built program, reading its lists of parts, and rating
them as README.md says. The arithmetic is Python's own, and none of the program's is trusted."""
import math
import os
import re
import subprocess
from collections import namedtuple
from fractions import Fraction

PRACTICAL = dict(L=("100e-9", "100e-3"), C=("10e-12", "10e-6"))
ROW = re.compile(
    r"^([LCR])(\d+) +(series|shunt|load) +(high|low|-) +(\S+ \w?(?:H|F|ohm)) +"
    r"(\S.*?) +(\S+) (?:H|F|ohm)$",
    re.MULTILINE,
)
ENDS = {
    ("L", "series"): "high",
    ("C", "shunt"): "high",
    ("C", "series"): "low",
    ("L", "shunt"): "low",
    ("R", "load"): "-",
}

# `value` is exact and unscaled. `shown` and `size` are the text in the columns Value and Size.
Row = namedtuple("Row", "letter placement end value shown size")


def run(formula, *options, timeout=None):
    command = [os.environ["PROGRAM"], formula, *options]
    return subprocess.run(command, capture_output=True, text=True, timeout=timeout)


def printed_ladders(formula, *options):
    """Returns the text of each ladder, for a formula that has to be built."""
    built = run(formula, *options)
    assert built.returncode == 0, built
    return built.stdout.split("\nLadder ")[1:]


def read_rows(ladder):
    """Returns a ladder's list of parts, which ends with the load if there is one."""
    rows = []
    for letter, number, placement, end, shown, size, exact in ROW.findall(ladder):
        assert int(number) == len(rows) + 1 and Fraction(exact) > 0, ladder
        assert end == ENDS[letter, placement], ladder
        rows.append(Row(letter, placement, end, Fraction(exact), shown, size))
    return rows


def scaled(row, ohms, hertz):
    """The real henries, farads or ohms."""
    if row.letter == "R":
        return row.value * ohms
    level = ohms if row.letter == "L" else Fraction(1, ohms)
    return row.value * level / (Fraction(math.tau) * hertz)


def misfit(row, ohms, hertz, to_drive=None):
    """How many times out of range it is, which is at most 1 if it's practical, and which way."""
    if row.letter == "R":
        smallest, largest = to_drive * Fraction("0.95"), to_drive * Fraction("1.05")
    else:
        smallest, largest = map(Fraction, PRACTICAL[row.letter])
    value = scaled(row, ohms, hertz)
    return max((smallest / value, "small"), (value / largest, "large"))


def rating(rows, ohms, hertz, to_drive=None):
    """Returns the worst part's excess, and the spread."""
    excess = max(1, *(misfit(row, ohms, hertz, to_drive)[0] for row in rows))
    spread = 1
    for letter in "LC":
        values = [row.value for row in rows if row.letter == letter]
        spread *= max(values) / min(values)
    return excess, spread
