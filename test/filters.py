#!/usr/bin/env python3
"""Runs handbook filters through the built program, and checks what it prints with Python's own
fractions: the suggestions for rounded coefficients, the warning about a suggestion's response and
how soon it comes, the ladders with their loads, and the warning of a long search."""
import itertools
import math
import re
from fractions import Fraction

from program import misfit, printed_ladders, rating, read_rows, run

RESPONSE_WARNING = (
    "ladder: at some frequencies this suggestion is over 25% from your formula. "
    "Check its response before you build it.\n"
)


def folded(parts, load):
    """The top's and the bottom's coefficients from the constants up, with the last one made 1.
    A part is a letter, a placement and a value."""
    top, bottom = [load], [1]
    for letter, placement, value in reversed(parts):
        if placement == "shunt":
            top, bottom = bottom, top
        if (letter == "L") == (placement == "series"):
            added = [0] + [value * each for each in bottom]
        else:
            added, top, bottom = [each / value for each in bottom], [0] + top, [0] + bottom
        top = [a + b for a, b in itertools.zip_longest(top, added, fillvalue=0)]
        if placement == "shunt":
            top, bottom = bottom, top
    return normalized(top, bottom)


def normalized(top, bottom):
    return [[each / bottom[-1] for each in side] for side in (top, bottom)]


def written(sides, number=str):
    sums = [" + ".join(f"({number(c)})s^{k}" for k, c in enumerate(side) if c) for side in sides]
    return "({}) / ({})".format(*sums)


def read_ladder(text):
    """Returns the parts and the load, as `folded` takes them."""
    *parts, load = read_rows(text)
    assert load.letter == "R", text
    return [(part.letter, part.placement, part.value) for part in parts], load.value


def butterworth(order):
    return [2 * math.sin((2 * k + 1) * math.pi / (2 * order)) for k in range(order)], 1


def chebyshev(order):
    """With 0.5 dB of ripple. An even order has a load other than 1."""
    beta = -math.log(math.tanh(0.5 * math.log(10) / 40))
    gamma, a = math.sinh(beta / (2 * order)), butterworth(order)[0]
    values = [a[0] / gamma]
    for k in range(1, order):
        values.append(a[k - 1] * a[k] / (gamma**2 + math.sin(k * math.pi / order) ** 2) / values[-1])
    return values, 1 if order % 2 else math.tanh(beta / 4) ** -2


def handbook_filter(family, order, band, first, ohms=1, center=1):
    """`band` is "low", "high", or a band-pass filter's bandwidth over its center frequency."""
    values, load = family(order)
    parts = []
    for k, value in enumerate(values):
        in_series = (k % 2 == 0) == (first == "series")
        placement, (high, low) = ("series", "LC") if in_series else ("shunt", "CL")
        value *= (ohms if in_series else 1 / ohms) / (1 if band in ("low", "high") else band)
        if band != "high":
            parts.append((high, placement, value / center))
        if band != "low":
            parts.append((low, placement, 1 / (value * center)))
    return parts, ohms * (1 / load if in_series else load)


def check_suggestion(parts, load, factor=1, label="Z"):
    """Returns whether the rounded formula was refused, as nearly all are. If the label is "Y", the
    filter's admittance is entered."""
    options, way = (["--load=50"], 1) if label == "Z" else (["--load=50", "--admittance"], -1)
    exact = folded(parts, load)[::way]
    sides = [[Fraction(f"{each * factor:.4e}") for each in side] for side in exact]
    formula = written(sides)
    refused = run(formula, *options)
    if refused.returncode == 0:
        return False

    *_, distance, line = refused.stdout.splitlines()
    assert refused.returncode == 1 and line.startswith(f"{label}(s) = "), formula
    assert len(line) <= 300 or len(parts) > 7, line
    built = run(line, *options, "--top=1")
    assert built.returncode == 0, line

    mine, theirs = normalized(*sides), normalized(*folded(*read_ladder(built.stdout))[::way])
    assert [[c != 0 for c in side] for side in mine] == [[c != 0 for c in side] for side in theirs]
    percent = 100 * max(abs(b / a - 1) for a, b in zip(sum(mine, []), sum(theirs, [])) if a)
    last_digit = Fraction(1, 100)
    while percent < 10 * last_digit:
        last_digit /= 10
    stated = Fraction(re.search(r"within (\S+)% of yours", distance).group(1))
    assert stated == math.ceil(percent / last_digit) * last_digit <= Fraction(1, 10), formula
    return True


def at_frequency(sides, w):
    """The value at s = jw. The sums are exact, since a narrow filter's terms nearly cancel."""
    values = []
    for side in sides:
        real, imaginary = 0, 0
        for coefficient in reversed(side):
            real, imaginary = coefficient - imaginary * w, real * w
        values.append(complex(real, imaginary))
    return values[0] / values[1]


def check_warning(family, order, band, digits, label):
    """Sweeps a rounded band-pass filter and its suggestion across twice the band, and returns whether
    they're ever over 25% apart. There has to be a warning just if they are."""
    options, way = (["--load=1"], 1) if label == "Z" else (["--load=1", "--admittance"], -1)
    exact = folded(*handbook_filter(family, order, band, "series"))[::way]
    mine = [[Fraction(f"{each:.{digits - 1}e}") for each in side] for side in exact]
    refused = run(written(mine), *options)
    if "Rounding may be the cause" not in refused.stdout:  # One is promised for few of these.
        assert RESPONSE_WARNING not in refused.stderr, refused.args
        return None

    built = run(refused.stdout.splitlines()[-1], *options, "--top=1")
    theirs = folded(*read_ladder(built.stdout))[::way]

    sweep = (1 + Fraction(str(band)) * Fraction(step, 200) for step in range(-200, 201))
    strays = any(abs(at_frequency(theirs, w) / at_frequency(mine, w) - 1) > 0.25 for w in sweep)
    assert refused.stderr == (RESPONSE_WARNING if strays else ""), refused.args
    return strays


def check_ladders(parts, load, count):
    """Every ladder folds back exactly, its load is rated against 75 ohms, and the best are first."""
    formula = folded(parts, load)
    options = [written(formula), "--load=75", "--ohms=50", "--hertz=7.1M"]
    target = dict(to_drive=75, ohms=50, hertz=7_100_000)
    printed = printed_ladders(*options, "--all")
    order, seen = [], set()
    for text in printed:
        found, found_load = read_ladder(text)
        assert folded(found, found_load) == formula, text
        seen.add(tuple(frozenset(same) for _, same in itertools.groupby(found, lambda p: p[1])))

        rows = read_rows(text)
        times, way = misfit(rows[-1], **target)
        size = rows[-1].size
        assert size == "practical" if times <= 1 else size.endswith(f"too {way}"), text
        order.append(rating(rows, **target))
    assert len(printed) == len(seen) == count and order == sorted(order)

    best = printed_ladders(*options)
    assert [text.strip() for text in best] == [text.strip() for text in printed[:10]]

    turned = printed_ladders(written(formula[::-1]), *options[1:], "--all", "--admittance")
    assert turned == printed


def exact_band_pass(order):
    parts, _ = handbook_filter(chebyshev, order, 0.5, "series")
    return [(letter, placement, Fraction(f"{value:.2}")) for letter, placement, value in parts]


def check_promised_suggestions():
    """README.md says that a suggestion is found for each of these."""
    shapes = [(order, band) for order in range(1, 8) for band in ("low", "high")]
    shapes += [(order, band) for order in (1, 2, 3) for band in (0.1, 0.11, 0.15, 0.3, 1, 4)]
    refusals = sum(
        check_suggestion(*handbook_filter(family, order, band, first, ohms, center), factor, label)
        for family in (butterworth, chebyshev)
        for order, band in shapes
        for first in ("series", "shunt")
        for ohms, center, factor in [(1, 1, 1), (1, 1, 1.9), (600, 0.7, 3), (50, math.tau * 7.1e6, 1)]
        for label in "ZY"
    )
    assert refusals > 600, refusals


def check_longest_suggestions():
    """These have the most parts that a suggestion is looked for with."""
    for label in "ZY":
        assert check_suggestion(*handbook_filter(chebyshev, 20, "low", "shunt"), label=label)
        assert check_suggestion(*handbook_filter(butterworth, 10, 1, "series"), label=label)


def check_response_warnings():
    """Enough of these stray, and enough don't, to try the warning both ways."""
    warned = [
        check_warning(family, order, band, digits, label)
        for family in (butterworth, chebyshev)
        for order in (2, 3, 4, 5)
        for band in (0.005, 0.02, 0.05, 0.1, 0.3)
        for digits in (5, 10, 16)
        for label in "ZY"
    ]
    assert warned.count(True) > 30 and warned.count(False) > 30, warned


def check_comparison_is_prompt():
    """The comparison is prompt with the most parts, even if coefficients have thousands of digits."""
    rounded = written(folded(*handbook_filter(butterworth, 10, 1, "series")), "{:.4e}".format)
    scaled = run(rounded.replace("s", "(1e-300 s)"), "--load=1", timeout=20)
    assert "Rounding may be" in scaled.stdout and scaled.stderr == run(rounded, "--load=1").stderr


def check_long_search_warning():
    """The warning of a long search doesn't recommend one end, which would be refused."""
    long = run(written(folded(exact_band_pass(11), Fraction(1))), "--load=1", "--top=1")
    warning = "ladder: ranking 25653 ladders may take very long and use gigabytes of memory.\n"
    assert long.stderr == warning, long.stderr
    assert "1 of 25653 ladders of 22 parts and a load." in long.stdout

    # It's given even if the search turns out to be short, as it is when every part is practical.
    pairs = ["s/1000 + 1/(s/1000000)", "s/1000000 + 1/(s/1000)"] * 6
    short = run(" + 1/(".join(pairs[:11]) + " + 50" + ")" * 10, "--load=50", "--top=1")
    assert short.stderr == warning and short.returncode == 0, short.stderr
    assert short.stdout.endswith("Every part is practical, and the spread of values is 1x.\n")


check_promised_suggestions()
check_longest_suggestions()
check_response_warnings()
check_comparison_is_prompt()
check_ladders(exact_band_pass(3), Fraction(3, 2), 7)
check_ladders(exact_band_pass(6), Fraction(1), 141)
check_long_search_warning()
