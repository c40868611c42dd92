import ./circuit { Kind }
import ./filter { Filter }
import ./parser
import ./reactance { Reactance }
import ./scale { Scale }
import ./search

fn best(formula: Str) -> Ladder {
  search.best_ladders(:lossless(Reactance(parser.parse(formula))), :high, Target {}, 1)[0]
}

fn last_line(formula: Str, scale: Scale = Scale {}) -> Text {
  lines = describe(1, best(formula), Target { scale }, shows_steps: false).lines()
  lines[lines.size - 1]
}

test "the last line gives the worst part's excess, and then the spread" {
  expect last_line("s") == "The worst part is 10x out of range, and the spread of values is 1x."

  // The coils are 2 H and 6 H, and the capacitor is 1 uF.
  expect last_line("2s + 1/(1e-6s + 1/(6s))")
    == "The worst part is 60x out of range, and the spread of values is 3x."

  // The coils are 1 mH and 4 mH, and the capacitors are 2 pF and 10 pF.
  expect last_line("1e-3s + 1/(2e-12s + 1/(4e-3s + 1/(1e-11s)))")
    == "The worst part is 5x out of range, and the spread of values is 20x."
}

test "the last line is about the scaled values" {
  formula = "2s + 1/(s + 1/(6s))"
  expect last_line(formula, Scale { ohms: Fraction(50), hertz: Fraction(1_000_000) })
    == "Every part is practical, and the spread of values is 3x."
  expect last_line(formula, Scale { ohms: Fraction(1000) })
    == "The worst part is 60,000x out of range, and the spread of values is 3x."
}

test "each part says how far out of range it is, and which way" {
  expect parts_list(best("0.3s + 1/(2e-12s + 1/(25e-9s + 1/(1e-9s)))").parts, none, Target {}) == [
    "Part  Placed  End   Value   Size          Exact, unscaled",
    "L1    series  high  300 mH  3x too large  3/10 H",
    "C2    shunt   high  2 pF    5x too small  1/500000000000 F",
    "L3    series  high  25 nH   4x too small  1/40000000 H",
    "C4    shunt   high  1 nF    practical     1/1000000000 F",
  ]
}

test "a part that's barely out of range is called that" {
  expect parts_list(best("0.1000001s").parts, none, Target {})[1]
    == "L1    series  high  100 mH  barely too large  1000001/10000000 H"
  expect last_line("0.1000001s")
    == "The worst part is barely out of range, and the spread of values is 1x."
}

test "however little a part is past a limit, what's printed says that it's past" {
  kind = each(Kind.all)
  range = rating.practical_range(kind)
  million = 1_000_000
  times = Fraction(million + each(1, 49, 50, 499, 500, 501, 1000, million), million)
  (value, way) = if each(true, false) {
    (range.largest.times(times), "too large")
  } else {
    (range.smallest.over(times), "too small")
  }

  parts = [Part { kind, placement: :series, value }]
  for (line, words) in [
    (parts_list(parts, none, Target {})[1], way),
    (verdict(parts, none, Target {}), "out of range"),
  ] {
    (before, some(_)) = line.cut_text(" {words}") else panic("{line} doesn't say {words}")
    amount = before.words().last() else ""
    if amount == "barely" {
      expect times.is_below(Fraction(1001, 1000))
    } else {
      expect units.parse(amount.trim_suffix("x")) is some(shown) and Fraction(1).is_below(shown)
    }
  }
}

test "the note names each scale that was given, and suggests one only when it's needed" {
  expect scale_note(best("s"), Target { scale: Scale { ohms: Fraction(1200) } })
    == "Scaled from 1 ohm to 1.2 kohm."
  expect scale_note(best("s"), Target { scale: Scale { hertz: Fraction(7_012_345) } })
    == "Scaled from 1 rad/s to 7.012345 MHz."
  expect scale_note(best("s"), Target {}) is some(note) and note.contains("scale it with --ohms")
  expect scale_note(best("0.1s"), Target {}) is none
}

fn loaded(formula: Str) -> Ladder {
  search.best_ladders(:loaded(Filter(parser.parse(formula), :both)), :both, Target {}, 1)[0]
}

test "the load is listed last, and is out of range like any part" {
  ladder = loaded("s/1000 + 19/2")
  (wanted, size, worst) = each(
    (Fraction(10), "practical", "Every part is practical"),
    (Fraction(20), "2x too small", "The worst part is 2x out of range"),
    (Fraction(100_001, 10_000), "barely too small", "The worst part is barely out of range"),
  )
  lines = describe(1, ladder, Target { to_drive: wanted }, shows_steps: false).lines().last_items(2)
  expect lines[0].words().list().join(" ") == "R2 load - 9.5 ohm {size} 19/2 ohm"
  expect lines[1] == "{worst}, and the spread of values is 1x."
  expect (scale_note(ladder, Target { to_drive: wanted }) is none) == (size == "practical")
}

test "the continued fraction has the load as an impedance or an admittance, like the last part" {
  formula = each("2s + 3/4", "1/(2s + 3/4)", "1/s + 1/(2/s + 5)", "1/(s + 1/(1/(2s) + 5))")
  expect describe(1, loaded(formula), Target {}, shows_steps: false).lines()[1]
    == "Z(s) = {formula}"
}

test "the steps end with a line for the load" {
  expect describe(1, loaded("1/(2s + 3/4)"), Target {}, shows_steps: true).lines().last_items(4)
    == [
      "  Step 1, high end: divide the admittance 1/Z = (8s + 3) / 4",
      "    quotient   2s, so shunt capacitor C1 = 2 F",
      "    remainder  3 / 4",
      "  What's left is Z = 4/3, so load R2 = 4/3 ohm",
    ]
}
