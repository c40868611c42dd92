import ./helpers { Drawn, Value, impedance_of, parts_from }
import ./parser

fn is_far(mine: Str, other: Str) -> Bool { strays(parser.parse(mine), parser.parse(other)) }

test "the limit is 25% of the size of mine, and exactly that is allowed" {
  expect not is_far("4(s + 1)", each("3(s + 1)", "4(s + 1)", "5(s + 1)"))
  expect is_far("4(s + 1)", each("2.999(s + 1)", "5.001(s + 1)"))
  expect is_far("3(s + 1)", "4(s + 1)")
}

test "phase counts, even if the sizes are the same" { expect is_far("s^2 + s + 1", "s^2 - s + 1") }

test "a gap at the lowest or the highest frequencies counts" {
  expect is_far("s + 1e-999", "s + 1.26e-999")
  expect is_far("1e-999 s + 1", "1.26e-999 s + 1")
  expect not is_far("s + 1", each("s + 1.25", "1.25s + 1"))
}

test "a frequency where mine alone is zero or infinite counts as a gap" {
  expect is_far("s^2 + 2", "s^2 + 1e-99 s + 2")
  expect is_far("1 / (s^2 + 2)", "1 / (s^2 + 1e-99 s + 2)")
}

type Decade = Int where -30 <= it <= 30
type Narrowness = Int where 0 <= it <= 30

table Peak     | height: Str    | is_over: Bool {
  just_under   | "1/4 - 1e-30"  | false
  at_the_limit | "1/4"          | false
  just_over    | "1/4 + 1e-30"  | true
  dip          | "-1/4"         | false
  deeper_dip   | "-1/4 - 1e-30" | true
  tall         | "100"          | true
}

test "a peak counts just if it's over 25%, however narrow it is and wherever it lies" (
  drawn: List<Drawn>,
  peak: Peak,
  center_squared: Value,
  decade: Decade,
  narrowness: Narrowness,
) {
  mine = impedance_of(parts_from(drawn, most: 4), Fraction(1))

  // A tuned circuit's response, which is 1 at its center and smaller everywhere else.
  tuned = "1 / (1 + 1e{narrowness} (s/(1e{decade}) + {center_squared}e{decade}/s))"
  expect is_far(mine, "{mine} * (1 + ({peak.height}) * {tuned})") == peak.is_over
}
