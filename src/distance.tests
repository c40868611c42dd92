import ./parser

fn from(mine: Str, other: Str) -> Fraction? { between(parser.parse(mine), parser.parse(other)) }

test "the distance is the largest difference, as a share of my coefficient" {
  expect from("(2s^2 + 4s + 1) / (s + 5)", "(2.002s^2 + 3.992s + 1) / (s + 5)") == Fraction(1, 500)
  expect from("s + 1/(s + 4)", "(s^2 + 4s + 1) / (s + 5)") == Fraction(1, 4)
  expect from("s + 5", "s + 4") == Fraction(1, 5)
  expect from("s + 4", "s - 4") == Fraction(2)
}

test "each bottom's highest coefficient is made 1 first" {
  expect from("(s^2 + 1) / (s + 1)", "(7s^2 + 7) / (7s + 14)") == Fraction(1)
  expect from("(s^2 + 1) / (s + 1)", "(s^2 + 1) / (2s + 1)") == Fraction(1, 2)
}

test "formulas with different powers of s have no distance, however small the extra term is" {
  with_more =
    each("(s^3 + 1e-99 s + 1) / s^2", "(1e-99 s^4 + s^3 + 1) / s^2", "(s^3 + 1) / (s^2 + 1e-99)")
  expect from("(s^3 + 1) / s^2", with_more) is none and from(with_more, "(s^3 + 1) / s^2") is none
  expect from("(s + 1) / (s^2 + s + 2)", "(s^2 + 2s + 1) / (s + 1.5)") is none
}
