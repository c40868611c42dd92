import big
import ./helpers { DrawnCircuit, Value, impedance_of }
import ./polynomial { Polynomial }

fn suggested(formula: Str, ends: Ends = :both, quantity: Quantity = :impedance) -> Text? {
  find(parser.parse(formula), quantity, ends)?.line
}

test "a suggestion is a continued fraction with short values" {
  expect suggested("(2s^2 + 1.000001s + 4) / (s^2 + 4s)") == "Z(s) = 1/(1s) + 1/(1/(0.5s) + 1/2)"
  expect suggested("(5e-17 s^2 + 2.500001e-8 s + 50) / (2e-9 s + 1)")
    == "Z(s) = 2.5e-8s + 1/(4e-11s + 1/50)"
}

test "an admittance gets the same circuit, written as an admittance" {
  expect suggested("(s^2 + 4s) / (2s^2 + 1.000001s + 4)", quantity: :admittance)
    == "Y(s) = 1/(1/(1s) + 1/(1/(0.5s) + 1/2))"
  expect suggested("(s + 1) / (s^2 + 1.000001s + 1)") == "Z(s) = 1/(1s + 1/(1s + 1))"
  expect suggested("(s^2 + 1.000001s + 1) / (s + 1)", quantity: :admittance)
    == "Y(s) = 1s + 1/(1s + 1)"
}

test "an admittance is fitted again if that circuit is too far from it" {
  formula = "(1.0025s^2 + s + 1) / (s + 1)"
  expect suggested("1/({formula})") == "Z(s) = 1/(1.0017s + 1/(1.0008s + 0.99917))"
  expect suggested(formula, quantity: :admittance) == "Y(s) = 1.0017s + 1/(1s + 0.99917)"
}

test "an admittance only gets a suggestion if its impedance does, and it's near enough too" {
  near_as_impedance = "(1.06s^2 + 1.5s + 2.13) / (1.06s^2 + 1.5s)"
  expect suggested("1/({near_as_impedance})") is not none
  expect suggested(near_as_impedance, quantity: :admittance) is none

  near_as_admittance = "(1.97s^2 + 2.77s) / (3.91s^2 + 2.77s + 3.88)"
  expect suggested("1/({near_as_admittance})") is none
  expect suggested(near_as_admittance, quantity: :admittance) is none
}

test "nothing is suggested that --ends would refuse" {
  band_pass = "(2s^4 + 2s^3 + 5.0001s^2 + 2.0001s + 2) / (s^3 + s^2 + s)"
  expect suggested(band_pass) is not none
  expect suggested(band_pass, each(:high, :low)) is none
  low_pass = "(2s^3 + 2s^2 + 2.0001s + 1) / (2s^2 + 2s + 1)"
  expect suggested(low_pass, :high) is not none and suggested(low_pass, :low) is none
}

test "the check takes 0.1% and no more, and only a line that's built" {
  refused = parser.parse("(s^2 + 1.001s + 1) / (s + 1)")
  expect checked("Z(s) = s + 1/(s + 1)", refused, :impedance, :both)?.distance == Fraction(1, 1001)
  expect checked("s + 1", parser.parse("1000/999 s + 1"), :impedance, :both)?.distance
    == Fraction(1, 1000)
  expect checked("s + 1", parser.parse("1.0010011s + 1"), :impedance, :both) is none
  expect checked("(s^2 + 1.0011s + 1) / (s + 1)", refused, :impedance, :both) is none
  expect checked("Z(s) = s + 1/(s + 1", refused, :impedance, :both) is none
}

test "an admittance's distance isn't its impedance's" {
  (mine, other) = ("(1.0004s^2 + 0.9996s + 1) / (s + 1)", "s + 1/(s + 1)")
  expect checked("Y(s) = {other}", parser.parse(mine), :admittance, :both)?.distance
    == Fraction(4, 9996)
  expect checked("Z(s) = 1/({other})", parser.parse("1/({mine})"), :impedance, :both)?.distance
    == Fraction(8, 9996)
  expect checked("Z(s) = {other}", parser.parse(mine), :admittance, :both) is none
}

test "nothing is suggested if a value needs an exponent that can't be entered" {
  expect suggested("1e999 * (s^2 + 1.0001s + 1) / (s + 1)") is not none
  expect suggested("1e999 * 1e9 * (s^2 + 1.0001s + 1) / (s + 1)") is none
}

fn with_five_digits(polynomial: Polynomial) -> Text {
  var terms = List<Text>()
  for power, coefficient in polynomial.coefficients {
    size = Fraction.of(coefficient, big.Integer.from_int(1)) else continue
    terms.push("{units.decimal(size, 5)} s^{power}")
  }

  terms.join(" + ")
}

test "any ladder of up to seven parts is found again from five-digit coefficients" (
  drawn: DrawnCircuit,
  load: Value,
) {
  parts = drawn.parts(most: 7)
  exact = parser.parse(impedance_of(parts, Fraction(load)))
  rounded = "({with_five_digits(exact.top)}) / ({with_five_digits(exact.bottom)})"
  if built_formula(rounded, :impedance, :both) is none {
    expect suggested(rounded) is some(line) and line.size <= 300
    expect suggested("1/({rounded})", quantity: :admittance) is some(turned) and turned.size <= 300
  }
}
