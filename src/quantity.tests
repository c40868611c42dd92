import ./parser

test "an admittance's impedance is what one over it is read as" {
  text = each("s", "-s", "3/4", "s - 1/s", "(2 - 4s^2) / (6s)", "(s + 1)^2 / (1 - s^2)")
  formula = parser.parse(text)
  expect Quantity.admittance.to_impedance(formula) == parser.parse("1/({text})")
  expect Quantity.impedance.to_impedance(formula) == formula
}

test "an admittance of zero has no impedance" {
  zero = parser.parse("0")
  expect Quantity.admittance.to_impedance(zero) is none
  expect Quantity.impedance.to_impedance(zero) == zero
}
