import ./parser

fn peeled(formula: Str, end: End) -> Text {
  step = peel(parser.parse(formula), end)
  "{step.part.placement.name} {step.part.kind.name} {step.part.value}, leaving {step.remainder}"
}

test "each end gives a coil or a capacitor" {
  expect peeled("3/2 s + 4/s", :high) == "series coil 3/2, leaving 4 / s"
  expect peeled("3/2 s + 4/s", :low) == "series capacitor 1/4, leaving (3s) / 2"
  expect peeled("1 / (3/2 s + 4/s)", :high) == "shunt capacitor 3/2, leaving 4 / s"
  expect peeled("1 / (3/2 s + 4/s)", :low) == "shunt coil 1/4, leaving (3s) / 2"
}

test "the rest is an impedance, and there's none after the last part" {
  expect peel(parser.parse("1 / (2s + 1/(3s))"), :high).rest() == parser.parse("3s")
  expect peel(parser.parse("3s"), :high).rest() is none
  expect peel(parser.parse("3s"), :low).rest() is none
}

test "a step fails on a negative quotient, or one that isn't a part" {
  expect peeled("1/s - 2s", :high) fails :negative(Part { kind: :coil, placement: :series, .. })
  expect peeled("s^3 + s", :high) fails :wrong_slope(3)
  expect peeled("s + 1", :low) fails :wrong_slope(0)
}
