import ./fraction { Fraction }
import ./helpers { Drawn, Value, impedance_of, in_short }
import ./parser

fn parts_of(formula: Str, ends: Ends = :both) -> Text {
  in_short(Filter(parser.parse(formula), ends).parts)
}

test "low-pass, high-pass and band-pass filters divide down to a load" {
  expect parts_of("(2s^3 + 2s^2 + 2s + 1) / (2s^2 + 2s + 1)") == "series L 1, shunt C 2, series L 1"
  expect parts_of("(2s^2 + s + 4) / (s^2 + 4s)") == "series C 1, shunt L 1/2"
  expect parts_of("(2s^4 + 2s^3 + 5s^2 + 2s + 2) / (s^3 + s^2 + s)")
    == "series L 2, shunt C 1/3, series C 1/6, shunt L 9"
}

test "each failure is named, with the steps before it" {
  expect parts_of("50") fails :plain_resistor
  expect parts_of("-50") fails :step_failed([], _, :negative_load)
  expect parts_of("1/(s - 2)") fails :step_failed([_], _, :negative_load)
  expect parts_of("s + 1 - 1/s") fails :step_failed([_], _, :negative_part(_))
  expect parts_of("s + (s + 2)/(s + 1)") fails :step_failed([_], _, :no_pole)
  expect parts_of("s^2") fails :step_failed([], _, :no_pole)
  expect parts_of("s + 1/s + 1", :high) fails :step_failed([_], _, :forbidden_end(:low))
  expect parts_of("s + 1/s + 1", :low) fails :step_failed([_], _, :forbidden_end(:high))
}

test "the low end is taken when the high end has no single pole" {
  expect parts_of("s^2 + 1/s") fails :step_failed([_], _, :no_pole)
  expect parts_of("s^2 + 1/s", :high) fails :step_failed([], _, :forbidden_end(:low))
}

test "a resonant trap is refused, and so is a second resistor" {
  expect parts_of("s + s/(s^2 + 1) + 1") fails :step_failed([_], _, :no_pole)
  expect parts_of("s + 1 + 1/(s + 1)") fails :step_failed([_], _, :no_pole)
}

test "any ladder of coils and capacitors with a load is accepted" (
  first: Drawn,
  others: List<Drawn>,
  top: Value,
  bottom: Value,
) {
  parts = ([first] + others.first_items(11)).map(each => each.part())
  formula = parser.parse(impedance_of(parts, Fraction(top, bottom)))
  expect reactance.has_resistance(formula)
  expect Filter(formula, :both).parts.size <= parts.size
}
