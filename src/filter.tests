import ./fraction { Fraction }
import ./helpers { DrawnCircuit, Value, impedance_of, in_short }
import ./parser

fn parts_of(formula: Str, ends: Ends = :both) -> Text {
  in_short(Filter(parser.parse(formula), ends).parts)
}

test "low-pass, high-pass and band-pass filters divide down to a load" {
  expect parts_of("(2s^3 + 2s^2 + 2s + 1) / (2s^2 + 2s + 1)") == "series L 1, shunt C 2, series L 1"
  expect parts_of("(2s^2 + s + 4) / (s^2 + 4s)") == "series C 1, shunt L 1/2"
  expect parts_of("(2s^4 + 2s^3 + 5s^2 + 2s + 2) / (s^3 + s^2 + s)")
    == "series L 2, shunt C 1/3, series C 1/6, shunt L 9"
}

// Returns how many steps worked, and why what they left has no next part.
fn leftover_in(formula: Str, ends: Ends = :both) -> (Size, Leftover)? {
  _ = Filter(parser.parse(formula), ends) catch :no_next_part(dead_end, leftover) {
    return (dead_end.done.size, leftover)
  }

  none
}

test "each failure is named, with the steps before it" {
  expect parts_of("50") fails :plain_resistor
  expect leftover_in("-50") is some((0, :negative_load))
  expect leftover_in("1/(s - 2)") is some((1, :negative_load))
  expect parts_of("s + 1 - 1/s") fails :negative_part(DeadEnd { done: [_], .. })
  expect leftover_in("s + (s + 2)/(s + 1)") is some((1, :no_pole))
  expect leftover_in("s^2") is some((0, :no_pole))
  expect leftover_in("s + 1/s + 1", :high) is some((1, :forbidden_end(:low)))
  expect leftover_in("s + 1/s + 1", :low) is some((1, :forbidden_end(:high)))
}

test "the low end is taken when the high end has no single pole" {
  expect leftover_in("s^2 + 1/s") is some((1, :no_pole))
  expect leftover_in("s^2 + 1/s", :high) is some((0, :forbidden_end(:low)))
}

test "a resonant trap is refused, and so is a second resistor" {
  expect leftover_in("s + s/(s^2 + 1) + 1") is some((1, :no_pole))
  expect leftover_in("s + 1 + 1/(s + 1)") is some((1, :no_pole))
}

test "any ladder of coils and capacitors with a load is accepted" (
  drawn: DrawnCircuit,
  top: Value,
  bottom: Value,
) {
  parts = drawn.parts(most: 12)
  formula = parser.parse(impedance_of(parts, Fraction(top, bottom)))
  expect reactance.has_resistance(formula)
  expect Filter(formula, :both).parts.size <= parts.size
}
