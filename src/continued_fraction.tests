import ./circuit { Kind }
import ./helpers { DrawnCircuit, Value, impedance_of }
import ./parser

fn part(kind: Kind, placement: Placement, top: Int, bottom: Int = 1) -> Part {
  Part { kind, placement, value: Fraction(top, bottom) }
}

test "an exact term leaves out a factor of 1, and has parentheses only around a multiple of s" {
  (top, bottom, high, low) =
    each((1, 1, "s", "1/s"), (3, 1, "3s", "1/(3s)"), (1, 2, "s/2", "2/s"), (3, 2, "3s/2", "2/(3s)"))
  expect Spelling.exact.term(part(:coil, :series, top, bottom)) == high
  expect Spelling.exact.term(part(:capacitor, :shunt, top, bottom)) == high
  expect Spelling.exact.term(part(:capacitor, :series, top, bottom)) == low
  expect Spelling.exact.term(part(:coil, :shunt, top, bottom)) == low
}

test "a load behind a shunt is turned over, in either spelling" {
  parts = [part(:coil, :series, 1, 2), part(:coil, :shunt, 2, 3)]
  expect written(parts, Fraction(3, 4), :impedance, :exact) == "s/2 + 1/(3/(2s) + 4/3)"
  expect written(parts, Fraction(3, 4), :impedance, :decimal(5))
    == "0.5s + 1/(1/(0.66667s) + 1/0.75)"
}

test "the decimal spelling keeps a value of 1" {
  expect written([part(:capacitor, :shunt, 1)], Fraction(1), :admittance, :decimal(5)) == "1s + 1/1"
}

test "any ladder's exact continued fraction is read back as its impedance or its admittance" (
  drawn: DrawnCircuit,
  ohms: Value?,
  quantity: Quantity,
) {
  parts = drawn.parts(most: 8)
  load = ohms.map(each => Fraction(each))
  expect quantity.to_impedance(parser.parse(written(parts, load, quantity, :exact)))
    == parser.parse(impedance_of(parts, load))
}
