import ./helpers { Value }
import ./parser

// In lowest terms the bottom is a number above zero, so the top has the formula's sign.
fn dips(formula: Str) -> Bool { goes_negative(parser.parse(formula).top) }

test dips {
  "0"                     => false
  "-1"                    => true
  "s^3 + s"               => false
  "s^3 - 1e-99 s"         => true
  "1 - 1e-99 s"           => true
  "s^2 - s + 1"           => false
  "(s + 1)(s + 2)"        => false
  "(s - 1)(s - 2)"        => true
  "(s - 1)^2 (s^2 - 2)^4" => false
}

type Decade = Int where -40 <= it <= 40
type Narrowness = Int where 3 <= it <= 60

table Valley | floor: Str {
  above      | "+ 1"
  touching   | "+ 0"
  below      | "- 1"
}

test "a dip is found however narrow it is, and a touch or a near miss isn't one" (
  drawn: List<(Valley, Value, Decade, Narrowness)>,
) {
  // Each lies around the square root of a value, times a power of ten, and no two are in one place.
  var valleys = Map<(Value, Decade), (Valley, Narrowness)>()
  for (valley, value, decade, narrowness) in drawn.first_items(3) {
    valleys[(value, decade)] = (valley, narrowness)
  }

  var product = "1", has_dip = false
  for (value, decade), (valley, narrowness) in valleys {
    product.add("(((1e{decade} s)^2 - {value})^2 {valley.floor}e-{narrowness})")
    if valley == :below { has_dip = true }
  }

  expect dips(product) == has_dip
}
