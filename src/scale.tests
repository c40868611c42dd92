import math
import ./units

fn scaled(scale: Scale, kind: Kind, value: Int) -> Text {
  units.amount(scale.value_of(kind, Fraction(value)), kind.unit)
}

test "a handbook's values for 50 ohms and 1 MHz" {
  scale = Scale { ohms: Fraction(50), hertz: Fraction(1_000_000) }
  expect scaled(scale, :coil, 2) == "15.92 uH"
  expect scaled(scale, :capacitor, 1) == "3.183 nF"
}

test "either scale can be left out" {
  expect scaled(Scale {}, :coil, 2) == "2 H"
  expect scaled(Scale { ohms: Fraction(50) }, :capacitor, 1) == "20 mF"
  expect scaled(Scale { hertz: Fraction(1) }, :coil, 1) == "159.2 mH"
}

type Whole = Int where 1 <= it <= 1_000_000_000

fn to_float(value: Fraction) -> F64 {
  value.top.divide_to_float(value.bottom) else panic("it's far inside a float's range")
}

test "a part's reactance at the new frequency is its old one times the ohms" (
  kind: Kind,
  value: Whole,
  ohms: Whole,
  hertz: Whole,
) {
  scale = Scale { ohms: Fraction(ohms), hertz: Fraction(hertz) }
  real = to_float(scale.value_of(kind, Fraction(value)))
  omega = math.tau * F64(hertz)
  (before, after) = if kind == :coil {
    (F64(value), omega * real)
  } else {
    (1.0 / F64(value), 1.0 / (omega * real))
  }

  expect (after / before / F64(ohms) - 1.0).abs() < 1e-14
}
