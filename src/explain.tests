import ./parser
import ./reactance { Reactance }

fn explained(formula: Str) -> Text {
  impedance = parser.parse(formula)
  _ = Reactance(impedance) catch reason { return refusal(impedance, reason) }
  "it can be built"
}

test "a negative part is shown after the steps that led to it" {
  expect explained("(s^2 + 1)(s^2 + 2) / s(s^2 + 4)") == """
    This can't be built from coils and capacitors alone.

      passed  One of the top and bottom has only even powers of s, the other only odd.
      passed  At high frequencies, Z goes like s (a coil) or 1/s (a capacitor).
      passed  At low frequencies, Z goes like s (a coil) or 1/s (a capacitor).
      FAILED  Every division gives one positive part.

      Step 1, high end: divide the impedance Z = (s^4 + 3s^2 + 2) / (s^3 + 4s)
        quotient   s, so series coil L1 = 1 H
        remainder  (-s^2 + 2) / (s^3 + 4s)
      Step 2, high end: divide the admittance 1/Z = (-s^3 - 4s) / (s^2 - 2)
        quotient   -s, so shunt capacitor C2 = -1 F
        FAILED: no capacitor has a negative value.
    """
}

test "a step that gives no part is shown" {
  text = explained("(s^4 + s^2 + 1) / (s^3 + s)")
  expect text.contains("Step 2, high end: what's left is Z = 1 / (s^3 + s)\n")
  expect text.ends_with("it goes like 1/s^3, so the quotient isn't a coil or a capacitor.")
}

test "a test that fails comes after those that passed" {
  expect explained("(s + 1) / s") == """
    This can't be built from coils and capacitors alone.

      FAILED  One of the top and bottom has only even powers of s, the other only odd.

    The top has both even and odd powers, and the bottom has only odd powers.
    So Z has a real part, a resistance, which coils and capacitors never have.
    """
  expect explained("s^3 + s").contains("FAILED  At high frequencies")
  expect explained("s^3 + s").contains("At high frequencies, Z goes like s^3.")
  expect explained("1/s + 1/s^3").contains("FAILED  At low frequencies")
  expect explained("1/s + 1/s^3").contains("At low frequencies, Z goes like 1/s^3.")
  expect explained("0").contains("a plain wire")
}
