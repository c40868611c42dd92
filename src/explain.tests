import ./filter { Filter }
import ./parser
import ./reactance { Reactance }

fn explained(formula: Str) -> Text {
  impedance = parser.parse(formula)
  _ = Reactance(impedance) catch reason { return refusal(impedance, reason) }
  "it can be built"
}

test "a negative part is shown after the steps that led to it" {
  expect explained("(s^2 + 1)(s^2 + 2) / s(s^2 + 4)") == """
    This can't be built from coils and capacitors alone.

      passed  One of the top and bottom has only even powers of s, the other only odd.
      passed  At high frequencies, Z goes like s (a coil) or 1/s (a capacitor).
      passed  At low frequencies, Z goes like s (a coil) or 1/s (a capacitor).
      FAILED  Every division gives one positive part.

      Step 1, high end: divide the impedance Z = (s^4 + 3s^2 + 2) / (s^3 + 4s)
        quotient   s, so series coil L1 = 1 H
        remainder  (-s^2 + 2) / (s^3 + 4s)
      Step 2, high end: divide the admittance 1/Z = (-s^3 - 4s) / (s^2 - 2)
        quotient   -s, so shunt capacitor C2 = -1 F
        FAILED: no capacitor has a negative value.
    """
}

test "every step before the one that failed is shown" {
  expect explained("(s^4 + 2s^2 + 2) / (s^3 + s)").ends_with("""
      Step 1, high end: divide the impedance Z = (s^4 + 2s^2 + 2) / (s^3 + s)
        quotient   s, so series coil L1 = 1 H
        remainder  (s^2 + 2) / (s^3 + s)
      Step 2, high end: divide the admittance 1/Z = (s^3 + s) / (s^2 + 2)
        quotient   s, so shunt capacitor C2 = 1 F
        remainder  (-s) / (s^2 + 2)
      Step 3, high end: divide the impedance Z = (-s^2 - 2) / s
        quotient   -s, so series coil L3 = -1 H
        FAILED: no coil has a negative value.
    """)
}

// Returns the continued fraction 1s + 1/(2s + 1/(… + last)), with `count` terms before the last.
fn behind_good_parts(count: Int, last: Str) -> Text {
  var formula = Text(last)
  for number in reverse 1..=count { formula = "{number}s + 1/({formula})" }
  formula
}

// Returns the start of each step's heading, such as "Step 2".
fn step_names(text: Str) -> List<Text> {
  text.lines().filter(line => line.starts_with("  Step ")).map(line => Text(line.trim().cut(',').0))
}

test "a negative part is blamed on its own step, however deep it is" {
  good = each(0..=11)
  text = explained(behind_good_parts(good, "-3/7 s + 1/(5s)"))
  expect step_names(text) == List.filled_by(good + 1, index => "Step {index + 1}")
  expect text.lines().last_items(2)
    == if good % 2 == 0 {
      [
        "    quotient   -3s/7, so series coil L{good + 1} = -3/7 H",
        "    FAILED: no coil has a negative value.",
      ]
    } else {
      [
        "    quotient   -3s/7, so shunt capacitor C{good + 1} = -3/7 F",
        "    FAILED: no capacitor has a negative value.",
      ]
    }
}

test "a quotient that isn't a part is blamed on its own step, however deep it is" {
  good = each(1..=11)
  text = explained(behind_good_parts(good, "s^3 + 1/s"))
  expect step_names(text) == List.filled_by(good + 1, index => "Step {index + 1}")
  (rest, slope) = if good % 2 == 0 { ("(s^4 + 1) / s", "s^3") } else { ("s / (s^4 + 1)", "1/s^3") }
  expect text.lines().last_items(2) == [
    "  Step {good + 1}, high end: what's left is Z = {rest}",
    "    FAILED: it goes like {slope}, so the quotient isn't a coil or a capacitor.",
  ]
}

test "a step that gives no part is shown" {
  text = explained("(s^4 + s^2 + 1) / (s^3 + s)")
  expect text.contains("Step 2, high end: what's left is Z = 1 / (s^3 + s)\n")
  expect text.ends_with("it goes like 1/s^3, so the quotient isn't a coil or a capacitor.")
}

test "a test that fails comes after those that passed" {
  expect explained("(s + 1) / s") == """
    This can't be built from coils and capacitors alone.

      FAILED  One of the top and bottom has only even powers of s, the other only odd.

    The top has both even and odd powers, and the bottom has only odd powers.
    So Z has a real part, a resistance, which coils and capacitors never have.
    If it's a filter that ends in a resistor, try --load.
    """
  expect explained("s^3 + s").contains("FAILED  At high frequencies")
  expect explained("s^3 + s").contains("At high frequencies, Z goes like s^3.")
  expect explained("1/s + 1/s^3").contains("FAILED  At low frequencies")
  expect explained("1/s + 1/s^3").contains("At low frequencies, Z goes like 1/s^3.")
  expect explained("0").contains("a plain wire")
}

test "a failure at one end lists just the tests before it" {
  expect explained("s^3 + s") == """
    This can't be built from coils and capacitors alone.

      passed  One of the top and bottom has only even powers of s, the other only odd.
      FAILED  At high frequencies, Z goes like s (a coil) or 1/s (a capacitor).

    At high frequencies, Z goes like s^3.
    The highest powers of the top and bottom have to differ by exactly 1.
    """
  expect explained("1/s + 1/s^3") == """
    This can't be built from coils and capacitors alone.

      passed  One of the top and bottom has only even powers of s, the other only odd.
      passed  At high frequencies, Z goes like s (a coil) or 1/s (a capacitor).
      FAILED  At low frequencies, Z goes like s (a coil) or 1/s (a capacitor).

    At low frequencies, Z goes like 1/s^3.
    The lowest powers of the top and bottom have to differ by exactly 1.
    """
}

test "of several tests that would fail, the first is shown" {
  expect explained("-s^3 + 1 + 1/s^3").contains("FAILED  One of the top and bottom")
  expect explained("-s^3 + 1/s^3").contains("FAILED  At high frequencies")
  expect explained("-s + 1/s^3").contains("FAILED  At low frequencies")
  expect explained("50").contains("The top has only even powers, and the bottom has only even")
}

fn explained_with_load(formula: Str, ends: Ends = :both) -> Text {
  impedance = parser.parse(formula)
  _ = Filter(impedance, ends) catch reason { return loaded_refusal(impedance, ends, reason) }
  "it can be built"
}

test "a loaded refusal takes the high end first, and can blame a part at the low end" {
  expect explained_with_load("s + 1 - 2/s") == """
    This can't be built as a ladder of coils and capacitors with a load.

      Step 1, high end: divide the impedance Z = (s^2 + s - 2) / s
        quotient   s, so series coil L1 = 1 H
        remainder  (s - 2) / s
      Step 2, low end: divide the impedance Z = (s - 2) / s
        quotient   -2/s, so series capacitor C2 = -1/2 F
        FAILED: no capacitor has a negative value.
    """
}

test "a loaded refusal says what's left, and why that's the end" {
  expect explained_with_load("1/(s - 2)").lines().last_items(2)
    == ["  Step 2: what's left is Z = (-1) / 2", "    FAILED: no load has a negative value."]
  expect explained_with_load("-5").lines().last_items(2)
    == ["  Step 1: what's left is Z = -5", "    FAILED: no load has a negative value."]
  expect explained_with_load("s + 1", :low).lines().last_items(2) == [
    "  Step 1: what's left is Z = s + 1",
    "    FAILED: its next part is at the high end. Try --ends both.",
  ]
  expect explained_with_load(each("50", "1/2", "-3/(-4)")).contains("is a plain resistor")
}
