import ./parser
import ./units

// Spells each shape by its parts' letters, with those from the low end in lower case.
fn spelled(formula: Str) -> List<Text> {
  shapes(parser.parse(formula)).map(shape => {
    shape
      .map(slot => if slot.end == :high {
        Text(slot.kind.letter)
      } else {
        slot.kind.letter.lower_ascii()
      })
      .join("")
  })
}

test "the powers of s decide a ladder's shape, apart from how many parts each end gives" {
  expect spelled("(s + 1)^3 / (s + 2)^2") == ["LCL"]
  expect spelled("(s + 1)^2 / (s + 2)^3") == ["CLC"]
  expect spelled("(s + 1)^3 / s(s + 2)^2") == ["clc"]
  expect spelled("(s + 1)^4 / s(s + 2)^2") == ["LcCl", "Lclc", "LcCL"]
}

test "there's no shape for powers or signs that no ladder has" {
  formula =
    each("5", "s^2 + s + 1", "(s + 2) / (s + 1)", "s - 1", "(s^2 + 1) / (s + 1)", "s + 1 + 1/s^2")
  expect spelled(formula).is_empty()
}

test "up to 20 parts are fitted" {
  expect spelled("(s + 1)^20 / (s + 2)^19").size == 1
  expect spelled("(s + 1)^21 / (s + 2)^20").is_empty()
}

fn fitted(formula: Str) -> Text? {
  parsed = parser.parse(formula)
  guess = try closest(parsed, shapes(parsed)[0])
  values = guess.parts.map(part => units.amount(part.value, part.kind.unit))
  "{values.join(", ")}, {units.amount(guess.load, "ohm")}"
}

test "rounded coefficients give the handbook's values" {
  bottom = "3.2361s^4 + 5.2361s^3 + 5.2361s^2 + 3.2361s + 1"
  expect fitted("(2s^5 + {bottom}) / ({bottom})") == "618 mH, 1.618 F, 2 H, 1.618 F, 618 mH, 1 ohm"
}

test "values can be far outside a float's range" {
  expect fitted("2e500 s + 3e-400/s + 1/(4e400 s + 5e-500/s + 2e-50)")
    == "2e500 H, 3.333e399 F, 4e400 F, 2e499 H, 5e49 ohm"
}

test "a formula that's far from every ladder has no fit" {
  expect fitted("s + (s + 2)/(s + 1)") is none
}
