// What a text means, for the parser's claims. None of it is built into the program.
//
// Each rule reads from the start of a text, and is none if the text doesn't begin with that.
import big
import ./quotient { Quotient }

const digits = ascii_set("0123456789")

// The digits that a text begins with, which may be none.
spec fn leading_digits(text: [u8]) -> [u8] { text[..text.skip(0, digits)] }

// The text after a + or a -, if it begins with one.
spec fn after_sign(text: [u8]) -> [u8] {
  if text.starts_with("+") or text.starts_with("-") { text[1..] } else { text }
}

pub spec data Whole { value: Int, rest: [u8] }

pub spec fn whole(text: [u8]) -> Whole? {
  claim if result is some(read) { read.rest.size < text.size }

  written = leading_digits(text)
  if written.is_empty() { return none }
  Whole { value: value_of_digits(written, 10), rest: text[written.size..] }
}

pub spec data Number { value: Quotient, rest: [u8] }

// Digits with or without a point, such as 12, 0.25 or .5.
pub spec fn decimal(text: [u8]) -> Number? {
  claim if result is some(read) { read.rest.size < text.size }

  before = leading_digits(text)
  has_point = text[before.size..].starts_with(".")
  after = if has_point { leading_digits(text[before.size + 1..]) } else { [] }
  if before.is_empty() and after.is_empty() { return none }
  value = Quotient { top: value_of_digits(before + after, 10), bottom: big.power(10, after.size) }
  Number { value, rest: text[before.size + Int(has_point) + after.size..] }
}

// A decimal, which may have a power of ten after it, as in 4.7e-6.
pub spec fn number(text: [u8]) -> Number? {
  claim if result is some(read) { read.rest.size < text.size }

  first = try decimal(text)
  if not first.rest.starts_with("e") and not first.rest.starts_with("E") { return first }
  signed = first.rest[1..]
  exponent = try whole(after_sign(signed))
  scale =
    quotient.power_of_ten(if signed.starts_with("-") { -exponent.value } else { exponent.value })
  Number { value: first.value.times(scale), rest: exponent.rest }
}
