// What a text means, for the parser's claims. None of it is built into the program.
//
// Each rule reads from the start of a text, and is none if the text doesn't begin with that.
import big
import ./quantity { Quantity }
import ./quotient { Quotient }

const digits = ascii_set("0123456789")
const blanks = ascii_set_where(byte => byte.is_space())

// The digits that a text begins with, which may be none.
spec fn leading_digits(text: [u8]) -> [u8] { text[..text.skip(0, digits)] }

// The text after a + or a -, if it begins with one.
spec fn after_sign(text: [u8]) -> [u8] {
  if text.starts_with("+") or text.starts_with("-") { text[1..] } else { text }
}

pub spec data Whole { value: Int, rest: [u8] }

pub spec fn whole(text: [u8]) -> Whole? {
  claim if result is some(read) { read.rest.size < text.size }

  written = leading_digits(text)
  if written.is_empty() { return none }
  Whole { value: value_of_digits(written, 10), rest: text[written.size..] }
}

// The digits of an exponent, whose sign has already been read.
pub spec fn exponent_digits(text: [u8]) -> Whole? {
  claim if result is some(read) { read.rest.size < text.size }

  read = try whole(text)
  if read.value <= 999 { read } else { none }
}

pub spec data Number { value: Quotient, rest: [u8] }

// Digits with or without a point, such as 12, 0.25 or .5.
pub spec fn decimal(text: [u8]) -> Number? {
  claim if result is some(read) { read.rest.size < text.size }

  before = leading_digits(text)
  has_point = text[before.size..].starts_with(".")
  after = if has_point { leading_digits(text[before.size + 1..]) } else { [] }
  if before.is_empty() and after.is_empty() { return none }
  value = Quotient { top: value_of_digits(before + after, 10), bottom: big.power(10, after.size) }
  Number { value, rest: text[before.size + Int(has_point) + after.size..] }
}

// A decimal, which may have a power of ten after it, as in 4.7e-6.
pub spec fn number(text: [u8]) -> Number? {
  claim if result is some(read) { read.rest.size < text.size }

  first = try decimal(text)
  if not first.rest.starts_with("e") and not first.rest.starts_with("E") { return first }
  signed = first.rest[1..]
  exponent = try exponent_digits(after_sign(signed))
  scale =
    quotient.power_of_ten(if signed.starts_with("-") { -exponent.value } else { exponent.value })
  Number { value: first.value.times(scale), rest: exponent.rest }
}

// A formula, with the structure that it was written with.
pub spec type Expression =
  | variable
  | constant(Quotient)
  | negated(Expression)
  | plus(Expression, Expression)
  | minus(Expression, Expression)
  | times(Expression, Expression)
  | over(Expression, Expression)
  | raised(Expression, Int)

// What it comes to for one value of s.
pub spec fn Expression.at(self, s: Int) -> Quotient {
  match self {
    :variable => quotient.whole(s)
    :constant(value) => value
    :negated(inner) => inner.at(s).negated()
    :plus(left, right) => left.at(s).plus(right.at(s))
    :minus(left, right) => left.at(s).plus(right.at(s).negated())
    :times(left, right) => left.at(s).times(right.at(s))
    :over(left, right) => left.at(s).over(right.at(s))
    :raised(base, exponent) => base.at(s).power(exponent)
  }
}

// From here on, each rule is given a text with no blanks in front, and leaves the rest that way.
pub spec data Reading { expression: Expression, rest: [u8] }

pub spec fn trimmed(text: [u8]) -> [u8] {
  opaque

  claim result.size <= text.size

  text[text.skip(0, blanks)..]
}

pub spec fn after_token(text: [u8], token: [u8]) -> [u8]? {
  opaque

  claim if result is some(rest) { rest.size <= text.size - token.size }

  if text.starts_with(token) { trimmed(text[token.size..]) } else { none }
}

pub spec fn starts_with_number(text: [u8]) -> Bool { text.first() is some('0'..='9' | '.') }

spec fn starts_with_factor(text: [u8]) -> Bool { text.first() is some('s' | '(') }

pub spec data Sign { is_negative: Bool, rest: [u8] }

// ["+" | "-"]
pub spec fn sign(text: [u8]) -> Sign {
  opaque

  claim result.rest.size <= text.size

  if after_token(text, "+") is some(rest) { return Sign { is_negative: false, rest } }
  if after_token(text, "-") is some(rest) { return Sign { is_negative: true, rest } }
  Sign { is_negative: false, rest: text }
}

// formula = [label "="] sum, and that has to be the whole text. The label of an impedance is "Z(s)"
// or "Z", and that of an admittance is "Y(s)" or "Y".
pub spec fn formula(text: [u8], quantity: Quantity) -> Expression? {
  opaque

  start = trimmed(text)
  named = match quantity {
    :impedance => after_token(start, "Z(s)") else after_token(start, "Z")
    :admittance => after_token(start, "Y(s)") else after_token(start, "Y")
  }

  read = try sum(if named is some(rest) { try after_token(rest, "=") } else { start })
  if read.rest.is_empty() { read.expression } else { none }
}

pub proof fn labels_are_obeyed(text: [u8], quantity: Quantity) {
  claim if formula(text, quantity) is not none {
    not trimmed(text).starts_with(if quantity == :impedance { "Y" } else { "Z" })
  }

  // The other label isn't taken off, and no sum begins with its letter.
  start = trimmed(text)
  if start.starts_with("Y") or start.starts_with("Z") { prove atom(start) is none }
}

// sum = product { ("+" | "-") product }
pub spec fn sum(text: [u8]) -> Reading? {
  decreases (text.size, 5)
  claim if result is some(read) { read.rest.size <= text.size }

  first = try product(text)
  more_terms(first.expression, first.rest)
}

pub spec fn more_terms(left: Expression, text: [u8]) -> Reading? {
  decreases (text.size, 0)
  claim if result is some(read) { read.rest.size <= text.size }

  if after_token(text, "+") is some(rest) {
    right = try product(rest)
    return more_terms(:plus(left, right.expression), right.rest)
  }

  if after_token(text, "-") is some(rest) {
    right = try product(rest)
    return more_terms(:minus(left, right.expression), right.rest)
  }

  Reading { expression: left, rest: text }
}

// product = ["+" | "-"] group { "*" group | "/" divisor }
pub spec fn product(text: [u8]) -> Reading? {
  decreases (text.size, 4)
  claim if result is some(read) { read.rest.size <= text.size }

  signed = sign(text)
  first = try group(signed.rest)
  all = try more_groups(first.expression, first.rest)
  if signed.is_negative { Reading { ..all, expression: :negated(all.expression) } } else { all }
}

pub spec fn more_groups(left: Expression, text: [u8]) -> Reading? {
  decreases (text.size, 0)
  claim if result is some(read) { read.rest.size <= text.size }

  if after_token(text, "*") is some(rest) {
    right = try group(rest)
    return more_groups(:times(left, right.expression), right.rest)
  }

  if after_token(text, "/") is some(rest) {
    right = try divisor(rest)
    return more_groups(:over(left, right.expression), right.rest)
  }

  Reading { expression: left, rest: text }
}

// A number over a number, and then a factor that could belong above the slash or below it.
pub spec fn starts_with_coefficient(text: [u8]) -> Bool {
  decreases (text.size, 2)

  starts_with_number(text)
    and power(text) is some(above)
    and after_token(above.rest, "/") is some(rest)
    and starts_with_number(rest)
    and power(rest) is some(below)
    and starts_with_factor(below.rest)
}

// Digits, a slash, digits, one or more blanks and a factor, as in 3/4 s.
pub spec fn starts_with_plain_coefficient(text: [u8]) -> Bool {
  opaque

  whole(text) is some(above)
    and above.rest.starts_with("/")
    and whole(above.rest[1..]) is some(below)
    and below.rest.skip(0, blanks) > 0
    and starts_with_factor(trimmed(below.rest))
}

// divisor = power { power }, so that 1/s(s + 1) divides by both. It can't have a coefficient.
pub spec fn divisor(text: [u8]) -> Reading? {
  decreases (text.size, 3)
  claim if result is some(read) { read.rest.size <= text.size }

  if starts_with_coefficient(text) { return none }
  first = try power(text)
  more_factors(first.expression, first.rest)
}

// group = (power | power "/" power) { power }
//
// The second form is taken if both sides begin with a number. With a factor after it, it's a
// coefficient, which has to be written as in 3/4 s, and can't come straight after a slash.
pub spec fn group(text: [u8]) -> Reading? {
  decreases (text.size, 3)
  claim if result is some(read) { read.rest.size <= text.size }

  if starts_with_coefficient(text) and not starts_with_plain_coefficient(text) { return none }
  first = try power(text)
  if starts_with_number(text)
      and after_token(first.rest, "/") is some(rest)
      and starts_with_number(rest) {
    if starts_with_coefficient(rest) { return none }
    below = try power(rest)
    return more_factors(:over(first.expression, below.expression), below.rest)
  }

  more_factors(first.expression, first.rest)
}

// Factors side by side, of which only the first can be a number.
pub spec fn more_factors(left: Expression, text: [u8]) -> Reading? {
  decreases (text.size, 2)
  claim if result is some(read) { read.rest.size <= text.size }

  if not starts_with_factor(text) { return Reading { expression: left, rest: text } }
  right = try power(text)
  more_factors(:times(left, right.expression), right.rest)
}

// power = atom ["^" ["+" | "-"] digits]
pub spec fn power(text: [u8]) -> Reading? {
  decreases (text.size, 1)
  claim if result is some(read) { read.rest.size < text.size }

  base = try atom(text)
  after_caret = after_token(base.rest, "^") else return base
  signed = sign(after_caret)
  exponent = try exponent_digits(signed.rest)
  Reading {
    expression: :raised(
      base.expression,
      if signed.is_negative { -exponent.value } else { exponent.value },
    ),
    rest: trimmed(exponent.rest),
  }
}

// atom = "s" | "(" sum ")" | number
pub spec fn atom(text: [u8]) -> Reading? {
  decreases (text.size, 0)
  claim if result is some(read) { read.rest.size < text.size }

  if after_token(text, "s") is some(rest) { return Reading { expression: :variable, rest } }
  if after_token(text, "(") is some(rest) {
    inner = try sum(rest)
    return Reading { ..inner, rest: try after_token(inner.rest, ")") }
  }

  read = try number(text)
  Reading { expression: :constant(read.value), rest: trimmed(read.rest) }
}
