// Reads a formula as it's written in a textbook.
//
//     sum     = product { ("+" | "-") product }
//     product = ["+" | "-"] group { ("*" | "/") group }
//     group   = power { power }      factors side by side, so that 1/s(s+1) divides by both
//     power   = atom ["^" ["-"] digits]
//     atom    = number | "s" | "(" sum ")"
//
// A group that isn't a divisor may begin with a fraction, as in `3/4 s`.
import big { Integer, Nat }
import scan { Scanner }
import system
import ./formula { Formula }
import ./fraction { Fraction }
import ./grammar
import ./quotient { Quotient }

// `offset` is where the mistake is, in bytes.
pub data SyntaxError { message: Text, offset: Size }

const digits = ascii_set("0123456789")

// Returns the formula in lowest terms. It may begin with "Z =" or "Z(s) =".
pub fn parse(text: Str) -> Formula {
  var input = scan.new(text)
  if input.eat_token("Z(s)") or input.eat_token("Z") { expect_token(edit input, "=") }
  sum = parse_sum(edit input) catch TooDeep {} {
    fail error(input, "the parentheses are nested too deeply")
  }

  if input.skip_to_token() is not none { fail error(input, "expected +, -, * or /") }
  sum.in_lowest_terms()
}

// Reads a text that's just one number, and returns none unless that's above zero.
pub fn parse_positive(text: Str) -> Fraction? {
  claim if result is some(value) {
    grammar.number(text) is some(read) and read.rest.is_empty() and value.exact().equals(read.value)
  }

  var input = scan.new(text)
  (top, bottom) = parse_number(edit input) catch SyntaxError { .. } { return none }
  if input.is_at_end() { Fraction.of(top, bottom) } else { none }
}

fn parse_sum(edit input: Scanner) -> Formula {
  max_depth 2000  // Much deeper would overflow the stack.

  var sum = parse_product(edit input)
  loop {
    if input.eat_token("+") {
      sum = sum.plus(parse_product(edit input))
    } else if input.eat_token("-") {
      sum = sum.plus(parse_product(edit input).negated())
    } else {
      return sum
    }
  }
}

fn parse_product(edit input: Scanner) -> Formula {
  is_negative = eat_sign(edit input)
  var product = parse_group(edit input)
  loop {
    if input.eat_token("*") {
      product = product.times(parse_group(edit input))
    } else if input.eat_token("/") {
      start = token_start(edit input)
      first = parse_power(edit input)
      product = product.times(inverse(parse_factors_after(edit input, first), start))
    } else {
      return if is_negative { product.negated() } else { product }
    }
  }
}

fn parse_group(edit input: Scanner) -> Formula {
  start = token_start(edit input)
  is_number = is_at_number(input)
  first = parse_power(edit input)
  var ahead = copy input
  if not (is_number and ahead.eat_token("/") and is_at_number(ahead)) {
    return parse_factors_after(edit input, first)
  }

  input = ahead
  divisor_start = token_start(edit input)
  coefficient = first.times(inverse(parse_power(edit input), divisor_start))
  written = input.text_since(start)
  if input.peek_byte() is some('s' | '(') and written == written.trim() {
    divisor = input.text_since(divisor_start)
    dividend = written.trim_suffix(divisor)
    fail SyntaxError {
      message: "this could multiply or divide. Add parentheses, as in ({written})s or {dividend}({divisor}s)",
      offset: input.offset(),
    }
  }

  parse_factors_after(edit input, coefficient)
}

// A number can't follow another factor, since `s2` and `1 1/2` probably aren't meant as products.
fn parse_factors_after(edit input: Scanner, take first: Formula) -> Formula {
  var product = first
  while input.skip_to_token() is some('s' | '(') {
    product = product.times(parse_power(edit input))
  }

  product
}

fn parse_power(edit input: Scanner) -> Formula {
  start = token_start(edit input)
  base = parse_atom(edit input)
  if not input.eat_token("^") { return base }
  is_negative = eat_sign(edit input)
  _ = input.skip_to_token()
  raised = base.power(parse_exponent(edit input))
  if is_negative { inverse(raised, start) } else { raised }
}

fn parse_atom(edit input: Scanner) -> Formula {
  if input.eat_token("s") { return Formula.term(Integer.from_int(1), 1) }
  if input.eat_token("(") {
    sum = parse_sum(edit input)
    expect_token(edit input, ")")
    return sum
  }

  if not is_at_number(input) { fail error(input, "expected a number, s or (") }
  (top, bottom) = parse_number(edit input)
  Formula.term(top).times(Formula.term(bottom).inverse())
}

// Reads a number such as 12, 0.25 or 4.7e-6 exactly, as a top and a bottom.
fn parse_number(edit input: Scanner) -> (Integer, Integer) {
  claim if succeeds { has_read(grammar.number(old input.rest), result, input) }

  (top, bottom) = parse_decimal(edit input)
  if not input.eat("e") and not input.eat("E") { return (top, bottom) }
  is_negative = not input.eat("+") and input.eat("-")
  scale = power_of_ten(parse_exponent(edit input))
  if is_negative { (top, bottom.mul(scale)) } else { (top.mul(scale), bottom) }
}

fn parse_decimal(edit input: Scanner) -> (Integer, Integer) {
  claim if succeeds { has_read(grammar.decimal(old input.rest), result, input) }

  whole = input.eat_while(digits)
  decimals = if input.eat(".") { input.eat_while(digits) } else { "" }
  top = Nat.parse_decimal("{whole}{decimals}", system.no_limit)
    else fail error(input, "expected a digit")
  (top.to_integer(), power_of_ten(decimals.size))
}

spec fn has_read(number: grammar.Number?, found: (Integer, Integer), input: Scanner) -> Bool {
  number is some(read)
    and read.rest == input.rest
    and read.value == Quotient { top: found.0.value(), bottom: found.1.value() }
}

fn power_of_ten(exponent: Size) -> Integer { Integer.from_int(10).pow(exponent) }

fn parse_exponent(edit input: Scanner) -> Size {
  claim if succeeds {
    grammar.whole(old input.rest) is some(read) and read.value == result and read.rest == input.rest
  }

  offset = input.offset()
  written = input.eat_while(digits)
  if written.is_empty() or input.peek_byte() == '.' {
    fail SyntaxError { message: "an exponent has to be a whole number", offset }
  }

  if written.to_int() is some(number) and Size.of(number) is some(exponent) { return exponent }
  fail SyntaxError { message: "this exponent is too large", offset }
}

fn inverse(divisor: Formula, offset: Size) -> Formula {
  if divisor.is_zero() { fail SyntaxError { message: "this divides by zero", offset } }
  divisor.inverse()
}

// Returns true if there was a minus sign.
fn eat_sign(edit input: Scanner) -> Bool { not input.eat_token("+") and input.eat_token("-") }

fn is_at_number(take input: Scanner) -> Bool { input.skip_to_token() is some('0'..='9' | '.') }

fn token_start(edit input: Scanner) -> Size {
  _ = input.skip_to_token()
  input.offset()
}

fn expect_token(edit input: Scanner, token: Str) {
  if not input.eat_token(token) { fail error(input, "expected {token}") }
}

fn error(input: Scanner, message: Str) -> SyntaxError {
  SyntaxError { message, offset: input.offset() }
}
