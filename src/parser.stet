// Reads a formula as it's written in a textbook. grammar.stet has the rules, and the claims here
// say that whatever is accepted has the value that they give it. More is refused than they rule
// out: a division by zero, and nesting that's too deep.
import big { Integer, Nat }
import scan { Scanner }
import system
import ./formula { Formula }
import ./fraction { Fraction }
import ./grammar { Expression, Reading }
import ./quantity { Quantity }
import ./quotient { Quotient }

// `offset` is where the mistake is, in bytes.
pub data SyntaxError { message: Text, offset: Size }

const max_exponent = 999

// An exponent as it's written, without its sign.
type Exponent = Int where 0 <= it <= max_exponent

const digits = ascii_set("0123456789")
const digits_and_point = ascii_set("0123456789.")
const blanks = ascii_set_where(byte => byte.is_space())

// The text from the next token on.
spec fn upcoming(input: Scanner) -> [u8] { grammar.trimmed(input.rest) }

// Before anything is canceled, the two have the very same top and bottom at every s.
spec fn matches(expression: Expression, found: Formula) -> Bool {
  every s: Int { found.at(s) == expression.at(s) }
}

// Where there's no reading, the code that comes next fails, so any answer will do.
spec fn expression_of(reading: Reading?) -> Expression { reading?.expression else :variable }

spec fn has_parsed(reading: Reading?, found: Formula, input: Scanner) -> Bool {
  reading is some(read) and matches(read.expression, found) and read.rest == upcoming(input)
}

// Returns the formula in lowest terms. It may begin with the quantity's label, as in "Z =" or
// "Z(s) =".
pub fn parse(text: Str, quantity: Quantity = :impedance) -> Formula {
  // A text is only accepted if it's a formula, and the result has that formula's value.
  claim if succeeds {
    grammar.formula(text, quantity) is some(entered)
      and every s: Int { result.at(s).gives(entered.at(s)) }
  }

  // What's labeled as an impedance is never read as an admittance, or the reverse.
  claim if succeeds and grammar.trimmed(text).starts_with("Z") { quantity == :impedance }
  claim if succeeds and grammar.trimmed(text).starts_with("Y") { quantity == :admittance }

  proof grammar.labels_are_obeyed(text, quantity)
  refuse_large_exponents(text)
  refuse_wrong_label(text, quantity)
  parse_as_written(text, quantity).in_lowest_terms()
}

// Parsing works out each part as it goes, so a slow power would keep it from a later exponent.
fn refuse_large_exponents(text: Str) {
  var input = scan.new(text)
  while not input.is_at_end() {
    if input.eat("^") {
      _ = eat_sign(edit input)
      _ = skip_to_token(edit input)
      _ = eat_exponent(edit input)
    } else if input.eat_while(digits_and_point).is_empty() {
      _ = input.next()
    } else if input.eat("e") or input.eat("E") {
      _ = input.eat("+") or input.eat("-")
      _ = eat_exponent(edit input)
    }
  }
}

// The other quantity's label wouldn't parse anyway, but this says what to do about it.
fn refuse_wrong_label(text: Str, quantity: Quantity) {
  (other, message): (Quantity, Str) = match quantity {
    :impedance => (:admittance, "Y is an admittance. To enter one, add --admittance")
    :admittance => (:impedance, "Z is an impedance. To enter one, leave out --admittance")
  }

  var input = scan.new(text)
  offset = token_start(edit input)
  if eat_label(edit input, other) and eat_token(edit input, "=") {
    fail SyntaxError { message, offset }
  }
}

fn eat_label(edit input: Scanner, quantity: Quantity) -> Bool {
  eat_token(edit input, quantity.label) or eat_token(edit input, quantity.letter)
}

// A Formula's bottom isn't zero, so this also shows that what was entered is only 0/0 at a few
// values of s, where `gives` says nothing.
fn parse_as_written(text: Str, quantity: Quantity) -> Formula {
  claim if succeeds {
    grammar.formula(text, quantity) is some(entered) and matches(entered, result)
  }

  var input = scan.new(text)
  if eat_label(edit input, quantity) { expect_token(edit input, "=") }
  sum = parse_sum(edit input) catch TooDeep {} {
    fail error(input, "the parentheses are nested too deeply")
  }

  if skip_to_token(edit input) is not none { fail error(input, "expected +, -, * or /") }
  sum
}

// Reads a text that's just one number, and returns none unless that's above zero.
pub fn parse_positive(text: Str) -> Fraction? {
  claim if result is some(value) {
    grammar.number(text) is some(read) and read.rest.is_empty() and value.exact().equals(read.value)
  }

  var input = scan.new(text)
  (top, bottom) = parse_number(edit input) catch SyntaxError { .. } { return none }
  if input.is_at_end() { Fraction.of(top, bottom) } else { none }
}

fn parse_sum(edit input: Scanner) -> Formula {
  max_depth 2000  // Much deeper would overflow the stack.
  claim if succeeds { has_parsed(grammar.sum(upcoming(old input)), result, input) }

  spec whole = grammar.sum(upcoming(input))
  spec var written = expression_of(grammar.product(upcoming(input)))
  var sum = parse_product(edit input)
  loop {
    invariant matches(written, sum) and whole == grammar.more_terms(written, upcoming(input))

    if eat_token(edit input, "+") {
      spec written = :plus(written, expression_of(grammar.product(upcoming(input))))
      sum = sum.plus(parse_product(edit input))
    } else if eat_token(edit input, "-") {
      spec written = :minus(written, expression_of(grammar.product(upcoming(input))))
      sum = sum.plus(parse_product(edit input).negated())
    } else {
      return sum
    }
  }
}

fn parse_product(edit input: Scanner) -> Formula {
  claim if succeeds {
    has_parsed(grammar.product(upcoming(old input)), result, input)
  }

  is_negative = eat_sign(edit input)
  spec opening = grammar.group(upcoming(input))
  var product = parse_group(edit input)
  spec var written = expression_of(opening)
  spec whole = grammar.more_groups(written, upcoming(input))
  loop {
    invariant matches(written, product) and whole == grammar.more_groups(written, upcoming(input))

    if eat_token(edit input, "*") {
      spec written = :times(written, expression_of(grammar.group(upcoming(input))))
      product = product.times(parse_group(edit input))
    } else if eat_token(edit input, "/") {
      start = token_start(edit input)
      spec written = :over(written, expression_of(grammar.divisor(upcoming(input))))
      product = product.times(inverse(parse_divisor(edit input), start))
    } else {
      return if is_negative { product.negated() } else { product }
    }
  }
}

fn parse_divisor(edit input: Scanner) -> Formula {
  claim if succeeds {
    has_parsed(grammar.divisor(upcoming(old input)), result, input)
  }

  refuse_coefficient(input)
  spec written = expression_of(grammar.power(upcoming(input)))
  first = parse_power(edit input)
  parse_factors_after(edit input, first, proof_only(written))
}

// Looks at what follows a slash. `x / 3/4 s` could be x/(3s/4), xs/12 or x/(12s).
fn refuse_coefficient(take ahead: Scanner) {
  offset = token_start(edit ahead)
  if not is_at_number(ahead) { return }
  _ = parse_power(edit ahead)
  if not (eat_token(edit ahead, "/") and is_at_number(ahead)) { return }
  _ = parse_power(edit ahead)
  if skip_to_token(edit ahead) is some('s' | '(') {
    fail SyntaxError {
      message: "a fraction after a / could mean several things. Add parentheses, as in / (3/4 s)",
      offset,
    }
  }
}

fn parse_group(edit input: Scanner) -> Formula {
  claim if succeeds {
    has_parsed(grammar.group(upcoming(old input)), result, input)
  }

  start = token_start(edit input)
  is_number = is_at_number(input)
  is_plain = is_at_plain_coefficient(input)
  spec above = expression_of(grammar.power(upcoming(input)))
  first = parse_power(edit input)
  var ahead = copy input
  if not (is_number and eat_token(edit ahead, "/") and is_at_number(ahead)) {
    return parse_factors_after(edit input, first, proof_only(above))
  }

  input = ahead
  refuse_coefficient(input)
  divisor_start = token_start(edit input)
  spec below = expression_of(grammar.power(upcoming(input)))
  coefficient = first.times(inverse(parse_power(edit input), divisor_start))
  if skip_to_token(edit input) is some('s' | '(') and not is_plain {
    both = both_spellings(input.text_since(start), input.text_since(divisor_start))
    fail error(input, "this could multiply or divide. Add parentheses, as in {both}")
  }

  parse_factors_after(edit input, coefficient, proof_only(:over(above, below)))
}

// `3/4 s` is a fraction of s, but `1/2s` and `1 / 1e-6 s` may well have the s below.
fn is_at_plain_coefficient(take ahead: Scanner) -> Bool {
  claim result == grammar.starts_with_plain_coefficient(old ahead.rest)

  not ahead.eat_while(digits).is_empty()
    and ahead.eat("/")
    and not ahead.eat_while(digits).is_empty()
    and not ahead.eat_while(blanks).is_empty()
    and ahead.peek_byte() is some('s' | '(')
}

// Writes s beside a fraction, and then below it. `written` ends with `divisor`.
fn both_spellings(written: Str, divisor: Str) -> Text {
  both = "({written.trim()})s or {written.trim_suffix(divisor)}({divisor}s)"

  // Some blanks would be printed as escapes, which can't be entered again.
  both.words().list().join(" ")
}

// A number can't follow another factor, since `s2` and `1 1/2` probably aren't meant as products.
fn parse_factors_after(
  edit input: Scanner,
  take first: Formula,
  first_written: ProofOnly<Expression>,
) -> Formula {
  proved require matches(first_written, first)
  claim if succeeds {
    has_parsed(grammar.more_factors(first_written, upcoming(old input)), result, input)
  }

  spec whole = grammar.more_factors(first_written, upcoming(input))
  spec var written: Expression = first_written
  var product = first
  while skip_to_token(edit input) is some('s' | '(') {
    invariant matches(written, product) and whole == grammar.more_factors(written, upcoming(input))

    spec written = :times(written, expression_of(grammar.power(upcoming(input))))
    product = product.times(parse_power(edit input))
  }

  product
}

fn parse_power(edit input: Scanner) -> Formula {
  claim if succeeds {
    has_parsed(grammar.power(upcoming(old input)), result, input)
  }

  start = token_start(edit input)
  base = parse_atom(edit input)
  if not eat_token(edit input, "^") { return base }
  is_negative = eat_sign(edit input)
  _ = skip_to_token(edit input)
  raised = base.power(parse_exponent(edit input))
  if is_negative { inverse(raised, start) } else { raised }
}

fn parse_atom(edit input: Scanner) -> Formula {
  claim if succeeds { has_parsed(grammar.atom(upcoming(old input)), result, input) }

  if eat_token(edit input, "s") { return Formula.term(Integer.from_int(1), 1) }
  if eat_token(edit input, "(") {
    sum = parse_sum(edit input)
    expect_token(edit input, ")")
    return sum
  }

  if not is_at_number(input) { fail error(input, "expected a number, s or (") }
  (top, bottom) = parse_number(edit input)
  Formula.term(top).times(Formula.term(bottom).inverse())
}

// Reads a number such as 12, 0.25 or 4.7e-6 exactly, as a top and a bottom.
fn parse_number(edit input: Scanner) -> (Integer, Integer) {
  claim if succeeds { has_read(grammar.number(old input.rest), result, input) }

  (top, bottom) = parse_decimal(edit input)
  if not input.eat("e") and not input.eat("E") { return (top, bottom) }
  is_negative = not input.eat("+") and input.eat("-")
  scale = power_of_ten(parse_exponent(edit input))
  if is_negative { (top, bottom.mul(scale)) } else { (top.mul(scale), bottom) }
}

fn parse_decimal(edit input: Scanner) -> (Integer, Integer) {
  claim if succeeds { has_read(grammar.decimal(old input.rest), result, input) }

  whole = input.eat_while(digits)
  decimals = if input.eat(".") { input.eat_while(digits) } else { "" }
  top = Nat.parse_decimal("{whole}{decimals}", system.no_limit)
    else fail error(input, "expected a digit")
  (top.to_integer(), power_of_ten(decimals.size))
}

spec fn has_read(number: grammar.Number?, found: (Integer, Integer), input: Scanner) -> Bool {
  number is some(read)
    and read.rest == input.rest
    and read.value == Quotient { top: found.0.value(), bottom: found.1.value() }
}

fn power_of_ten(exponent: Size) -> Integer { Integer.from_int(10).pow(exponent) }

fn parse_exponent(edit input: Scanner) -> Exponent {
  claim if succeeds {
    grammar.exponent_digits(old input.rest) is some(read)
      and read.value == result
      and read.rest == input.rest
  }

  offset = input.offset()
  eat_exponent(edit input)
    else fail SyntaxError { message: "an exponent has to be a whole number", offset }
}

// Returns none unless a whole number comes next, and fails if that's too large.
fn eat_exponent(edit input: Scanner) -> Exponent? {
  offset = input.offset()
  written = input.eat_while(digits)
  if written.is_empty() or input.peek_byte() == '.' { return none }
  if written.to_int() is some(number) and Exponent.of(number) is some(exponent) { return exponent }
  fail SyntaxError {
    message: "this exponent is too large. The limit is {max_exponent}, with either sign",
    offset,
  }
}

fn inverse(divisor: Formula, offset: Size) -> Formula {
  if divisor.is_zero() { fail SyntaxError { message: "this divides by zero", offset } }
  divisor.inverse()
}

// Returns true if there was a minus sign.
fn eat_sign(edit input: Scanner) -> Bool {
  claim grammar.sign(upcoming(old input))
    == grammar.Sign { is_negative: result, rest: upcoming(input) }

  not eat_token(edit input, "+") and eat_token(edit input, "-")
}

// The Scanner has these two as methods, but they also skip comments, and a claim can't say that
// there are none.
fn skip_to_token(edit input: Scanner) -> u8? {
  claim input.rest == upcoming(old input) and upcoming(input) == input.rest
  claim result == upcoming(input).first()

  input.skip_while(blanks)
  input.peek_byte()
}

fn eat_token(edit input: Scanner, token: Str) -> Bool {
  claim match grammar.after_token(upcoming(old input), token) {
    some(rest) => result and upcoming(input) == rest
    none => not result and input.rest == upcoming(old input) and upcoming(input) == input.rest
  }

  _ = skip_to_token(edit input)
  input.eat(token)
}

fn is_at_number(take input: Scanner) -> Bool { skip_to_token(edit input) is some('0'..='9' | '.') }

fn token_start(edit input: Scanner) -> Size {
  _ = skip_to_token(edit input)
  input.offset()
}

fn expect_token(edit input: Scanner, token: Str) {
  if not eat_token(edit input, token) { fail error(input, "expected {token}") }
}

fn error(input: Scanner, message: Str) -> SyntaxError {
  SyntaxError { message, offset: input.offset() }
}
