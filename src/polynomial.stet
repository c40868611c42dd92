// Polynomials in s, with whole coefficients of any size. The proofs rest on this arithmetic.
import big { Integer }
import ./fraction

// The coefficients start with the constant. The last isn't zero, so zero itself has none.
pub type Polynomial { pub readonly coefficients: List<Integer> }
  claim @coefficients.size == 0 or @coefficients[@coefficients.size - 1].value() != 0

// What a polynomial comes to for one value of s.
pub spec fn Polynomial.at(self, s: Int) -> Int { sum_of_terms(@coefficients, s) }

spec fn sum_of_terms(coefficients: [Integer], s: Int) -> Int {
  last = coefficients.last() else return 0
  highest = coefficients.size - 1
  sum_of_terms(coefficients[..highest], s) + last.value() * s.power(highest)
}

pub spec fn Polynomial.has_power(self, power: Int) -> Bool {
  0 <= power < @coefficients.size and @coefficients[power].value() != 0
}

pub proof fn constants_never_change(polynomial: Polynomial, s: Int) {
  require polynomial.coefficients.size == 1
  claim polynomial.at(s) == polynomial.coefficients[0].value()
}

pub fn Polynomial.new(take coefficients: List<Integer>) -> Polynomial {
  drop_highest_zeros(edit coefficients)
  Polynomial { coefficients }
}

pub fn Polynomial.zero() -> Polynomial {
  claim every s: Int { result.at(s) == 0 }

  Polynomial { coefficients: [] }
}

pub fn Polynomial.term(coefficient: Integer, power: Size) -> Polynomial {
  claim every s: Int { result.at(s) == coefficient.value() * s.power(power) }
  claim result.is_zero() == (coefficient.value() == 0)

  if coefficient.is_zero() { return Polynomial.zero() }
  var coefficients = List<Integer>()
  add_term(edit coefficients, coefficient, power)
  Polynomial { coefficients }
}

pub fn Polynomial.is_zero(self) -> Bool { @coefficients.is_empty() }

pub fn Polynomial.highest_power(self) -> Size {
  require not @is_zero()
  claim @has_power(result) and result == @coefficients.size - 1

  @coefficients.size - 1
}

pub fn Polynomial.lowest_power(self) -> Size {
  require not @is_zero()
  claim @has_power(result) and every power in 0..result { not @has_power(power) }

  @coefficients.find_where(each => not each.is_zero()) else panic("the last one isn't zero")
}

pub fn Polynomial.highest_coefficient(self) -> read Integer { @coefficients[@highest_power()] }

fn add_term(edit coefficients: List<Integer>, coefficient: Integer, power: Size) {
  claim every s: Int {
    sum_of_terms(coefficients, s)
      == sum_of_terms(old coefficients, s) + coefficient.value() * s.power(power)
  }

  claim if (old coefficients).size <= power {
    coefficients.size == power + 1 and coefficients[power].value() == coefficient.value()
  }

  while coefficients.size <= power { coefficients.push(Integer.from_int(0)) }

  sum = coefficients[power].add(coefficient)
  prove every s: Int {
    sum_of_terms(coefficients.with_item_at(power, sum), s)
      == sum_of_terms(coefficients, s) + coefficient.value() * s.power(power)
  } by {
    one_term_changes(coefficients, power, sum, s)
  }

  coefficients[power] = sum
}

proof fn one_term_changes(coefficients: [Integer], power: Int, new: Integer, s: Int) {
  require 0 <= power < coefficients.size
  claim sum_of_terms(coefficients.with_item_at(power, new), s)
    == sum_of_terms(coefficients, s) + (new.value() - coefficients[power].value()) * s.power(power)

  if power < coefficients.size - 1 {
    one_term_changes(coefficients[..coefficients.size - 1], power, new, s)
  }
}

// Adds factor * s^shift * other, which is the step that multiplying and dividing repeat.
fn Polynomial.add_multiple(edit self, other: Polynomial, factor: Integer, shift: Size) {
  claim every s: Int {
    @at(s) == (old self).at(s) + factor.value() * s.power(shift) * other.at(s)
  }

  if factor.is_zero() { return }
  for power, coefficient in other.coefficients {
    invariant every s: Int {
      sum_of_terms(@coefficients, s)
        == (old self).at(s)
          + factor.value() * s.power(shift) * sum_of_terms(other.coefficients[..power], s)
    }

    prove every s: Int { s.power(shift + power) == s.power(shift) * s.power(power) }

    add_term(edit @coefficients, coefficient.mul(factor), shift + power)
  }

  drop_highest_zeros(edit @coefficients)
}

fn drop_highest_zeros(edit coefficients: List<Integer>) {
  claim every s: Int {
    sum_of_terms(coefficients, s) == sum_of_terms(old coefficients, s)
  }

  claim coefficients.size == 0 or coefficients[coefficients.size - 1].value() != 0

  while coefficients.last() is some(last) and last.is_zero() { _ = coefficients.pop() }
}

pub fn Polynomial.plus(take self, other: Polynomial) -> Polynomial {
  claim every s: Int { result.at(s) == (old self).at(s) + other.at(s) }

  @add_multiple(other, Integer.from_int(1), 0)
  self
}

pub fn Polynomial.negated(self) -> Polynomial {
  claim every s: Int { result.at(s) == -@at(s) }

  var negated = Polynomial.zero()
  negated.add_multiple(self, Integer.from_int(-1), 0)
  negated
}

pub fn Polynomial.times(self, other: Polynomial) -> Polynomial {
  claim every s: Int { result.at(s) == @at(s) * other.at(s) }

  var product = Polynomial.zero()
  for power, coefficient in @coefficients {
    invariant every s: Int {
      product.at(s) == sum_of_terms(@coefficients[..power], s) * other.at(s)
    }

    product.add_multiple(other, coefficient, power)
  }

  product
}

// Returns the quotient, for a divisor that's known to leave no remainder.
pub fn Polynomial.divided_exactly(self, divisor: Polynomial) -> Polynomial {
  require not divisor.is_zero()
  claim every s: Int { result.at(s) * divisor.at(s) == @at(s) }

  var quotient = List<Integer>(), rest = copy self
  while not rest.is_zero() {
    invariant every s: Int {
      sum_of_terms(quotient, s) * divisor.at(s) + rest.at(s) == @at(s)
    }

    shift = Size.of(rest.highest_power() - divisor.highest_power())
      else panic("the division leaves a remainder")
    factor = fraction.divide_exactly(rest.highest_coefficient(), divisor.highest_coefficient())
    add_term(edit quotient, factor, shift)
    rest.add_multiple(divisor, factor.neg(), shift)
  }

  drop_highest_zeros(edit quotient)
  Polynomial { coefficients: quotient }
}

// What follows finds factors to cancel, or prints, and is only tested. No claim needs a factor to
// be right, since `divided_exactly` stops at one that doesn't divide.

// Returns the largest single term, such as 6s^2, that divides both. It's much quicker to find than
// their `common_factor`.
pub fn common_term(a: Polynomial, b: Polynomial) -> Polynomial {
  require not a.is_zero(), not b.is_zero()

  Polynomial.term(fraction.gcd(a.content(), b.content()), min(a.lowest_power(), b.lowest_power()))
}

// Returns the greatest common divisor, apart from a constant factor.
pub fn common_factor(a: Polynomial, b: Polynomial) -> Polynomial {
  last_remainder(a, b, each => each.without_content())
}

// This is Euclid's algorithm. `reduced` keeps the coefficients short at each step.
pub fn last_remainder(
  a: Polynomial,
  b: Polynomial,
  reduced: fn(Polynomial) -> Polynomial,
) -> Polynomial {
  var kept = reduced(a), next = reduced(b)
  while not next.is_zero() {
    remainder = reduced(kept.scaled_remainder(next))
    kept = replace(edit next, remainder)
  }

  kept
}

// Returns a constant multiple of the remainder, so that no coefficient has to be a fraction.
fn Polynomial.scaled_remainder(self, divisor: Polynomial) -> Polynomial {
  scale = Polynomial.term(divisor.highest_coefficient(), 0)
  var rest = copy self
  while not rest.is_zero() and rest.highest_power() >= divisor.highest_power() {
    var next = scale.times(rest)
    shift = rest.highest_power() - divisor.highest_power()
    next.add_multiple(divisor, rest.highest_coefficient().neg(), shift)
    rest = next
  }

  rest
}

// Returns the greatest common divisor of the coefficients.
fn Polynomial.content(self) -> Integer {
  var common = Integer.from_int(0)
  for coefficient in @coefficients { common = fraction.gcd(common, coefficient) }
  common
}

fn Polynomial.without_content(self) -> Polynomial {
  if @is_zero() { self } else { @divided_exactly(Polynomial.term(@content(), 0)) }
}

// Writes the highest power first, as in "2s^3 - s + 4".
pub Polynomial is Shown {
  fn text(self) -> Text {
    if @is_zero() { return "0" }
    var text = ""
    for power, coefficient in reverse @coefficients {
      if coefficient.is_zero() { continue }
      if text.is_empty() {
        if coefficient.negative { text.add("-") }
      } else {
        text.add(if coefficient.negative { " - " } else { " + " })
      }

      if power == 0 or coefficient.magnitude.to_u64() != 1 { text.add("{coefficient.magnitude}") }
      if power >= 1 { text.add("s") }
      if power >= 2 { text.add("^{power}") }
    }

    text
  }
}
