// Exact fractions above zero, which are what the values of parts are.
import big { Integer }
import ./quotient { Quotient }

// A fraction in lowest terms, so `==` compares values.
pub type Fraction { pub readonly top: Integer, pub readonly bottom: Integer }
  claim @top.value() > 0 and @bottom.value() > 0

// The number that it stands for.
pub spec fn Fraction.exact(self) -> Quotient {
  Quotient { top: @top.value(), bottom: @bottom.value() }
}

// Returns none unless both numbers are above zero.
pub fn Fraction.of(top: Integer, bottom: Integer) -> Fraction? {
  claim (result is not none) == (top.value() > 0 and bottom.value() > 0)
  claim if result is some(made) {
    made.exact().equals(Quotient { top: top.value(), bottom: bottom.value() })
  }

  if not is_positive(top) or not is_positive(bottom) { return none }
  in_lowest_terms(top, bottom)
}

pub fn Fraction.new(top: Int, bottom: Int = 1) -> Fraction {
  require top > 0, bottom > 0
  claim result.exact().equals(Quotient { top, bottom })

  in_lowest_terms(Integer.from_int(top), Integer.from_int(bottom))
}

fn is_positive(number: Integer) -> Bool {
  claim result == (number.value() > 0)

  not number.negative and not number.is_zero()
}

fn in_lowest_terms(top: Integer, bottom: Integer) -> Fraction {
  proved require top.value() > 0 and bottom.value() > 0
  claim result.top.value() * bottom.value() == top.value() * result.bottom.value()

  common = gcd(top, bottom)
  Fraction { top: divide_exactly(top, common), bottom: divide_exactly(bottom, common) }
}

// Returns the greatest common divisor, which is never negative.
pub fn gcd(a: Integer, b: Integer) -> Integer {
  claim result.value() >= 0

  a.magnitude.gcd(b.magnitude).to_integer()
}

// Returns the quotient, for a divisor that's known to leave no remainder.
pub fn divide_exactly(number: Integer, divisor: Integer) -> Integer {
  claim result.value() * divisor.value() == number.value()

  division = number.div_rem_truncated(divisor) else panic("the divisor is zero")
  if not division.remainder.is_zero() { panic("the division leaves a remainder") }
  division.quotient
}

pub fn Fraction.inverse(self) -> Fraction {
  claim result.exact() == @exact().inverse()

  Fraction { top: @bottom, bottom: @top }
}

pub fn Fraction.times(self, other: Fraction) -> Fraction {
  claim result.exact().equals(@exact().times(other.exact()))

  in_lowest_terms(@top.mul(other.top), @bottom.mul(other.bottom))
}

pub fn Fraction.over(self, other: Fraction) -> Fraction {
  claim result.exact().equals(@exact().over(other.exact()))

  @times(other.inverse())
}

pub fn Fraction.is_below(self, other: Fraction) -> Bool {
  claim result == (@top.value() * other.bottom.value() < other.top.value() * @bottom.value())
  claim result == not other.exact().is_at_most(@exact())

  @top.mul(other.bottom).compare(other.top.mul(@bottom)) < 0
}

// Returns -1, 0 or 1, as this is below, equal to or above the other.
pub fn Fraction.compare(self, other: Fraction) -> Int {
  claim (result <= 0) == @exact().is_at_most(other.exact())
  claim (result >= 0) == other.exact().is_at_most(@exact())

  if self == other { return 0 }  // Ties are common in ranking, and this saves the multiplying.
  @top.mul(other.bottom).compare(other.top.mul(@bottom))
}

pub fn Fraction.max(take self, take other: Fraction) -> Fraction {
  claim result.exact() == quotient.larger(@exact(), other.exact())

  if @is_below(other) { other } else { self }
}

pub fn power_of_ten(exponent: Int) -> Fraction {
  claim result.exact() == quotient.power_of_ten(exponent)

  power = Integer.from_int(10).pow(exponent.abs())
  whole = Fraction { top: power, bottom: Integer.from_int(1) }
  if exponent < 0 { whole.inverse() } else { whole }
}

pub fn Fraction.is_whole(self) -> Bool { @bottom == Integer.from_int(1) }

pub Fraction is Shown {
  fn text(self) -> Text {
    if @is_whole() { "{@top}" } else { "{@top}/{@bottom}" }
  }
}
