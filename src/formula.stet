// Ratios of polynomials in s.
import big { Integer }
import ./fraction { Fraction }
import ./polynomial { Polynomial }
import ./quotient { Quotient }

// Arithmetic doesn't cancel what the top and the bottom have in common, so compare formulas
// `in_lowest_terms`.
pub data Formula { top: Polynomial, bottom: Polynomial } where not bottom.is_zero()

pub spec fn Formula.at(self, s: Int) -> Quotient {
  Quotient { top: @top.at(s), bottom: @bottom.at(s) }
}

pub fn Formula.term(coefficient: Integer, power: Size = 0) -> Formula {
  claim every s: Int {
    result.at(s) == quotient.whole(coefficient.value() * s.power(power))
  }

  Formula {
    top: Polynomial.term(coefficient, power),
    bottom: Polynomial.term(Integer.from_int(1), 0),
  }
}

pub fn Formula.is_zero(self) -> Bool {
  claim result == every power: Int { not @top.has_power(power) }

  @top.is_zero()
}

// It's written without s, and isn't zero.
pub fn Formula.is_number(self) -> Bool {
  @top.coefficients.size == 1 and @bottom.coefficients.size == 1
}

// It's just a number above zero, as a resistor's impedance is.
pub spec fn Formula.is_resistor(self) -> Bool { @is_number() and @top.at(1) * @bottom.at(1) > 0 }

// Returns the resistor's ohms, if it is one.
pub fn Formula.as_resistor(self) -> Fraction? {
  claim (result is not none) == @is_resistor()
  claim if result is some(ohms) {
    every s: Int { ohms.exact().gives(@at(s)) }
  }

  if not @is_number() { return none }
  top = @top.coefficients[0]
  bottom = @bottom.coefficients[0]

  // Neither the top nor the bottom depends on s.
  prove every s: Int {
    @at(s) == Quotient { top: top.value(), bottom: bottom.value() }
  } by {
    polynomial.constants_never_change(@top, s)
    polynomial.constants_never_change(@bottom, s)  // The bottom is a constant too.
  }

  if top.negative == bottom.negative { Fraction.of(top.abs(), bottom.abs()) } else { none }
}

pub fn Formula.plus(self, other: Formula) -> Formula {
  claim every s: Int { result.at(s) == @at(s).plus(other.at(s)) }

  Formula {
    top: other.bottom.times(@top).plus(other.top.times(@bottom)),
    bottom: other.bottom.times(@bottom),
  }
}

pub fn Formula.times(self, other: Formula) -> Formula {
  claim every s: Int { result.at(s) == @at(s).times(other.at(s)) }

  Formula { top: @top.times(other.top), bottom: @bottom.times(other.bottom) }
}

pub fn Formula.negated(self) -> Formula {
  claim every s: Int { result.at(s) == @at(s).negated() }

  Formula { top: @top.negated(), bottom: @bottom }
}

pub fn Formula.inverse(self) -> Formula {
  require not @is_zero()
  claim every s: Int { result.at(s) == @at(s).inverse() }

  Formula { top: @bottom, bottom: @top }
}

pub fn Formula.power(self, exponent: Size) -> Formula {
  claim every s: Int { result.at(s) == @at(s).power(exponent) }

  if exponent == 0 { return Formula.term(Integer.from_int(1)) }
  half = @power(exponent / 2)
  prove every s: Int {
    half.at(s).times(half.at(s)) == @at(s).power(2 * (exponent / 2))
  } by {
    power_of_sum(@top.at(s), exponent / 2, exponent / 2)
    power_of_sum(@bottom.at(s), exponent / 2, exponent / 2)
  }

  if exponent % 2 == 0 { half.times(half) } else { half.times(half).times(self) }
}

pub fn Formula.in_lowest_terms(self) -> Formula {
  claim every s: Int { result.at(s).gives(@at(s)) }

  @canceled(polynomial.common_factor(@top, @bottom)).without_common_term()
}

// Cancels a common number and power of s, and makes the bottom's highest coefficient positive.
pub fn Formula.without_common_term(self) -> Formula {
  claim every s: Int { result.at(s).gives(@at(s)) }

  common = if @is_zero() { @bottom } else { polynomial.common_term(@top, @bottom) }
  keeps_sign = common.highest_coefficient().negative == @bottom.highest_coefficient().negative
  @canceled(if keeps_sign { common } else { common.negated() })
}

fn Formula.canceled(self, factor: Polynomial) -> Formula {
  claim every s: Int { result.at(s).gives(@at(s)) }

  Formula { top: @top.divided_exactly(factor), bottom: @bottom.divided_exactly(factor) }
}

pub Formula is Shown {
  fn text(self) -> Text {
    bottom = "{@bottom}"
    if bottom == "1" { "{@top}" } else { "{grouped("{@top}")} / {grouped(bottom)}" }
  }
}

// Puts parentheses around anything but a number or s alone.
fn grouped(text: Str) -> Text {
  if text == "s" or text.bytes.all(byte => byte.is_digit()) { text } else { "({text})" }
}
