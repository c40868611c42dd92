// The arithmetic that claims use for the value of a formula, or of a circuit, at one value of s.
// None of it is built into the program.
import big

// A number written as top / bottom. With a bottom of 0 it's infinite, as an open circuit is.
pub spec data Quotient { top: Int, bottom: Int }

pub spec fn whole(number: Int) -> Quotient { Quotient { top: number, bottom: 1 } }

pub spec fn Quotient.is_undefined(self) -> Bool { @top == 0 and @bottom == 0 }
pub spec fn Quotient.is_positive(self) -> Bool { @top > 0 and @bottom > 0 }

// The two are the same number. Since 0/0 would match anything, this one may only be undefined where
// the other is too.
pub spec fn Quotient.gives(self, other: Quotient) -> Bool {
  @top * other.bottom == other.top * @bottom and (other.is_undefined() or not @is_undefined())
}

pub spec fn Quotient.plus(self, other: Quotient) -> Quotient {
  Quotient { top: @top * other.bottom + other.top * @bottom, bottom: @bottom * other.bottom }
}

pub spec fn Quotient.times(self, other: Quotient) -> Quotient {
  Quotient { top: @top * other.top, bottom: @bottom * other.bottom }
}

pub spec fn Quotient.over(self, other: Quotient) -> Quotient { @times(other.inverse()) }
pub spec fn Quotient.negated(self) -> Quotient { Quotient { top: -@top, bottom: @bottom } }
pub spec fn Quotient.inverse(self) -> Quotient { Quotient { top: @bottom, bottom: @top } }

pub spec fn power_of_ten(exponent: Int) -> Quotient {
  if exponent < 0 {
    Quotient { top: 1, bottom: big.power(10, -exponent) }
  } else {
    Quotient { top: big.power(10, exponent), bottom: 1 }
  }
}

pub proof fn giving_is_transitive(a: Quotient, b: Quotient, c: Quotient) {
  require a.gives(b), b.gives(c)
  claim a.gives(c)
}

pub proof fn adding_back(term: Quotient, difference: Quotient, whole: Quotient) {
  require term.bottom != 0, difference.gives(whole.plus(term.negated()))
  claim term.plus(difference).gives(whole)
}

pub proof fn adding_to_both(term: Quotient, a: Quotient, b: Quotient) {
  require term.bottom != 0, a.gives(b)
  claim term.plus(a).gives(term.plus(b))
}

// A product stays the same if its factors are swapped for equal ones.
pub proof fn equal_factors(product: Quotient, a: Quotient, b: Quotient, c: Quotient, d: Quotient) {
  require a.is_positive(), b.is_positive(), c.is_positive(), d.is_positive()
  require product.gives(a.times(b)), a.gives(c), b.gives(d)
  claim product.gives(c.times(d))

  prove a.times(b).gives(c.times(d))

  giving_is_transitive(product, a.times(b), c.times(d))
}
