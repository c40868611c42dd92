// The arithmetic that claims use for the value of a formula, or of a circuit, at one value of s.
// None of it is built into the program.
import big

// A number written as top / bottom. With a bottom of 0 it's infinite, as an open circuit is.
pub spec data Quotient { top: Int, bottom: Int }

pub spec fn whole(number: Int) -> Quotient { Quotient { top: number, bottom: 1 } }

pub spec fn Quotient.is_undefined(self) -> Bool { @top == 0 and @bottom == 0 }
pub spec fn Quotient.is_positive(self) -> Bool { @top > 0 and @bottom > 0 }

// The two are the same number. Since 0/0 would match anything, this one may only be undefined where
// the other is too.
pub spec fn Quotient.gives(self, other: Quotient) -> Bool {
  @top * other.bottom == other.top * @bottom and (other.is_undefined() or not @is_undefined())
}

pub spec fn Quotient.plus(self, other: Quotient) -> Quotient {
  Quotient { top: @top * other.bottom + other.top * @bottom, bottom: @bottom * other.bottom }
}

pub spec fn Quotient.times(self, other: Quotient) -> Quotient {
  Quotient { top: @top * other.top, bottom: @bottom * other.bottom }
}

pub spec fn Quotient.over(self, other: Quotient) -> Quotient { @times(other.inverse()) }
pub spec fn Quotient.negated(self) -> Quotient { Quotient { top: -@top, bottom: @bottom } }
pub spec fn Quotient.inverse(self) -> Quotient { Quotient { top: @bottom, bottom: @top } }

pub spec fn Quotient.power(self, exponent: Int) -> Quotient {
  raised = Quotient { top: @top.power(exponent.abs()), bottom: @bottom.power(exponent.abs()) }
  if exponent < 0 { raised.inverse() } else { raised }
}

pub spec fn power_of_ten(exponent: Int) -> Quotient {
  if exponent < 0 {
    Quotient { top: 1, bottom: big.power(10, -exponent) }
  } else {
    Quotient { top: big.power(10, exponent), bottom: 1 }
  }
}

pub proof fn giving_is_transitive(a: Quotient, b: Quotient, c: Quotient) {
  require a.gives(b), b.gives(c)
  claim a.gives(c)
}

pub proof fn adding_back(term: Quotient, difference: Quotient, whole: Quotient) {
  require term.bottom != 0, difference.gives(whole.plus(term.negated()))
  claim term.plus(difference).gives(whole)
}

pub proof fn adding_to_both(term: Quotient, a: Quotient, b: Quotient) {
  require term.bottom != 0, a.gives(b)
  claim term.plus(a).gives(term.plus(b))
}

// This only orders numbers above zero, and is false of any others.
pub spec fn Quotient.is_at_most(self, other: Quotient) -> Bool {
  opaque

  @is_positive() and other.is_positive() and @top * other.bottom <= other.top * @bottom
}

// The two are the same number, and it's above zero.
pub spec fn Quotient.equals(self, other: Quotient) -> Bool {
  @is_at_most(other) and other.is_at_most(self)
}

pub spec fn larger(a: Quotient, b: Quotient) -> Quotient {
  if b.is_at_most(a) { a } else { b }
}

pub spec fn smaller(a: Quotient, b: Quotient) -> Quotient {
  if a.is_at_most(b) { a } else { b }
}

pub proof fn order_is_total(a: Quotient, b: Quotient) {
  about a.is_at_most(b)
  claim (a.is_at_most(b) or b.is_at_most(a)) == (a.is_positive() and b.is_positive())
}

pub proof fn order_is_transitive(a: Quotient, b: Quotient, c: Quotient) {
  about a.is_at_most(b), b.is_at_most(c)
  claim if a.is_at_most(b) and b.is_at_most(c) { a.is_at_most(c) }
}

pub proof fn inverting_reverses_order(a: Quotient, b: Quotient) {
  claim a.is_at_most(b) == b.inverse().is_at_most(a.inverse())
}

pub proof fn multiplying_keeps_order(a: Quotient, b: Quotient, c: Quotient, d: Quotient) {
  require a.is_at_most(c), b.is_at_most(d)
  claim a.times(b).is_at_most(c.times(d))

  prove a.times(b).is_at_most(c.times(b))
  prove c.times(b).is_at_most(c.times(d))
}

pub proof fn dividing_keeps_order(a: Quotient, b: Quotient, c: Quotient, d: Quotient) {
  require a.is_at_most(c), d.is_at_most(b)
  claim a.over(b).is_at_most(c.over(d))

  // Dividing is multiplying by the inverse.
  inverting_reverses_order(d, b)
  multiplying_keeps_order(a, b.inverse(), c, d.inverse())
}

pub proof fn multiplying_equals(a: Quotient, b: Quotient, c: Quotient, d: Quotient) {
  require a.equals(c), b.equals(d)
  claim a.times(b).equals(c.times(d))

  multiplying_keeps_order(a, b, c, d)
  multiplying_keeps_order(c, d, a, b)  // Each side is at most the other.
}

pub proof fn dividing_equals(a: Quotient, b: Quotient, c: Quotient, d: Quotient) {
  require a.equals(c), b.equals(d)
  claim a.over(b).equals(c.over(d))

  dividing_keeps_order(a, b, c, d)  // The left side is at most the right.
  dividing_keeps_order(c, d, a, b)  // The right side is at most the left.
}
