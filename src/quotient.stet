// The arithmetic that claims use for the value of a formula, or of a circuit, at one value of s.
// None of it is built into the program.

// A number written as top / bottom. With a bottom of 0 it's infinite, as an open circuit is.
pub spec data Quotient { top: Int, bottom: Int }

pub spec fn Quotient.is_undefined(self) -> Bool { @top == 0 and @bottom == 0 }

// The two are the same number. Since 0/0 would match anything, this one may only be undefined where
// the other is too.
pub spec fn Quotient.gives(self, other: Quotient) -> Bool {
  @top * other.bottom == other.top * @bottom and (other.is_undefined() or not @is_undefined())
}

pub spec fn Quotient.plus(self, other: Quotient) -> Quotient {
  Quotient { top: @top * other.bottom + other.top * @bottom, bottom: @bottom * other.bottom }
}

pub spec fn Quotient.times(self, other: Quotient) -> Quotient {
  Quotient { top: @top * other.top, bottom: @bottom * other.bottom }
}

pub spec fn Quotient.negated(self) -> Quotient { Quotient { top: -@top, bottom: @bottom } }
pub spec fn Quotient.inverse(self) -> Quotient { Quotient { top: @bottom, bottom: @top } }

pub proof fn giving_is_transitive(a: Quotient, b: Quotient, c: Quotient) {
  require a.gives(b), b.gives(c)
  claim a.gives(c)
}

pub proof fn adding_back(term: Quotient, difference: Quotient, whole: Quotient) {
  require term.bottom != 0, difference.gives(whole.plus(term.negated()))
  claim term.plus(difference).gives(whole)
}

pub proof fn adding_to_both(term: Quotient, a: Quotient, b: Quotient) {
  require term.bottom != 0, a.gives(b)
  claim term.plus(a).gives(term.plus(b))
}
