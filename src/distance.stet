// How far one formula is from another, once each bottom's highest coefficient is made 1.
import big { Integer }
import ./formula { Formula }
import ./fraction { Fraction }
import ./quotient { Quotient }

spec fn all_coefficients(formula: Formula) -> [Integer] {
  formula.top.coefficients + formula.bottom.coefficients
}

// The coefficient at this place in `all_coefficients`, over the bottom's highest.
spec fn normalized(formula: Formula, at: Int) -> Quotient {
  (some(own), some(highest)) = (all_coefficients(formula).get(at), all_coefficients(formula).last())
    else return quotient.whole(0)
  Quotient { top: own.value(), bottom: highest.value() }
}

// The size of the other's coefficient minus mine, over the size of mine.
spec fn gap(mine: Formula, other: Formula, at: Int) -> Quotient {
  opaque

  (own, theirs) = (normalized(mine, at), normalized(other, at))
  Quotient {
    top: (theirs.top * own.bottom - own.top * theirs.bottom).abs(),
    bottom: (own.top * theirs.bottom).abs(),
  }
}

// `share` is the largest of the first `count` gaps.
spec fn is_largest_gap(mine: Formula, other: Formula, count: Int, share: Quotient) -> Bool {
  (every at in 0..count {
    gap(mine, other, at).top == 0 or gap(mine, other, at).is_at_most(share)
  }) and (any at in 0..count { gap(mine, other, at).equals(share) })
}

// The tops are as long as each other and so are the bottoms, and `share` is the largest gap. If
// it's below 1, they have the same powers of s.
pub spec fn is_distance(mine: Formula, other: Formula, share: Quotient) -> Bool {
  opaque

  mine.top.coefficients.size == other.top.coefficients.size
    and mine.bottom.coefficients.size == other.bottom.coefficients.size
    and is_largest_gap(mine, other, all_coefficients(mine).size, share)
}

// Returns the largest difference in a coefficient, as a share of mine. It's none if they have
// different powers of s, or no difference. Both have to be in lowest terms.
pub fn between(mine: Formula, other: Formula) -> Fraction? {
  claim if result is some(share) { is_distance(mine, other, share.exact()) }

  if mine.top.coefficients.size != other.top.coefficients.size { return none }
  if mine.bottom.coefficients.size != other.bottom.coefficients.size { return none }
  others = other.top.coefficients + other.bottom.coefficients
  var largest: Fraction? = none
  for at, coefficient in mine.top.coefficients + mine.bottom.coefficients {
    invariant match largest {
      none => every done in 0..at { gap(mine, other, done).top == 0 }
      some(most) => is_largest_gap(mine, other, at, most.exact())
    }

    if coefficient.is_zero() != others[at].is_zero() { return none }
    own = coefficient.mul(other.bottom.highest_coefficient())
    theirs = others[at].mul(mine.bottom.highest_coefficient())
    difference = theirs.sub(own).abs()
    prove gap(mine, other, at) == Quotient { top: difference.value(), bottom: own.value().abs() }
    share = Fraction.of(difference, own.abs()) else continue
    largest = if largest is some(before) { before.max(share) } else { share }
  }

  largest
}
