// Compares two formulas as complex numbers, at s = jw for every w above zero.
import big { Integer }
import ./formula { Formula }
import ./fraction { Fraction }
import ./polynomial { Polynomial }
import ./sign

// A suggestion with nearly the same coefficients can still be a quite different filter, since a
// narrow band-pass filter's response moves by far more than they do. The owner draws that line at
// a gap of 25% of the size of the formula that was entered.
pub const widest_gap = Fraction(1, 4)

// Whether at some frequency the two are further apart than `widest_gap` times the size of mine.
pub fn strays(mine: Formula, other: Formula) -> Bool { sign.goes_negative(margin(mine, other)) }

// Returns (widest_gap * |mine|)^2 - |other - mine|^2 without its bottom, as a polynomial in w^2.
fn margin(mine: Formula, other: Formula) -> Polynomial {
  own = mine.top.times(other.bottom)
  gap = other.top.times(mine.bottom).plus(own.negated())
  allowed = squared(widest_gap.top).times(squared_size(own))
  allowed.plus(squared(widest_gap.bottom).times(squared_size(gap)).negated())
}

fn squared(number: Integer) -> Polynomial { Polynomial.term(number.mul(number), 0) }

const w_squared = Polynomial.term(Integer.from_int(1), 1)

// Returns |p(jw)|^2 as a polynomial in w^2. The even powers are real, and the odd ones imaginary.
fn squared_size(p: Polynomial) -> Polynomial {
  real = alternating(p, 0)
  imaginary_over_w = alternating(p, 1)
  real.times(real).plus(w_squared.times(imaginary_over_w.times(imaginary_over_w)))
}

// Takes every second coefficient from this power on. Their signs alternate, since j^2 is -1.
fn alternating(p: Polynomial, first: Size) -> Polynomial {
  var taken = List<Integer>()
  for power in first..p.coefficients.size by 2 {
    taken.push(if power % 4 < 2 { p.coefficients[power] } else { p.coefficients[power].neg() })
  }

  Polynomial(taken)
}
