// Decides exactly whether a polynomial is ever below zero, for any number above zero. Nothing is
// sampled, so no dip is too narrow to be found. This is only tested.
import big { Integer }
import ./polynomial { Polynomial }
import ./squares

// This is Vincent's method. A piece has the signs that the polynomial has on some interval, spread
// over all the numbers above zero. It's cut in two until its coefficients give the answer.
pub fn goes_negative(whole: Polynomial) -> Bool {
  // With a queue, a wide dip is found before a narrow valley has been followed all the way down.
  var pieces = Deque<Polynomial>()

  // A square doesn't change the sign, but the cutting might never end where one touches zero.
  pieces.push_back(squares.divided_out(whole))
  while pieces.pop_front() is some(piece) {
    if not piece.coefficients.any(each => each.negative) { continue }

    // The lowest term decides the sign near zero, and the highest does far from it.
    if piece.coefficients[piece.lowest_power()].negative or piece.highest_coefficient().negative {
      return true
    }

    scaled = stretched(piece, rootless_octaves(piece))
    pieces.push_back(shifted(scaled))            // from 1 up
    pieces.push_back(shifted(reversed(scaled)))  // from 1 down
  }

  false
}

// Any cut gives the right answer, but cuts at 1 alone would take too long to reach a large root. So
// this finds how often 1 can be doubled while each negative term is outweighed by its share of a
// lower, positive one, which is Hong's bound.
fn rootless_octaves(piece: Polynomial) -> Size {
  var limits = List<Size>()
  for power, coefficient in piece.coefficients {
    if not coefficient.negative { continue }
    var limit: Size = 0
    for lower, other in piece.coefficients[..power] {
      lead = other.magnitude.bit_length() - coefficient.magnitude.bit_length() - 1
      if other.sign() > 0 { limit = max(limit, lead / (power - lower) - 1) }
    }

    limits.push(limit)
  }

  limits.min() else panic("a coefficient is negative")
}

// Puts 2^octaves * s in place of s.
fn stretched(piece: Polynomial, octaves: Size) -> Polynomial {
  coefficients = piece.coefficients
  Polynomial(List.filled_by(coefficients.size, power => coefficients[power].shl(octaves * power)))
}

// Puts s + 1 in place of s, by Horner's rule.
fn shifted(piece: Polynomial) -> Polynomial {
  var sum = List<Integer>()
  for coefficient in reverse piece.coefficients {
    sum.insert(0, coefficient)
    for power in 1..sum.size { sum[power - 1] = sum[power - 1].add(sum[power]) }
  }

  Polynomial(sum)
}

// Puts 1/s in place of s, and multiplies by the highest power of s.
fn reversed(piece: Polynomial) -> Polynomial { Polynomial(piece.coefficients.reversed()) }
