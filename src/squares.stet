// Divides the squared factors out of a polynomial, for sign.stet. This is only tested.
import big { Integer }
import ./polynomial { Polynomial, common_factor }

// Returns the polynomial with no root repeated.
pub fn divided_out(whole: Polynomial) -> Polynomial {
  if whole.is_zero() or surely_share_no_factor(whole, derivative(whole)) { return whole }

  // The derivative has each factor once less.
  extra = common_factor(whole, derivative(whole))
  repeated = common_factor(extra, whole.divided_exactly(extra))
  if repeated.highest_power() == 0 { return whole }
  divided_out(whole.divided_exactly(repeated.times(repeated)))
}

fn derivative(p: Polynomial) -> Polynomial {
  Polynomial(
    List.filled_by(p.highest_power(), power => p.coefficients[power + 1].mul_int(power + 1))
  )
}

// `common_factor` can take minutes with long coefficients. This is the same algorithm modulo a
// prime, which keeps any common factor so long as it keeps a's highest term.
fn surely_share_no_factor(a: Polynomial, b: Polynomial) -> Bool {
  if residue(a.highest_coefficient()).is_zero() { return false }
  polynomial.last_remainder(a, b, modulo_prime).highest_power() == 0
}

const prime = Integer.from_int(2_147_483_647)

fn modulo_prime(p: Polynomial) -> Polynomial { Polynomial(p.coefficients.map(residue)) }

fn residue(number: Integer) -> Integer {
  number.div_rem_floor(prime)?.remainder else panic("a prime isn't zero")
}
