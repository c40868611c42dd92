pub type Coefficient = Int where -9 <= it <= 9
type Coefficients = List<Coefficient> where it.size <= 6

// The coefficients start with the constant.
pub fn polynomial(coefficients: [Int]) -> Polynomial {
  var sum = Polynomial.zero()
  for power, each in coefficients {
    sum = sum.plus(Polynomial.term(Integer.from_int(each), power))
  }

  sum
}

fn drawn(coefficients: Coefficients) -> Polynomial {
  polynomial(coefficients.map(each => Int(each)))
}

expect "{polynomial([4, -1, 0, 2, 0])}" == "2s^3 - s + 4"
expect "{polynomial([-1, 0, -1])}" == "-s^2 - 1"
expect "{polynomial([0, 0])}" == "0"
expect polynomial([1, 1]).times(polynomial([-1, 1])) == polynomial([-1, 0, 1])

test "the highest and lowest powers are those with a coefficient" {
  expect polynomial([0, 3, 0, 1, 0]).highest_power() == 3
  expect polynomial([0, 3, 0, 1, 0]).lowest_power() == 1
}

test "equal polynomials are the same value" (a: Coefficients, b: Coefficients) {
  expect drawn(a).plus(drawn(a).negated()) == Polynomial.zero()
  expect drawn(a).times(drawn(b)) == drawn(b).times(drawn(a))
}

expect common_term(polynomial([0, 0, 12, -18]), polynomial([0, 30])) == polynomial([0, 6])

test "dividing undoes multiplying" (a: Coefficients, b: Coefficients) {
  if drawn(b).is_zero() { return }
  expect drawn(a).times(drawn(b)).divided_exactly(drawn(b)) == drawn(a)
}

test "a common factor is found whole" (shared_part: Coefficients, other: Coefficients) {
  factor = drawn(shared_part).without_content()

  // Two polynomials that differ by 1 have nothing in common.
  found =
    common_factor(factor.times(drawn(other)), factor.times(drawn(other).plus(polynomial([1]))))
  expect found == factor or found == factor.negated()
}
