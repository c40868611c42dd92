import ./polynomial { Coefficient, polynomial }

type Count = Int where 0 <= it <= 5

test "without its squares, a polynomial keeps each factor that it has an odd number of times" (
  counts: [Count; 4],
  scale: Coefficient,
) {
  factors = [polynomial([0, 1]), polynomial([3, -2]), polynomial([-2, 0, 1]), polynomial([1, 1, 1])]
  var whole = polynomial([scale]), expected = polynomial([scale])
  for at, factor in factors {
    for _ in 0..counts[at] { whole = whole.times(factor) }
    if counts[at] % 2 == 1 { expected = expected.times(factor) }
  }

  expect divided_out(whole) == expected
}

test "the prime neither hides a square nor makes one up" {
  modulus = prime.to_int() else panic("it's small")
  hidden = polynomial([-1, modulus])
  expect divided_out(hidden.times(hidden)) == polynomial([1])
  expect divided_out(polynomial([-modulus, 0, 1])) == polynomial([-modulus, 0, 1])
}
