fn is_at(found: [F64], x: F64, y: F64) -> Bool {
  (found[0] - x).abs() < 1e-4 and (found[1] - y).abs() < 1e-4
}

test "errors that can't all be zero are shared out" {
  expect is_at(
    minimize([0.0, 0.0], at => [at[0] - 1.0, at[1] - 2.0, at[0] + at[1] - 6.0]),
    2.0,
    3.0,
  )
}

test "minimizing follows a narrow, curved valley to the bottom" {
  expect is_at(minimize([-1.2, 1.0], at => [10.0 * (at[1] - at[0] * at[0]), 1.0 - at[0]]), 1.0, 1.0)
}

test "minimizing stays at the start if no step helps" {
  error = each(0.0, 1.0, F64.nan())
  expect minimize([3.0, 4.0], _ => [error]) == [3.0, 4.0]
}
