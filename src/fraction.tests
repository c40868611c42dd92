type Small = Int where 1 <= it <= 1000

expect "{Fraction(6, 4)}" == "3/2"
expect "{Fraction(6, 3)}" == "2"
expect Fraction(2, 3).times(Fraction(9, 4)) == Fraction(3, 2)

test "only numbers above zero make a fraction" (top: i8, bottom: i8) {
  made = Fraction.of(Integer.from_int(top), Integer.from_int(bottom))
  expect (made is not none) == (top > 0 and bottom > 0)
}

test "equal values are the same fraction" (top: Small, bottom: Small, factor: Small) {
  expect Fraction(top * factor, bottom * factor) == Fraction(top, bottom)
  expect Fraction(top, bottom).times(Fraction(top, bottom).inverse()) == Fraction(1)
}
