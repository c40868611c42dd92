fn term(coefficient: Int, power: Size) -> Formula {
  Formula.term(Integer.from_int(coefficient), power)
}

fn Formula.over(self, other: Formula) -> Formula { @times(other.inverse()) }

expect "{term(2, 1).plus(term(3, 1).inverse())}" == "(6s^2 + 1) / (3s)"
expect "{term(1, 1).inverse()}" == "1 / s"
expect "{term(1, 1).plus(term(-1, 0)).power(3)}" == "s^3 - 3s^2 + 3s - 1"

test "lowest terms have no common factor, and a positive bottom" {
  common = term(2, 1).plus(term(-6, 0))
  expect "{term(4, 3).times(common).over(term(-6, 1).times(common)).in_lowest_terms()}"
    == "(-2s^2) / 3"
  expect "{term(0, 0).over(common.negated()).in_lowest_terms()}" == "0"
}
