test "an amount has four digits and a prefix" {
  expect amount(Fraction(1), "H") == "1 H"
  expect amount(Fraction(100), "H") == "100 H"
  expect amount(Fraction(1, 6), "F") == "166.7 mF"
  expect amount(Fraction(47, 10_000_000), "F") == "4.7 uF"
  expect amount(Fraction(999_949, 1_000_000), "H") == "999.9 mH"
  expect amount(Fraction(999_950, 1_000_000), "H") == "1 H"
  expect amount(Fraction(7_012_345), "Hz", digit_count: 12) == "7.012345 MHz"
}

test "no value is too large or too small to write" {
  expect amount(power_of_ten(-400).times(Fraction(3, 2)), "F") == "1.5e-400 F"
  expect amount(power_of_ten(12), "H") == "1e12 H"
  expect factor(Fraction(12, 5)) == "2.4x"
  expect factor(Fraction(2500)) == "2,500x"
  expect factor(Fraction(32_196)) == "32,200x"
  expect factor(Fraction(999_900_000)) == "999,900,000x"
  expect factor(Fraction(2_500_000_000)) == "2.5e9x"
}

test "only a number above zero is read" {
  expect parse("7.1M") == Fraction(7_100_000)
  expect parse("1e3") == Fraction(1000)
  expect parse("500m") == Fraction(1, 2)
  expect parse(each("", "k", "0", "-5", "5kk", "5 k", "1/2", "1e")) is none
}

type Whole = Int where it >= 1

test "what's written is within half of its last digit" (top: Whole, bottom: Whole) {
  value = Fraction(top, bottom)
  written = parse(amount(value, "").replace(" ", "")) else panic("it should read back")
  expect written.over(value).is_below(Fraction(100_051, 100_000))
  expect value.over(written).is_below(Fraction(100_051, 100_000))
}

test "a decimal has an exponent only if it would be long" {
  expect decimal(Fraction(2, 3000), 5) == "6.6667e-4"
    and decimal(Fraction(2, 300), 5) == "0.0066667"
  expect decimal(Fraction(999_994), 5) == "999990" and decimal(Fraction(999_995), 5) == "1e6"
  expect decimal(Fraction(3, 2), 5) == "1.5"
}

test "a percentage is rounded up to two digits" {
  expect percentage(Fraction(46, 1_000_000)) == "0.0046%"
  expect percentage(Fraction(4_600_001, 100_000_000_000)) == "0.0047%"
  expect percentage(Fraction(991, 1_000_000)) == "0.1%"
  expect percentage(Fraction(1, 1000)) == "0.1%"
  expect percentage(power_of_ten(-14).over(Fraction(3))) == "0.00000000000034%"
}

test "a percentage is never below the share, or a tenth above it" (top: Whole, bottom: Whole) {
  share = Fraction(top, bottom)
  written = parse(percentage(share).replace("%", "e-2")) else panic("it should read back")
  expect not written.is_below(share) and written.over(share).is_below(Fraction(11, 10))
}
