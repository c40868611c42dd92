// Reads and writes amounts with metric prefixes, such as 7.1M and 530.5 nF.
import ./fraction { Fraction, power_of_ten }
import ./parser

table Prefix | symbol: Str | exponent: Int {
  femto      | "f"         | -15
  pico       | "p"         | -12
  nano       | "n"         | -9
  micro      | "u"         | -6
  milli      | "m"         | -3
  unit       | ""          | 0
  kilo       | "k"         | 3
  mega       | "M"         | 6
  giga       | "G"         | 9
}

// Reads a number above zero, which may end with a prefix.
pub fn parse(text: Str) -> Fraction? {
  for prefix in Prefix.all {
    if text.strip_suffix(prefix.symbol) is some(rest)
        and parser.parse_positive(rest) is some(number) {
      return number.times(power_of_ten(prefix.exponent))
    }
  }

  none
}

pub type DigitCount = Int where it >= 2

// The first of `digits` stands for 10^exponent.
data Rounded { digits: Text, exponent: Int }

fn rounded(value: Fraction, digit_count: DigitCount, rounding: Round = :half_up) -> Rounded {
  guess = "{value.top}".size - "{value.bottom}".size
  exponent = if value.is_below(power_of_ten(guess)) { guess - 1 } else { guess }
  shifted = value.times(power_of_ten(digit_count - 1 - exponent))
  digits = "{shifted.top.div_rounded(shifted.bottom, rounding) else panic("a bottom isn't zero")}"

  // Rounding 9.9999 up carries into one more digit.
  Rounded { digits, exponent: exponent + digits.size - digit_count }
}

fn Rounded.with_point_after(self, whole_digits: Int) -> Text {
  if whole_digits >= @digits.size { return @digits.pad_end(whole_digits, '0') }
  "{@digits[..whole_digits]}.{@digits[whole_digits..]}".without_trailing_zeros()
}

fn Rounded.plain(self) -> Text {
  if @exponent >= 0 { return @with_point_after(@exponent + 1) }
  "0.{"0".repeat(-@exponent - 1)}{@digits}".without_trailing_zeros()
}

fn Rounded.scientific(self) -> Text { "{@with_point_after(1)}e{@exponent}" }

// Writes an amount such as "530.5 nF", or "1.5e-20 F" if no prefix suits it.
pub fn amount(value: Fraction, unit: Str, digit_count: DigitCount = 4) -> Text {
  number = rounded(value, digit_count)
  prefix = Prefix.all.first_where(each => each.exponent <= number.exponent < each.exponent + 3)
    else return "{number.scientific()} {unit}"
  "{number.with_point_after(number.exponent - prefix.exponent + 1)} {prefix.symbol}{unit}"
}

// Writes how many times one value is another, such as "2.4x" or "32,200x".
pub fn factor(value: Fraction) -> Text {
  number = rounded(value, 4)
  written = match number.exponent {
    0..=8 => number.with_point_after(number.exponent + 1).with_commas()
    else => number.scientific()
  }

  "{written}x"
}

// Writes a number that a formula can have in it, such as "0.618" or "4.7e-9".
pub fn decimal(value: Fraction, digit_count: DigitCount) -> Text {
  number = rounded(value, digit_count)
  if -3 <= number.exponent <= 5 { number.plain() } else { number.scientific() }
}

// Writes a share as a percentage such as "0.0046%", rounded up to two digits.
pub fn percentage(share: Fraction) -> Text {
  "{rounded(share.times(Fraction(100)), 2, :up).plain()}%"
}
