import ./helpers { in_short }
import ./parser

fn built(formula: Str, end: End) -> Text {
  var ladder = Unfinished(parser.parse(formula))
  loop {
    match ladder.peeled(end) {
      :unfinished(longer) => ladder = longer
      :finished(finished) => return in_short(finished.parts, finished.load)
    }
  }
}

test "a textbook's formula gives its two Cauer ladders" {
  formula = "(s^2 + 1)(s^2 + 9) / s(s^2 + 4)"
  expect built(formula, :high) == "series L 1, shunt C 1/6, series L 12/5, shunt C 5/18"
  expect built(formula, :low) == "series C 4/9, shunt L 31/16, series C 60/961, shunt L 31/15"
}

test "a ladder ends in a load when what's left is a number above zero" {
  expect built("(2s^3 + 2s^2 + 2s + 1) / (2s^2 + 2s + 1)", :high)
    == "series L 1, shunt C 2, series L 1, load 1"
  expect built("(2s^2 + s + 4) / (s^2 + 4s)", :low) == "series C 1, shunt L 1/2, load 2"
  expect built("s - 1", :high) fails :wrong_slope(0)
}
