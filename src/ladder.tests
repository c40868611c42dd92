import ./helpers { in_short }
import ./parser

fn built(formula: Str, end: End) -> Text {
  var ladder = Unfinished(parser.parse(formula))
  loop {
    match ladder.peeled(end) {
      :unfinished(longer) => ladder = longer
      :finished(finished) => return in_short(finished.parts)
    }
  }
}

test "a textbook's formula gives its two Cauer ladders" {
  formula = "(s^2 + 1)(s^2 + 9) / s(s^2 + 4)"
  expect built(formula, :high) == "series L 1, shunt C 1/6, series L 12/5, shunt C 5/18"
  expect built(formula, :low) == "series C 4/9, shunt L 31/16, series C 60/961, shunt L 31/15"
}
