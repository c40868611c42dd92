import ./helpers { in_short }
import ./parser

fn expanded(formula: Str, ends: Ends) -> Text {
  found = expand(parser.parse(formula), ends)
  in_short(found.parts, found.load)
}

test "the divisions run until nothing is left, or just a load" {
  expect expanded("2s + 1/(3s)", :high) == "series L 2, shunt C 3"
  expect expanded("2s + 1/(3s)", :low) == "series C 3, shunt L 2"
  expect expanded("2s + 1/(3s) + 5", :both) == "series L 2, series C 3, load 5"
}

test "a dead end has the steps that worked, and the obstacle to the next" {
  expect expanded("2s - 1/s", :high) fails DeadEnd { done: [_], obstacle: :negative(_), .. }
  expect expanded("2s - 5", :both) fails DeadEnd { done: [_], obstacle: :wrong_slope(0), .. }
}
