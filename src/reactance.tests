import ./division { Obstacle }
import ./parser

fn tested(formula: Str) -> Reactance { Reactance(parser.parse(formula)) }

fn is_accepted(formula: Str) -> Bool {
  parsed = parser.parse(formula) catch e { panic("{e.message}") }
  _ = Reactance(parsed) catch _ { return false }
  true
}

// Returns how many divisions worked, and what stopped the next.
fn obstacle_in(formula: Str) -> (Size, Obstacle)? {
  _ = tested(formula) catch :division_failed(dead_end) {
    return (dead_end.done.size, dead_end.obstacle)
  }

  none
}

test "each test refuses what it should" {
  expect tested("s - s") fails :is_zero
  expect tested("50") fails :has_resistance(:even, :even)
  expect tested("(s + 1) / s") fails :has_resistance(:mixed, :odd)
  expect tested("s^3 + s") fails :wrong_slope(:high, 3)
  expect tested("(s^2 + 1) / s^3") fails :wrong_slope(:low, -3)
  expect obstacle_in("-s") is some((0, :negative(_)))
  expect obstacle_in("(s^2 - 1) / s") is some((1, :negative(_)))
  expect obstacle_in("(s^4 + s^2 + 1) / (s^3 + s)") is some((1, :wrong_slope(-3)))
}

test "a factor that cancels doesn't count against a formula" {
  expect tested("(s^2 + 1)(s - 5) / s(s - 5)").part_count() == 2
}

// Foster's theorem says which formulas can be built, without any dividing: those whose poles and
// zeros are single and take turns along the frequency axis, starting at 0, with a positive factor.
test "what's accepted agrees with Foster's theorem, for up to five poles and zeros in any order" {
  count = each(0..=5)
  for choices in 0..(2 << count) {
    is_zero = List.filled_by(count + 1, at => (choices >> at) % 2 == 1)
    var formula = if is_zero[0] { "2/3 s" } else { "2/3 / s" }
    for at in 1..=count {
      formula.add("{if is_zero[at] { "*" } else { "/" }}(s^2 + {at * at}/7)")
    }

    take_turns = every at in 1..=count { is_zero[at] != is_zero[at - 1] }
    expect is_accepted(formula) == take_turns
    expect not is_accepted("-{formula}")
    expect not is_accepted("{formula} * (s^2 + 99)^2 / (s^2 + 100)^2")
  }
}

test "the smallest step past a pole is noticed" {
  expect is_accepted("s(s^2 + 1.000000000000000000000001) / (s^2 + 1)")
  expect not is_accepted("s(s^2 + 0.999999999999999999999999) / (s^2 + 1)")
}
