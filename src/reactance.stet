// The tests that decide whether coils and capacitors alone can make a formula.
import ./division { End, Obstacle, Step }
import ./formula { Formula }
import ./polynomial { Polynomial }

// An impedance that has passed the tests. By Cauer's theorem, any step at either end then gives a
// positive part, and leaves another such impedance.
pub type Reactance { pub readonly formula: Formula }
  claim not @formula.is_zero()

// Which powers of s a polynomial has.
pub type Powers = even | odd | mixed

// The first test that failed. They're made in this order.
pub type Refusal =
  | is_zero
  | has_resistance(top: Powers, bottom: Powers)
  | wrong_slope(end: End, power: Int)
  | division_failed(done: List<Step>, rest: Formula, obstacle: Obstacle)

// Fails with a Refusal. The formula has to be in lowest terms.
pub fn Reactance.new(formula: Formula) -> Reactance {
  claim if succeeds { result.formula == formula }

  if formula.is_zero() { fail Refusal.is_zero }
  (top, bottom) = (powers_in(formula.top), powers_in(formula.bottom))
  if not is_lossless(top, bottom) { fail Refusal.has_resistance(top, bottom) }
  for end in End.all {
    slope = end.slope(formula)
    if division.kind_with_slope(slope) is none { fail Refusal.wrong_slope(end, slope) }
  }

  divide_to_the_end(formula)
  Reactance { formula }
}

fn powers_in(polynomial: Polynomial) -> Powers {
  var has_even = false, has_odd = false
  for power, coefficient in polynomial.coefficients {
    if coefficient.is_zero() { continue }
    if power % 2 == 0 { has_even = true } else { has_odd = true }
  }

  if has_even and has_odd { :mixed } else if has_odd { :odd } else { :even }
}

// An impedance is imaginary at every real frequency just when it's an odd function of s.
table is_lossless(top: Powers, bottom: Powers) -> Bool {
  :even | :odd  => true
  :odd  | :even => true
  _     | _     => false
}

// One end is enough: if any ladder exists, so does this one.
fn divide_to_the_end(formula: Formula) {
  var done = List<Step>(), rest = formula
  loop {
    step = division.peel(rest, :high) catch obstacle {
      fail Refusal.division_failed(done, rest, obstacle)
    }

    rest = step.rest() else return
    done.push(step)
  }
}

// The number of parts in each of its ladders.
pub fn Reactance.part_count(self) -> Size {
  max(@formula.top.highest_power(), @formula.bottom.highest_power())
}
