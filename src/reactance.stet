// The tests that decide whether coils and capacitors alone can make a formula.
import ./division { End }
import ./expansion { DeadEnd }
import ./formula { Formula }
import ./polynomial { Polynomial }

// An impedance that has passed the tests. By Cauer's theorem, any step at either end then gives a
// positive part, and leaves another such impedance.
pub type Reactance { pub readonly formula: Formula }
  claim not @formula.is_zero()
  claim is_odd(@formula) and End.high.has_pole(@formula) and End.low.has_pole(@formula)

// Which powers of s a polynomial has.
pub type Powers = even | odd | mixed

// The first test that failed. They're made in this order.
pub type Refusal =
  | is_zero
  | has_resistance(top: Powers, bottom: Powers)
  | wrong_slope(end: End, power: Int)
  | division_failed(DeadEnd)

// One of the powers below `end` is there, and leaves this remainder when it's halved.
spec fn has_parity(polynomial: Polynomial, remainder: Int, end: Int) -> Bool {
  any power in 0..end { power % 2 == remainder and polynomial.has_power(power) }
}

spec fn Powers.describes(self, polynomial: Polynomial) -> Bool {
  has_even = has_parity(polynomial, 0, polynomial.coefficients.size)
  has_odd = has_parity(polynomial, 1, polynomial.coefficients.size)
  match self {
    :even => not has_odd
    :odd => has_odd and not has_even
    :mixed => has_even and has_odd
  }
}

// One of the top and bottom has only even powers of s, and the other only odd.
spec fn is_odd(formula: Formula) -> Bool {
  (Powers.even.describes(formula.top) and Powers.odd.describes(formula.bottom))
    or (Powers.odd.describes(formula.top) and Powers.even.describes(formula.bottom))
}

// The formula fails the named test, in the way that's given, and passes those before it.
pub spec fn Refusal.is_true_of(self, formula: Formula) -> Bool {
  if formula.is_zero() { return self is :is_zero }
  match self {
    :is_zero => false
    :has_resistance(top, bottom) =>
      not is_odd(formula) and top.describes(formula.top) and bottom.describes(formula.bottom)
    :wrong_slope(end, power) => is_odd(formula)
      and (end == :high or End.high.has_pole(formula))
      and not end.has_pole(formula)
      and power == end.slope_of(formula)
    :division_failed(dead_end) => is_odd(formula)
      and End.high.has_pole(formula)
      and End.low.has_pole(formula)
      and dead_end.is_true_of(formula, :high)
  }
}

// Fails with a Refusal. The formula has to be in lowest terms.
pub fn Reactance.new(formula: Formula) -> Reactance {
  claim if succeeds { result.formula == formula }
  claim if fails Refusal(reason) { reason.is_true_of(formula) }

  if formula.is_zero() { fail Refusal.is_zero }
  (top, bottom) = (powers_in(formula.top), powers_in(formula.bottom))
  if not is_lossless(top, bottom) { fail Refusal.has_resistance(top, bottom) }
  for end in End.all {
    if not end.can_peel(formula) { fail Refusal.wrong_slope(end, end.slope(formula)) }
  }

  // One end is enough: if any ladder exists, so does this one.
  expanded = expansion.expand(formula, :high) catch dead_end {
    fail Refusal.division_failed(dead_end)
  }

  if expanded.load is not none { panic("a formula with no resistance leaves no resistor") }
  Reactance { formula }
}

// It isn't zero, and fails the test for no resistance.
pub fn has_resistance(formula: Formula) -> Bool {
  claim result == (not formula.is_zero() and not is_odd(formula))

  not formula.is_zero() and not is_lossless(powers_in(formula.top), powers_in(formula.bottom))
}

fn powers_in(polynomial: Polynomial) -> Powers {
  claim result.describes(polynomial)

  var has_even = false, has_odd = false
  for power, coefficient in polynomial.coefficients {
    invariant has_even == has_parity(polynomial, 0, power)
    invariant has_odd == has_parity(polynomial, 1, power)

    if coefficient.is_zero() { continue }
    if power % 2 == 0 { has_even = true } else { has_odd = true }
  }

  if has_even and has_odd { :mixed } else if has_odd { :odd } else { :even }
}

// An impedance is imaginary at every real frequency just when it's an odd function of s.
table is_lossless(top: Powers, bottom: Powers) -> Bool {
  :even | :odd  => true
  :odd  | :even => true
  _     | _     => false
}

// The number of parts in each of its ladders.
pub fn Reactance.part_count(self) -> Size {
  max(@formula.top.highest_power(), @formula.bottom.highest_power())
}
