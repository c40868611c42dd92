// The divisions that decide whether coils and capacitors with a load can make a formula.
import ./circuit { Part }
import ./division { End, Obstacle, Step }
import ./expansion { Ends, leads_to }
import ./formula { Formula }
import ./reactance

// An impedance that has been divided down to a load, and the parts that came off on the way.
//
// Such a ladder only blocks a signal at the two ends, and taking a whole pole leaves another such
// impedance. So once one order of ends has worked, any step at an end with a pole does.
pub type Filter { pub readonly formula: Formula, pub readonly parts: List<Part> }
  claim not @formula.is_zero()

pub type Refusal = plain_resistor | step_failed(done: List<Step>, rest: Formula, failure: Failure)

pub type Failure =
  | negative_part(Part)  // The quotient is minus this part.
  | negative_load
  | no_pole
  | forbidden_end(End)  // The only pole is at this end, which --ends rules out.

spec fn Failure.is_true_of(self, rest: Formula, ends: Ends) -> Bool {
  match self {
    :negative_part(part) => ends.first_choice(rest).looks_like(rest, part, -1)
    :negative_load => rest.is_number() and rest.top.at(1) * rest.bottom.at(1) < 0
    :no_pole => not rest.is_number() and not End.high.has_pole(rest) and not End.low.has_pole(rest)
    :forbidden_end(:high) => ends == :low and End.high.has_pole(rest) and not End.low.has_pole(rest)
    :forbidden_end(:low) => ends == :high and End.low.has_pole(rest) and not End.high.has_pole(rest)
  }
}

pub spec fn Refusal.is_true_of(self, formula: Formula, ends: Ends) -> Bool {
  match self {
    :plain_resistor => formula.is_number() and formula.top.at(1) * formula.bottom.at(1) > 0
    :step_failed(done, rest, failure) =>
      leads_to(formula, ends, done, rest) and failure.is_true_of(rest, ends)
  }
}

// A resonant trap has no pole at either end.
pub fn Refusal.could_be_a_trap(self) -> Bool { self is :step_failed(_, _, :no_pole) }

// Fails with a Refusal. The formula has to be in lowest terms.
pub fn Filter.new(formula: Formula, ends: Ends) -> Filter {
  require reactance.has_resistance(formula)
  claim if succeeds { result.formula == formula }
  claim if fails Refusal(reason) { reason.is_true_of(formula, ends) }

  if formula.as_resistor() is not none { fail Refusal.plain_resistor }
  var done = List<Step>(), rest = formula
  while rest.as_resistor() is none {
    // This is what makes the steps that a refusal shows true ones.
    invariant leads_to(formula, ends, done, rest) and not rest.is_zero()

    step = division.peel(rest, ends.next(rest)) catch obstacle {
      fail Refusal.step_failed(done, rest, failure_of(rest, obstacle))
    }

    next = step.rest() else panic("taking a coil or a capacitor away leaves the resistance")
    proof expansion.one_more_step(formula, ends, done, rest, step, next)
    rest = next
    done.push(step)
  }

  Filter { formula, parts: done.map(step => step.part) }
}

fn failure_of(rest: Formula, obstacle: Obstacle) -> Failure {
  if obstacle is :negative(part) { return :negative_part(part) }
  if rest.is_number() { return :negative_load }
  if End.all.first_where(end => end.can_peel(rest)) is some(end) { return :forbidden_end(end) }
  :no_pole
}
