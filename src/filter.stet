// Decides whether coils and capacitors with a load can make a formula.
import ./circuit { Part }
import ./division { End }
import ./expansion { DeadEnd, Ends }
import ./formula { Formula }
import ./reactance

// An impedance that has been divided down to a load, and the parts that came off on the way.
//
// Such a ladder only blocks a signal at the two ends, and taking a whole pole leaves another such
// impedance. So once one order of ends has worked, any step at an end with a pole does.
pub type Filter { pub readonly formula: Formula, pub readonly parts: List<Part> }
  claim not @formula.is_zero()

pub type Refusal = plain_resistor | negative_part(DeadEnd) | no_next_part(DeadEnd, Leftover)

// Why what's left is neither a load nor the start of another part.
pub type Leftover =
  | negative_load
  | no_pole
  | forbidden_end(End)  // The only pole is at this end, which --ends rules out.

spec fn Leftover.is_true_of(self, rest: Formula, ends: Ends) -> Bool {
  match self {
    :negative_load => rest.is_number() and rest.top.at(1) * rest.bottom.at(1) < 0
    :no_pole => not rest.is_number() and not End.high.has_pole(rest) and not End.low.has_pole(rest)
    :forbidden_end(:high) => ends == :low and End.high.has_pole(rest) and not End.low.has_pole(rest)
    :forbidden_end(:low) => ends == :high and End.low.has_pole(rest) and not End.high.has_pole(rest)
  }
}

pub spec fn Refusal.is_true_of(self, formula: Formula, ends: Ends) -> Bool {
  match self {
    :plain_resistor => formula.is_resistor()
    :negative_part(dead_end) =>
      dead_end.is_true_of(formula, ends) and dead_end.obstacle is :negative(_)
    :no_next_part(dead_end, leftover) =>
      dead_end.is_true_of(formula, ends) and leftover.is_true_of(dead_end.rest, ends)
  }
}

// A resonant trap has no pole at either end.
pub fn Refusal.could_be_a_trap(self) -> Bool { self is :no_next_part(_, :no_pole) }

// Fails with a Refusal. The formula has to be in lowest terms.
pub fn Filter.new(formula: Formula, ends: Ends) -> Filter {
  require reactance.has_resistance(formula)
  claim if succeeds { result.formula == formula }
  claim if fails Refusal(reason) { reason.is_true_of(formula, ends) }

  if formula.as_resistor() is not none { fail Refusal.plain_resistor }
  expanded = expansion.expand(formula, ends) catch dead_end { fail refusal_at(dead_end) }
  if expanded.load is none {
    panic("taking a coil or a capacitor away leaves the resistance")
  }

  Filter { formula, parts: expanded.parts }
}

fn refusal_at(take dead_end: DeadEnd) -> Refusal {
  if dead_end.obstacle is :negative(_) { return :negative_part(dead_end) }
  leftover = leftover_of(dead_end.rest)
  :no_next_part(dead_end, leftover)
}

fn leftover_of(rest: Formula) -> Leftover {
  if rest.is_number() { return :negative_load }
  if End.all.first_where(end => end.can_peel(rest)) is some(end) { return :forbidden_end(end) }
  :no_pole
}
