// The run of divisions that decides whether a formula can be built, and that a refusal shows.
import ./circuit { folded_onto }
import ./division { End, Step }
import ./formula { Formula }

// The ends that parts may be peeled from.
pub type Ends = both | high | low

// A step takes the high end whenever it's allowed and has a pole.
pub spec fn Ends.first_choice(self, impedance: Formula) -> End {
  match self {
    :both => if End.high.has_pole(impedance) { :high } else { :low }
    :high => :high
    :low => :low
  }
}

pub fn Ends.next(self, impedance: Formula) -> End {
  require not impedance.is_zero()
  claim result == @first_choice(impedance)

  if self == :high or (self == :both and End.high.can_peel(impedance)) { :high } else { :low }
}

// What's still to be built after these steps.
spec fn left_after(formula: Formula, done: [Step]) -> Formula? {
  last = done.last() else return formula
  last.rest()
}

// Each step divides what the one before it left, starting from the formula.
spec fn are_divisions(formula: Formula, ends: Ends, done: [Step]) -> Bool {
  opaque

  every index in 0..done.size {
    left_after(formula, done[..index]) is some(impedance)
      and done[index].divides(impedance, ends.first_choice(impedance))
  }
}

// The steps lead from the formula to `rest`, and their parts, with `rest` behind them, fold back
// to the formula.
pub spec fn leads_to(formula: Formula, ends: Ends, done: [Step], rest: Formula) -> Bool {
  opaque

  are_divisions(formula, ends, done) and left_after(formula, done) == some(rest) and every s: Int {
    if s > 0 {
      folded_onto(done.map(step => step.part), rest.at(s), s).gives(formula.at(s))
    }
  }
}

pub proof fn one_more_step(
  formula: Formula,
  ends: Ends,
  done: [Step],
  rest: Formula,
  step: Step,
  next: Formula,
) {
  require leads_to(formula, ends, done, rest),
    step.divides(rest, ends.first_choice(rest)),
    step.rest() == some(next)
  claim leads_to(formula, ends, done + [step], next)

  longer = done + [step]
  parts = done.map(each => each.part)
  prove are_divisions(formula, ends, longer)

  prove every s: Int {
    if s > 0 {
      folded_onto(parts + [step.part], next.at(s), s).gives(formula.at(s))
    }
  } by {
    circuit.one_more_part(parts, rest.at(s), step.part, next.at(s), formula.at(s), s)
  }
}
