// The run of divisions that decides whether a formula can be built, and that a refusal shows.
import ./circuit { Part, folded_onto }
import ./division { End, Obstacle, Step }
import ./formula { Formula }
import ./fraction { Fraction }

// The ends that parts may be peeled from.
pub type Ends = both | high | low

// A step takes the high end whenever it's allowed and has a pole.
spec fn Ends.first_choice(self, impedance: Formula) -> End {
  match self {
    :both => if End.high.has_pole(impedance) { :high } else { :low }
    :high => :high
    :low => :low
  }
}

fn Ends.next(self, impedance: Formula) -> End {
  require not impedance.is_zero()
  claim result == @first_choice(impedance)

  if self == :high or (self == :both and End.high.can_peel(impedance)) { :high } else { :low }
}

// The parts that came off, in order, and the load if a resistor was left behind them.
pub data Expansion { parts: List<Part>, load: Fraction? }

// The steps that worked, the impedance that they left, and why the next step failed.
pub data DeadEnd { done: List<Step>, rest: Formula, obstacle: Obstacle }

// A resistor is never a dead end, since it's the load.
pub spec fn DeadEnd.is_true_of(self, formula: Formula, ends: Ends) -> Bool {
  leads_to(formula, ends, @done, @rest)
    and @obstacle.is_true_of(@rest, ends.first_choice(@rest))
    and not @rest.is_zero()
    and not @rest.is_resistor()
}

// Peels parts off until nothing is left, or just a resistor. Fails with a DeadEnd.
pub fn expand(formula: Formula, ends: Ends) -> Expansion {
  require not formula.is_zero()
  claim if fails DeadEnd(dead_end) { dead_end.is_true_of(formula, ends) }

  var done = List<Step>(), rest = formula
  while rest.as_resistor() is none {
    // This is what makes the steps that a refusal shows true ones.
    invariant leads_to(formula, ends, done, rest) and not rest.is_zero()

    step = division.peel(rest, ends.next(rest)) catch obstacle {
      fail DeadEnd { done, rest, obstacle }
    }

    next = step.rest() else return Expansion { parts: parts_of(done) + [step.part], load: none }
    proof one_more_step(formula, ends, done, rest, step, next)
    rest = next
    done.push(step)
  }

  Expansion { parts: parts_of(done), load: rest.as_resistor() }
}

fn parts_of(steps: [Step]) -> List<Part> { steps.map(step => step.part) }

// What's still to be built after these steps.
spec fn left_after(formula: Formula, done: [Step]) -> Formula? {
  last = done.last() else return formula
  last.rest()
}

// Each step divides what the one before it left, starting from the formula.
spec fn are_divisions(formula: Formula, ends: Ends, done: [Step]) -> Bool {
  opaque

  every index in 0..done.size {
    left_after(formula, done[..index]) is some(impedance)
      and done[index].divides(impedance, ends.first_choice(impedance))
  }
}

// The steps lead from the formula to `rest`, and their parts, with `rest` behind them, fold back
// to the formula.
spec fn leads_to(formula: Formula, ends: Ends, done: [Step], rest: Formula) -> Bool {
  opaque

  are_divisions(formula, ends, done) and left_after(formula, done) == some(rest) and every s: Int {
    if s > 0 {
      folded_onto(done.map(step => step.part), rest.at(s), s).gives(formula.at(s))
    }
  }
}

proof fn one_more_step(
  formula: Formula,
  ends: Ends,
  done: [Step],
  rest: Formula,
  step: Step,
  next: Formula,
) {
  require leads_to(formula, ends, done, rest),
    step.divides(rest, ends.first_choice(rest)),
    step.rest() == some(next)
  claim leads_to(formula, ends, done + [step], next)

  longer = done + [step]
  parts = done.map(each => each.part)
  prove are_divisions(formula, ends, longer)

  prove every s: Int {
    if s > 0 {
      folded_onto(parts + [step.part], next.at(s), s).gives(formula.at(s))
    }
  } by {
    circuit.one_more_part(parts, rest.at(s), step.part, next.at(s), formula.at(s), s)
  }
}
