// Ladders that fold back to their formula. Only this module can make one.
//
// The claims compare a ladder with its formula at every whole s from 1 up. Two ratios of
// polynomials that agree at that many points are the same ratio.
import ./circuit { Part, folded, folded_onto }
import ./division { End, Step }
import ./formula { Formula }
import ./fraction { Fraction }
import ./quotient { Quotient }

// The parts are in order from the terminals. The load is a resistor across the far end, in ohms.
pub type Ladder {
  pub readonly formula: Frozen<Formula>,
  pub readonly parts: List<Part>,
  pub readonly load: Fraction?,
}
  claim @parts.size > 0

  // Folding the ladder back up gives exactly the formula.
  claim every s: Int {
    if s > 0 { folded(@parts, @load, s).gives(@formula.at(s)) }
  }

  // No part is negative or zero, and nor is the load.
  claim every part in @parts { part.value.top.value() > 0 and part.value.bottom.value() > 0 }
  claim if @load is some(ohms) { ohms.top.value() > 0 and ohms.bottom.value() > 0 }

// The parts that have been peeled so far, and the impedance that has to go behind them.
pub type Unfinished {
  pub readonly formula: Frozen<Formula>,
  pub readonly parts: List<Part>,
  pub readonly rest: Formula,
}
  claim not @rest.is_zero()
  claim every s: Int {
    if s > 0 { folded_onto(@parts, @rest.at(s), s).gives(@formula.at(s)) }
  }

pub type Progress = unfinished(Unfinished) | finished(Ladder)

pub fn Progress.formula(self) -> read Formula {
  match self {
    :unfinished(ladder) => ladder.formula.value
    :finished(ladder) => ladder.formula.value
  }
}

pub fn Progress.parts(self) -> [Part] {
  match self {
    :unfinished(ladder) => ladder.parts
    :finished(ladder) => ladder.parts
  }
}

// Returns none until the ladder is finished.
pub fn Progress.load(self) -> Fraction? {
  match self {
    :unfinished(_) => none
    :finished(ladder) => ladder.load
  }
}

pub fn Unfinished.new(formula: Formula) -> Unfinished {
  require not formula.is_zero()
  claim result.formula.value == formula

  Unfinished { formula: Frozen.of(formula), parts: [], rest: formula }
}

// Returns this ladder with one more part.
pub fn Unfinished.peeled(self, end: End) -> Progress {
  claim if succeeds { result.formula() == @formula.value }

  step = division.peel(@rest, end)
  parts = @parts + [step.part]
  if step.rest() is some(rest) {
    if rest.as_resistor() is some(load) {
      // Behind the new part is a resistor, which is the ladder's load.
      prove every s: Int {
        if s > 0 { folded(parts, load, s).gives(@formula.at(s)) }
      } by {
        still_folds_back(self, step, load.exact(), s)
      }

      return :finished(Ladder { formula: @formula, parts, load })
    }

    // Behind it is the rest of the ladder, which is still to be built.
    prove every s: Int {
      if s > 0 { folded_onto(parts, rest.at(s), s).gives(@formula.at(s)) }
    } by {
      still_folds_back(self, step, rest.at(s), s)  // The reason is the same in all three cases.
    }

    return :unfinished(Unfinished { formula: @formula, parts, rest })
  }

  // Nothing is left, so behind it is a short or an open circuit, and the ladder has no load.
  prove every s: Int {
    if s > 0 { folded(parts, none, s).gives(@formula.at(s)) }
  } by {
    still_folds_back(self, step, circuit.far_end(step.part), s)
  }

  :finished(Ladder { formula: @formula, parts, load: none })
}

// Does this ladder's divisions again, since their remainders are too large to keep for every
// ladder.
pub fn Ladder.steps(self) -> List<Step> {
  var steps = List<Step>(), rest = @formula.value
  for part in @parts {
    step = division.peel(rest, division.end_of(part)) catch _ { panic("this step worked before") }
    steps.push(step)
    rest = step.rest() else break
  }

  steps
}

// The step's part can join the ladder, with anything behind it that equals what the step leaves.
proof fn still_folds_back(ladder: Unfinished, step: Step, behind: Quotient, s: Int) {
  require s > 0, behind.gives(step.behind(s))
  require step.part.in_front_of(step.behind(s), s).gives(ladder.rest.at(s))
  require folded_onto(ladder.parts, ladder.rest.at(s), s).gives(ladder.formula.at(s))
  claim folded_onto(ladder.parts + [step.part], behind, s).gives(ladder.formula.at(s))

  parts = ladder.parts + [step.part]
  circuit.swapping_what_is_behind(parts, behind, step.behind(s), s)

  // The new part and what's behind it equal the old rest, so they can take its place.
  circuit.one_more_part(
    ladder.parts,
    ladder.rest.at(s),
    step.part,
    step.behind(s),
    ladder.formula.at(s),
    s,
  )
  longer = folded_onto(parts, step.behind(s), s)

  // So the new ladder equals the old one, which equals the formula.
  quotient.giving_is_transitive(folded_onto(parts, behind, s), longer, ladder.formula.at(s))
}
