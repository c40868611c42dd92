// One step of the continued fraction: a division that peels one part off an impedance.
import ./circuit { Kind, Part, Placement }
import ./formula { Formula }
import ./fraction { Fraction }
import ./polynomial { Polynomial }
import ./quotient { Quotient }

// An end of the range of frequencies. The highest powers of s count at one, and the lowest at the
// other.
pub type End = high | low

// A series part is divided out of the impedance, and a shunt out of its inverse, the admittance.
// `remainder` is what's left of that.
pub data Step { part: Part, remainder: Formula }

pub type Obstacle =
  | wrong_slope(power: Int)  // The impedance goes like s^power there, and no single part does.
  | negative(part: Part)     // The quotient is minus this part.

// The impedance of what's behind the part.
pub spec fn Step.behind(self, s: Int) -> Quotient {
  match @part.placement {
    :series => @remainder.at(s)
    :shunt => @remainder.at(s).inverse()
  }
}

// The power of s that counts at this end.
spec fn End.leading_power(self, polynomial: Polynomial) -> Int {
  match self {
    :high => polynomial.coefficients.size - 1
    :low => polynomial.coefficients.find_where(each => each.value() != 0) else -1
  }
}

spec fn End.leading_coefficient(self, polynomial: Polynomial) -> Int {
  if polynomial.coefficients.get(@leading_power(polynomial)) is some(found) {
    found.value()
  } else {
    0
  }
}

// At this end, a formula goes like factor * s^slope.
pub spec fn End.slope_of(self, formula: Formula) -> Int {
  @leading_power(formula.top) - @leading_power(formula.bottom)
}

// The impedance or the admittance has a single pole at this end, so it goes like s or 1/s there.
pub spec fn End.has_pole(self, formula: Formula) -> Bool {
  @slope_of(formula) == 1 or @slope_of(formula) == -1
}

spec fn End.factor_of(self, formula: Formula) -> Quotient {
  Quotient { top: @leading_coefficient(formula.top), bottom: @leading_coefficient(formula.bottom) }
}

// At this end, the impedance goes like the part's own, times a sign of 1 or -1.
pub spec fn End.looks_like(self, impedance: Formula, part: Part, sign: Int) -> Bool {
  opaque

  factor = @factor_of(impedance)
  @slope_of(impedance) == (if part.kind == :coil { 1 } else { -1 })
    and not factor.is_undefined()
    and factor.gives(quotient.whole(sign).times(part.impedance(1)))
    and end_of(part) == self
}

// The step's quotient is the part that the impedance looks like at this end, and putting that part
// back in front of what's left gives the impedance again.
pub spec fn Step.divides(self, impedance: Formula, end: End) -> Bool {
  opaque

  end.looks_like(impedance, @part, 1) and every s: Int {
    if s > 0 { @part.in_front_of(@behind(s), s).gives(impedance.at(s)) }
  }
}

pub spec fn Obstacle.is_true_of(self, impedance: Formula, end: End) -> Bool {
  match self {
    :wrong_slope(power) => power == end.slope_of(impedance) and power != 1 and power != -1
    :negative(part) => end.looks_like(impedance, part, -1)
  }
}

// Returns the impedance that's still to be built, or none if the ladder is finished.
pub fn Step.rest(self) -> Formula? {
  claim (result is none) == @remainder.is_zero()
  claim if result is some(rest) {
    every s: Int { rest.at(s) == @behind(s) }
  }

  if @remainder.is_zero() { none } else { dividend(@remainder, @part.placement) }
}

fn End.power(self, polynomial: Polynomial) -> Size {
  claim result == @leading_power(polynomial)

  match self {
    :high => polynomial.highest_power()
    :low => polynomial.lowest_power()
  }
}

// Returns the power of s that a formula goes like at this end.
pub fn End.slope(self, formula: Formula) -> Int {
  require not formula.is_zero()
  claim result == @slope_of(formula)

  @power(formula.top) - @power(formula.bottom)
}

// Returns the part that an impedance with this slope looks like.
pub table kind_with_slope(slope: Int) -> Kind? {
  1    => :coil
  -1   => :capacitor
  else => none
}

// The quotient at this end is a coil or a capacitor, though it may be a negative one.
pub fn End.can_peel(self, formula: Formula) -> Bool {
  require not formula.is_zero()
  claim result == @has_pole(formula)

  kind_with_slope(@slope(formula)) is not none
}

// A part that blocks current at that end has to be in series, and one that shorts it is a shunt.
pub table placement_of(kind: Kind, end: End) -> Placement {
  :coil      | :high => :series
  :capacitor | :low  => :series
  _          | _     => :shunt
}

// Returns the end that a part was peeled from.
pub fn end_of(part: Part) -> End {
  claim placement_of(part.kind, result) == part.placement
  claim (result == :high) == ((part.kind == :coil) == (part.placement == :series))

  if placement_of(part.kind, :high) == part.placement { :high } else { :low }
}

// Returns what a part in this place is divided out of: the impedance or the admittance.
pub fn dividend(impedance: Formula, placement: Placement) -> Formula {
  match placement {
    :series => impedance
    :shunt => impedance.inverse()
  }
}

// Returns the part's term in the continued fraction: its impedance in series, or its admittance as
// a shunt.
fn term(part: Part) -> Formula {
  claim every s: Int {
    result.at(s)
      == if part.placement == :series { part.impedance(s) } else { part.impedance(s).inverse() }
  }

  value_times_s = Formula {
    top: Polynomial.term(part.value.top, 1),
    bottom: Polynomial.term(part.value.bottom, 0),
  }

  impedance = match part.kind {
    :coil => value_times_s
    :capacitor => value_times_s.inverse()
  }

  dividend(impedance, part.placement)
}

// Returns the part that the impedance looks like at one end.
fn leading_part(impedance: Formula, end: End) -> Part {
  claim if succeeds { end.looks_like(impedance, result, 1) }
  claim if fails Obstacle(obstacle) { obstacle.is_true_of(impedance, end) }

  slope = end.slope(impedance)
  kind = kind_with_slope(slope) else fail Obstacle.wrong_slope(slope)
  top = impedance.top.coefficients[end.power(impedance.top)]
  bottom = impedance.bottom.coefficients[end.power(impedance.bottom)]
  size = Fraction.of(top.abs(), bottom.abs()) else panic("neither coefficient is zero")
  value = if kind == :coil { size } else { size.inverse() }
  part = Part { kind, placement: placement_of(kind, end), value }
  if top.negative != bottom.negative { fail Obstacle.negative(part) }
  part
}

pub fn peel(impedance: Formula, end: End) -> Step {
  require not impedance.is_zero()
  claim if succeeds { result.divides(impedance, end) }
  claim if fails Obstacle(obstacle) { obstacle.is_true_of(impedance, end) }

  part = leading_part(impedance, end)
  whole = dividend(impedance, part.placement)
  peeled = term(part)
  remainder = whole.plus(peeled.negated()).without_common_term()
  prove every s: Int {
    if s > 0 { peeled.at(s).plus(remainder.at(s)).gives(whole.at(s)) }
  } by {
    quotient.adding_back(peeled.at(s), remainder.at(s), whole.at(s))
  }

  Step { part, remainder }
}
