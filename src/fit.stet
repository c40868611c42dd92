// Fits a loaded ladder to a formula that no ladder makes exactly. This is all in floats, so what it
// finds is only a guess.
//
// Values and coefficients are kept as their logarithms. So no value can turn negative, none is too
// large for a float, and a small difference is a share of the coefficient.
import big { Integer }
import ./circuit { Kind, Part, Placement }
import ./division { End }
import ./formula { Formula }
import ./fraction { Fraction }
import ./least_squares
import ./polynomial { Polynomial }
import ./quantity { Quantity }

// The time grows as the fourth power of the parts, and a refusal shouldn't be kept waiting.
const most_parts = 20

// A fit that's further off than this share isn't worth checking exactly.
const hopeless = 0.002

// A part with no value yet.
pub data Slot { kind: Kind, end: End }
pub data Guess { parts: List<Part>, load: Fraction }

fn Slot.placement(self) -> Placement { division.placement_of(@kind, @end) }

// Returns the ladders that have the formula's powers of s. The powers don't say how many of a
// band-pass filter's parts come from each end. Tables have an even split, so that comes first.
pub fn shapes(formula: Formula) -> List<List<Slot>> {
  require not formula.is_zero()

  count = max(formula.top.highest_power(), formula.bottom.highest_power())
  if count > most_parts or not is_filled(formula.top) or not is_filled(formula.bottom) { return [] }
  List
    .filled_by(count + 1, highs => highs)
    .sorted_by(highs => (2 * highs - count).abs())
    .filter_map(highs => {
      interleaved(try from_end(formula, :high, highs), try from_end(formula, :low, count - highs))
    })
    .filter(shape => not shape.is_empty())
}

// A loaded ladder has a coefficient above zero at every power from its lowest to its highest.
fn is_filled(polynomial: Polynomial) -> Bool {
  polynomial.coefficients[polynomial.lowest_power()..].all(each => each.sign() > 0)
}

// An end gives coils and capacitors in turn, and gives none only if the formula is flat there.
fn from_end(formula: Formula, end: End, count: Int) -> List<Slot>? {
  slope = end.slope(formula)
  if count == 0 {
    return if slope == 0 { List<Slot>() } else { none }
  }

  first = try division.kind_with_slope(slope)
  second: Kind = if first == :coil { :capacitor } else { :coil }
  List.filled_by(count, at => Slot { kind: if at % 2 == 0 { first } else { second }, end })
}

// Any order can make the same formulas, and this is the one that handbooks have.
fn interleaved(highs: [Slot], lows: [Slot]) -> List<Slot> {
  var slots = List<Slot>()
  for at in 0..max(highs.size, lows.size) {
    if at < highs.size { slots.push(highs[at]) }
    if at < lows.size { slots.push(lows[at]) }
  }

  slots
}

// Returns values for one of the formula's `shapes`, if it finds some that come close. The formula
// is an impedance, and the two are compared once they're written as `measured`.
pub fn closest(formula: Formula, shape: [Slot], measured: Quantity = :impedance) -> Guess? {
  wanted = Logs { top: logs_of(formula.top), bottom: logs_of(formula.bottom) }
  logs = least_squares.minimize(first_values(wanted, shape), tried => {
    errors(wanted, shape, tried, measured)
  })

  if not errors(wanted, shape, logs, measured).all(error => error.abs() < hopeless) { return none }
  var parts = List<Part>()
  for at, slot in shape {
    parts.push(Part { kind: slot.kind, placement: slot.placement(), value: from_log(logs[at]) })
  }

  Guess { parts, load: from_log(logs[shape.size]) }
}

// The logarithms of a formula's coefficients, starting with the constants.
data Logs { top: List<F64>, bottom: List<F64> }

const log_of_zero = -F64.infinity()

fn Logs.inverse(take self) -> Logs { Logs { top: @bottom, bottom: @top } }

// Every part starts with the formula's own impedance at the middle of its frequencies, and so does
// the load, which is last.
fn first_values(wanted: Logs, shape: [Slot]) -> List<F64> {
  top = wanted.top.filter(log => log > log_of_zero)
  bottom = wanted.bottom.filter(log => log > log_of_zero)
  fall = top[0] - top[top.size - 1] + bottom[0] - bottom[bottom.size - 1]
  frequency = fall / F64(top.size + bottom.size - 2)
  level = value_at(wanted.top, frequency) - value_at(wanted.bottom, frequency)
  shape.map(slot => (if slot.kind == :coil { level } else { -level }) - frequency) + [level]
}

fn value_at(polynomial: [F64], s: F64) -> F64 {
  var total = log_of_zero
  for power, coefficient in polynomial { total = log_of_sum(total, coefficient + F64(power) * s) }
  total
}

// How far off each coefficient is, once each bottom's highest is made 1. An admittance's bottom is
// the impedance's top.
fn errors(wanted: Logs, shape: [Slot], values: [F64], measured: Quantity) -> List<F64> {
  made = folded(shape, values)
  theirs = made.top + made.bottom
  mine = wanted.top + wanted.bottom
  highest = if measured == :impedance { mine.size - 1 } else { wanted.top.size - 1 }
  offset = theirs[highest] - mine[highest]
  var found = List<F64>()
  for at, own in mine {
    if own > log_of_zero { found.push(theirs[at] - own - offset) }
  }

  found
}

fn folded(shape: [Slot], values: [F64]) -> Logs {
  var impedance = Logs { top: [values[shape.size]], bottom: [0.0] }
  for at, slot in reverse shape {
    impedance = match slot.placement() {
      :series => impedance.plus_term(slot.end, values[at])
      :shunt => impedance.inverse().plus_term(slot.end, values[at]).inverse()
    }
  }

  impedance
}

// Adds value * s for the high end, or 1 / (value * s) for the low end.
fn Logs.plus_term(self, end: End, value: F64) -> Logs {
  match end {
    :high => Logs { top: plus_multiple(@top, times_s(@bottom), value), bottom: @bottom }
    :low => Logs { top: plus_multiple(times_s(@top), @bottom, -value), bottom: times_s(@bottom) }
  }
}

fn times_s(polynomial: [F64]) -> List<F64> { [log_of_zero] + polynomial }

fn plus_multiple(polynomial: [F64], other: [F64], factor: F64) -> List<F64> {
  var sum = copy polynomial
  if sum.size < other.size { sum.grow_to(other.size, log_of_zero) }
  for power, coefficient in other { sum[power] = log_of_sum(sum[power], coefficient + factor) }
  sum
}

fn log_of_sum(a: F64, b: F64) -> F64 {
  (larger, smaller) = if a > b { (a, b) } else { (b, a) }
  if smaller == log_of_zero { larger } else { larger + (smaller - larger).exp().log1p() }
}

fn logs_of(polynomial: Polynomial) -> List<F64> { polynomial.coefficients.map(log_of) }

fn log_of(number: Integer) -> F64 {
  dropped_bits = max(number.magnitude.bit_length() - 64, 0)
  leading = number.shr(dropped_bits).to_float() else panic("64 bits fit in a float")
  leading.ln() + F64(dropped_bits) * F64(2).ln()
}

// Keeps 12 digits.
fn from_log(log: F64) -> Fraction {
  log10 = log / F64(10).ln()
  exponent = log10.floor() - 11.0
  (some(digits), some(shift)) = (F64(10).pow(log10 - exponent).round().to_int(), exponent.to_int())
    else panic("a close fit has finite values")
  Fraction(digits).times(fraction.power_of_ten(shift))
}
