// Puts division steps, and the reason for a refusal, into words.
import ./circuit { Part }
import ./continued_fraction { Spelling }
import ./division { End, Step }
import ./expansion { DeadEnd, Ends }
import ./filter { Leftover }
import ./formula { Formula }
import ./fraction { Fraction }
import ./reactance { Powers, Refusal }

// The tests, in the order that they're made.
table Test      | rule: Str {
  no_resistance | "One of the top and bottom has only even powers of s, the other only odd."
  high_end      | "At high frequencies, Z goes like s (a coil) or 1/s (a capacitor)."
  low_end       | "At low frequencies, Z goes like s (a coil) or 1/s (a capacitor)."
  division      | "Every division gives one positive part."
}

// Lists the tests that passed, and then shows the one that failed.
pub fn refusal(impedance: Formula, reason: Refusal) -> Text {
  proved require reason.is_true_of(impedance)

  (failed, details) = match reason {
    :is_zero => return "An impedance of zero is a plain wire, with no coils or capacitors."
    :has_resistance(top, bottom) => (Test.no_resistance, resistance(top, bottom))
    :wrong_slope(end, power) =>
      (if end == :high { Test.high_end } else { Test.low_end }, wrong_slope(end, power))
    :division_failed(dead_end) =>
      (Test.division, (steps(impedance, dead_end.done) + failed_step(dead_end)).join("\n"))
  }

  var lines: List<Text> = ["This can't be built from coils and capacitors alone.", ""]
  for passed in Test.all[..Int(failed)] { lines.push("  passed  {passed.rule}") }
  lines += ["  FAILED  {failed.rule}", "", details]
  lines.join("\n")
}

pub fn open_circuit() -> Text {
  "An admittance of zero is an open circuit, with no coils or capacitors."
}

// Shows the steps that worked, and then the one that failed.
pub fn loaded_refusal(impedance: Formula, ends: Ends, reason: filter.Refusal) -> Text {
  proved require reason.is_true_of(impedance, ends)

  lines = match reason {
    :plain_resistor =>
      return "An impedance that's just a number is a plain resistor, with no coils or capacitors."
    :negative_part(dead_end) => steps(impedance, dead_end.done) + failed_step(dead_end)
    :no_next_part(dead_end, leftover) =>
      steps(impedance, dead_end.done) + leftover_step(dead_end, leftover)
  }

  "This can't be built as a ladder of coils and capacitors with a load.\n\n{lines.join("\n")}"
}

fn leftover_step(dead_end: DeadEnd, leftover: Leftover) -> List<Text> {
  why: Text = match leftover {
    :negative_load => "no load has a negative value."
    :no_pole => "it isn't a resistor, and goes like s or 1/s at neither end."
    :forbidden_end(end) => "its next part is at the {end.name} end. Try --ends both."
  }

  rest = dead_end.rest.without_common_term()
  ["  Step {dead_end.done.size + 1}: what's left is Z = {rest}", "    FAILED: {why}"]
}

pub fn untried_traps() -> Text {
  "Resonant traps aren't tried, so even a sound elliptic or band-stop filter is refused."
}

table powers_text(powers: Powers) -> Str {
  :even  => "only even powers"
  :odd   => "only odd powers"
  :mixed => "both even and odd powers"
}

fn resistance(top: Powers, bottom: Powers) -> Text {
  """
    The top has {powers_text(top)}, and the bottom has {powers_text(bottom)}.
    So Z has a real part, a resistance, which coils and capacitors never have.
    If it's a filter that ends in a resistor, try --load.
    """
}

fn wrong_slope(end: End, power: Int) -> Text {
  """
    At {end.name} frequencies, Z goes like {power_of_s(power)}.
    The {end.name}est powers of the top and bottom have to differ by exactly 1.
    """
}

fn power_of_s(power: Int) -> Text {
  if power < 0 { "1/s^{-power}" } else { "s^{power}" }
}

// Returns the lines that show each division, starting from this impedance.
pub fn steps(impedance: Formula, done: [Step]) -> List<Text> {
  var lines = List<Text>(), rest = impedance
  for index, step in done {
    lines += [
      step_heading(index, rest, step.part),
      "    quotient   {quotient(index, step.part, sign: "")}",
      "    remainder  {step.remainder}",
    ]
    rest = step.rest() else break
  }

  lines
}

// Returns the line that follows a loaded ladder's divisions.
pub fn load_step(parts: [Part], load: Fraction) -> Text {
  "  What's left is Z = {load}, so load {circuit.load_name(parts)} = {load} ohm"
}

fn failed_step(dead_end: DeadEnd) -> List<Text> {
  index = dead_end.done.size
  rest = dead_end.rest
  match dead_end.obstacle {
    :negative(part) => [
      step_heading(index, rest, part),
      "    quotient   {quotient(index, part, sign: "-")}",
      "    FAILED: no {part.kind.name} has a negative value.",
    ]
    :wrong_slope(power) => [
      "  Step {index + 1}, high end: what's left is Z = {rest}",
      "    FAILED: it goes like {power_of_s(power)}, so the quotient isn't a coil or a capacitor.",
    ]
  }
}

fn step_heading(index: Int, impedance: Formula, part: Part) -> Text {
  dividend = division.dividend(impedance, part.placement).without_common_term()
  name = match part.placement {
    :series => "the impedance Z"
    :shunt => "the admittance 1/Z"
  }

  "  Step {index + 1}, {division.end_of(part).name} end: divide {name} = {dividend}"
}

fn quotient(index: Int, part: Part, sign: Str) -> Text {
  value = "{part.name(index)} = {sign}{part.value} {part.kind.unit}"
  "{sign}{Spelling.exact.term(part)}, so {part.placement.name} {part.kind.name} {value}"
}
