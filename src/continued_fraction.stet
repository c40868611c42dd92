// Writes a ladder as a continued fraction, in a form that can be entered again.
import big { Integer }
import ./circuit { Part, Placement }
import ./division
import ./fraction { Fraction }
import ./quantity { Quantity }
import ./units { DigitCount }

pub type Spelling =
  | exact                // as in "s/2 + 1/(3/(2s) + 4/3)"
  | decimal(DigitCount)  // as in "0.5s + 1/(1/(0.66667s) + 1/0.75)"

// Writes this quantity of the ladder. Terms in series are impedances and shunts are admittances, so
// each change of placement turns the rest over.
pub fn written(parts: [Part], load: Fraction?, quantity: Quantity, spelling: Spelling) -> Text {
  var text = "", depth = 0
  var placement: Placement = if quantity == :impedance { :series } else { :shunt }
  for index, part in parts {
    if index > 0 { text.add(" + ") }
    if part.placement != placement {
      text.add("1/(")
      depth += 1
    }

    text.add(spelling.term(part))
    placement = part.placement
  }

  if load is some(ohms) { text.add(" + {spelling.load_term(ohms, placement)}") }
  text + ")".repeat(depth)
}

// Writes value * s for a part from the high end, and one over that for a part from the low end.
pub fn Spelling.term(self, part: Part) -> Text {
  is_high = division.end_of(part) == :high
  match self {
    :exact => if is_high { times_s(part.value) } else { over_s(part.value.inverse()) }
    :decimal(digit_count) => {
      value = units.decimal(part.value, digit_count)
      if is_high { "{value}s" } else { "1/({value}s)" }
    }
  }
}

// The load is added to the last part's term, so behind a shunt it's an admittance too.
fn Spelling.load_term(self, load: Fraction, last: Placement) -> Text {
  match (self, last) {
    (:exact, :series) => "{load}"
    (:exact, :shunt) => "{load.inverse()}"
    (:decimal(digit_count), :series) => units.decimal(load, digit_count)
    (:decimal(digit_count), :shunt) => "1/{units.decimal(load, digit_count)}"
  }
}

const one = Integer.from_int(1)

// Writes "s", "3s", "s/2" or "3s/2".
fn times_s(factor: Fraction) -> Text {
  top: Text = if factor.top == one { "s" } else { "{factor.top}s" }
  if factor.is_whole() { top } else { "{top}/{factor.bottom}" }
}

// Writes "3/s" or "3/(2s)".
fn over_s(factor: Fraction) -> Text {
  if factor.is_whole() { "{factor.top}/s" } else { "{factor.top}/({factor.bottom}s)" }
}
