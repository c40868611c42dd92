// Coils and capacitors, and what a ladder of them does by the laws of circuits.
//
// A `load` is always the resistor across a ladder's far end. `behind` is the impedance of whatever
// lies behind a part: more parts, the load, a short or an open circuit.
import ./fraction { Fraction }
import ./quotient { Quotient }

pub table Kind | letter: Str | unit: Str {
  coil         | "L"         | "H"
  capacitor    | "C"         | "F"
}

// A part in series lies along the ladder's top rail, and a shunt is a rung between the rails.
pub type Placement = series | shunt

// The value is in henries or farads.
pub data Part { kind: Kind, placement: Placement, value: Fraction }

// Returns the name of the part at this index in a ladder, such as "C2".
pub fn Part.name(self, index: Int) -> Text { "{@kind.letter}{index + 1}" }

// The load is numbered after the last part, as in "R4".
pub fn load_name(parts: [Part]) -> Text { "R{parts.size + 1}" }

// A coil's impedance is Ls, and a capacitor's is 1/(Cs).
pub spec fn Part.impedance(self, s: Int) -> Quotient {
  value_times_s = Quotient { top: @value.top.value() * s, bottom: @value.bottom.value() }
  match @kind {
    :coil => value_times_s
    :capacitor => value_times_s.inverse()
  }
}

// The impedance of this part and what's behind it. Impedances add in series, and their inverses add
// in parallel.
pub spec fn Part.in_front_of(self, behind: Quotient, s: Int) -> Quotient {
  match @placement {
    :series => @impedance(s).plus(behind)
    :shunt => @impedance(s).inverse().plus(behind.inverse()).inverse()
  }
}

// The impedance at the terminals, with the first part next to them and `behind` after the last.
pub spec fn folded_onto(parts: [Part], behind: Quotient, s: Int) -> Quotient {
  last = parts.last() else return behind
  folded_onto(parts[..parts.size - 1], last.in_front_of(behind, s), s)
}

// With no load, the rails are joined behind a last part in series, and left open behind a shunt.
pub spec fn far_end(last: Part) -> Quotient {
  match last.placement {
    :series => Quotient { top: 0, bottom: 1 }
    :shunt => Quotient { top: 1, bottom: 0 }
  }
}

// The impedance of a whole ladder, with its load if it has one.
pub spec fn folded(parts: [Part], load: Fraction?, s: Int) -> Quotient {
  if load is some(ohms) { return folded_onto(parts, ohms.exact(), s) }
  last = parts.last() else return Quotient { top: 0, bottom: 1 }
  folded_onto(parts, far_end(last), s)
}

// If a part and what's behind it equal the rest of a ladder, they can take its place.
pub proof fn one_more_part(
  parts: [Part],
  rest: Quotient,
  added: Part,
  behind: Quotient,
  whole: Quotient,
  s: Int,
) {
  require s > 0, added.in_front_of(behind, s).gives(rest), folded_onto(parts, rest, s).gives(whole)
  claim folded_onto(parts + [added], behind, s).gives(whole)

  swapping_what_is_behind(parts, added.in_front_of(behind, s), rest, s)

  // The longer ladder equals the shorter one, which equals the whole.
  quotient.giving_is_transitive(
    folded_onto(parts + [added], behind, s),
    folded_onto(parts, rest, s),
    whole,
  )
}

// Swapping what's behind the parts for something equal changes nothing at the terminals.
pub proof fn swapping_what_is_behind(parts: [Part], a: Quotient, b: Quotient, s: Int) {
  require s > 0, a.gives(b)
  claim folded_onto(parts, a, s).gives(folded_onto(parts, b, s))

  if parts.last() is some(last) {
    match last.placement {
      :series => quotient.adding_to_both(last.impedance(s), a, b)
      :shunt => quotient.adding_to_both(last.impedance(s).inverse(), a.inverse(), b.inverse())
    }

    swapping_what_is_behind(
      parts[..parts.size - 1],
      last.in_front_of(a, s),
      last.in_front_of(b, s),
      s,
    )
  }
}
