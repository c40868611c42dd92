// Coils and capacitors, and what a ladder of them does by the laws of circuits.
import ./fraction { Fraction }
import ./quotient { Quotient }

pub table Kind | letter: Str | unit: Str {
  coil         | "L"         | "H"
  capacitor    | "C"         | "F"
}

// A part in series lies along the ladder's top rail, and a shunt is a rung between the rails.
pub type Placement = series | shunt

// The value is in henries or farads.
pub data Part { kind: Kind, placement: Placement, value: Fraction }

// Returns the name of the part at this index in a ladder, such as "C2".
pub fn Part.name(self, index: Int) -> Text { "{@kind.letter}{index + 1}" }

// The load is numbered after the last part, as in "R4".
pub fn load_name(parts: [Part]) -> Text { "R{parts.size + 1}" }

// A coil's impedance is Ls, and a capacitor's is 1/(Cs).
pub spec fn Part.impedance(self, s: Int) -> Quotient {
  value_times_s = Quotient { top: @value.top.value() * s, bottom: @value.bottom.value() }
  match @kind {
    :coil => value_times_s
    :capacitor => value_times_s.inverse()
  }
}

// The impedance of this part with a load behind it. Impedances add in series, and their inverses
// add in parallel.
pub spec fn Part.in_front_of(self, load: Quotient, s: Int) -> Quotient {
  match @placement {
    :series => @impedance(s).plus(load)
    :shunt => @impedance(s).inverse().plus(load.inverse()).inverse()
  }
}

// The impedance at the terminals, with the first part next to them and a load behind the last.
pub spec fn folded_onto(parts: [Part], load: Quotient, s: Int) -> Quotient {
  last = parts.last() else return load
  folded_onto(parts[..parts.size - 1], last.in_front_of(load, s), s)
}

// The rails are joined behind a last part in series, and left open behind a shunt.
pub spec fn far_end(last: Part) -> Quotient {
  match last.placement {
    :series => Quotient { top: 0, bottom: 1 }
    :shunt => Quotient { top: 1, bottom: 0 }
  }
}

// The impedance of a whole ladder, which may have a resistor across its far end.
pub spec fn folded(parts: [Part], load: Fraction?, s: Int) -> Quotient {
  if load is some(ohms) { return folded_onto(parts, ohms.exact(), s) }
  last = parts.last() else return Quotient { top: 0, bottom: 1 }
  folded_onto(parts, far_end(last), s)
}

// A part and a load that equal the old load can take its place.
pub proof fn one_more_part(
  parts: [Part],
  rest: Quotient,
  added: Part,
  load: Quotient,
  whole: Quotient,
  s: Int,
) {
  require s > 0, added.in_front_of(load, s).gives(rest), folded_onto(parts, rest, s).gives(whole)
  claim folded_onto(parts + [added], load, s).gives(whole)

  equal_loads(parts, added.in_front_of(load, s), rest, s)

  // The longer ladder equals the shorter one, which equals the whole.
  quotient.giving_is_transitive(
    folded_onto(parts + [added], load, s),
    folded_onto(parts, rest, s),
    whole,
  )
}

// Swapping the load for an equal one changes nothing at the terminals.
pub proof fn equal_loads(parts: [Part], a: Quotient, b: Quotient, s: Int) {
  require s > 0, a.gives(b)
  claim folded_onto(parts, a, s).gives(folded_onto(parts, b, s))

  if parts.last() is some(last) {
    match last.placement {
      :series => quotient.adding_to_both(last.impedance(s), a, b)
      :shunt => quotient.adding_to_both(last.impedance(s).inverse(), a.inverse(), b.inverse())
    }

    equal_loads(parts[..parts.size - 1], last.in_front_of(a, s), last.in_front_of(b, s), s)
  }
}
