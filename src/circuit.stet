// Coils and capacitors, and what a ladder of them does by the laws of circuits.
import ./fraction { Fraction }
import ./quotient { Quotient }

pub table Kind | letter: Str | unit: Str {
  coil         | "L"         | "H"
  capacitor    | "C"         | "F"
}

// A part in series lies along the ladder's top rail, and a shunt is a rung between the rails.
pub type Placement = series | shunt

// The value is in henries or farads.
pub data Part { kind: Kind, placement: Placement, value: Fraction }

// A coil's impedance is Ls, and a capacitor's is 1/(Cs).
pub spec fn Part.impedance(self, s: Int) -> Quotient {
  value_times_s = Quotient { top: @value.top.value() * s, bottom: @value.bottom.value() }
  match @kind {
    :coil => value_times_s
    :capacitor => value_times_s.inverse()
  }
}

// The impedance of this part with a load behind it. Impedances add in series, and their inverses
// add in parallel.
pub spec fn Part.in_front_of(self, load: Quotient, s: Int) -> Quotient {
  match @placement {
    :series => @impedance(s).plus(load)
    :shunt => @impedance(s).inverse().plus(load.inverse()).inverse()
  }
}
