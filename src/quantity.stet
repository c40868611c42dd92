// What a formula stands for. A circuit's admittance is one over its impedance.
import ./formula { Formula }
import ./quotient { Quotient }

pub table Quantity | letter: Str | label: Str {
  impedance        | "Z"         | "Z(s)"
  admittance       | "Y"         | "Y(s)"
}

// What this quantity comes to for a circuit with that impedance.
pub spec fn Quantity.of(self, impedance: Quotient) -> Quotient {
  match self {
    :impedance => impedance
    :admittance => impedance.inverse()
  }
}

// Returns none for an admittance of zero. A formula that's in lowest terms stays so.
pub fn Quantity.to_impedance(self, formula: Formula) -> Formula? {
  claim (result is none) == (self == :admittance and formula.is_zero())
  claim if result is some(impedance) {
    every s: Int { @of(impedance.at(s)).gives(formula.at(s)) }
  }

  if self == :impedance { return formula }
  if formula.is_zero() { none } else { formula.inverse().without_common_term() }
}
