// What a formula stands for. A circuit's admittance is one over its impedance.

pub table Quantity | letter: Str | label: Str {
  impedance        | "Z"         | "Z(s)"
  admittance       | "Y"         | "Y(s)"
}
