// Moves a ladder that was designed for 1 ohm and 1 rad/s to a real impedance and frequency.
import ./circuit { Kind }
import ./fraction { Fraction }

// What's left out isn't scaled.
pub data Scale { ohms: Fraction? = none, hertz: Fraction? = none }

// This is right to 19 digits, and scaled values are printed with 4.
const two_pi = Fraction(6_283_185_307_179_586_477, 1_000_000_000_000_000_000)

// Returns a part's henries or farads. At the new frequency, its impedance is `ohms` times what it
// was at 1 rad/s.
pub fn Scale.value_of(self, kind: Kind, value: Fraction) -> Fraction {
  ohms = @ohms else Fraction(1)
  radians_per_second = if @hertz is some(hertz) { hertz.times(two_pi) } else { Fraction(1) }
  match kind {
    :coil => value.times(ohms).over(radians_per_second)
    :capacitor => value.over(ohms).over(radians_per_second)
  }
}
