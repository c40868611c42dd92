// Moves a ladder that was designed for 1 ohm and 1 rad/s to a real impedance and frequency.
import ./circuit { Kind }
import ./fraction { Fraction }
import ./quotient { Quotient }

// What's left out isn't scaled.
pub data Scale { ohms: Fraction? = none, hertz: Fraction? = none }

// This is right to 19 digits, and scaled values are printed with 4.
const two_pi = Fraction(6_283_185_307_179_586_477, 1_000_000_000_000_000_000)

// How many times larger every impedance has to be.
pub spec fn Scale.level(self) -> Quotient {
  if @ohms is some(ohms) { ohms.exact() } else { quotient.whole(1) }
}

// The frequency, in rad/s, that 1 rad/s has to move to.
pub spec fn Scale.frequency(self) -> Quotient {
  if @hertz is some(hertz) { hertz.exact().times(two_pi.exact()) } else { quotient.whole(1) }
}

// The size of a part's impedance at a frequency in rad/s.
pub spec fn ohms_at(frequency: Quotient, kind: Kind, value: Quotient) -> Quotient {
  match kind {
    :coil => value.times(frequency)
    :capacitor => value.times(frequency).inverse()
  }
}

// Returns a part's henries or farads.
pub fn Scale.value_of(self, kind: Kind, value: Fraction) -> Fraction {
  // At the new frequency, its impedance is `ohms` times what it was at 1 rad/s.
  claim ohms_at(@frequency(), kind, result.exact())
    .gives(ohms_at(quotient.whole(1), kind, value.exact()).times(@level()))

  ohms = @ohms else Fraction(1)
  radians_per_second = if @hertz is some(hertz) { hertz.times(two_pi) } else { Fraction(1) }
  leveled = match kind {
    :coil => value.times(ohms)
    :capacitor => value.over(ohms)
  }

  scaled = leveled.over(radians_per_second)
  proof {
    factor = if kind == :coil { ohms.exact() } else { ohms.exact().inverse() }
    level = if kind == :coil { @level() } else { @level().inverse() }
    quotient.equal_factors(leveled.exact(), value.exact(), factor, value.exact(), level)
    quotient.equal_factors(
      scaled.exact(),
      leveled.exact(),
      radians_per_second.exact().inverse(),
      value.exact().times(level),
      @frequency().inverse(),
    )
  }

  scaled
}
