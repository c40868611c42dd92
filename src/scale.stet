// Moves a ladder that was designed for 1 ohm and 1 rad/s to a real impedance and frequency.
import ./circuit { Kind }
import ./fraction { Fraction }
import ./quotient { Quotient }

// What's left out isn't scaled.
pub data Scale { ohms: Fraction? = none, hertz: Fraction? = none }

// This is right to 19 digits, and scaled values are printed with 4.
const two_pi = Fraction(6_283_185_307_179_586_477, 1_000_000_000_000_000_000)

// How many times larger every impedance has to be.
pub spec fn Scale.level(self) -> Quotient {
  opaque

  claim result.is_positive()

  if @ohms is some(ohms) { ohms.exact() } else { quotient.whole(1) }
}

// The frequency, in rad/s, that 1 rad/s has to move to.
pub spec fn Scale.frequency(self) -> Quotient {
  opaque

  claim result.is_positive()

  if @hertz is some(hertz) { hertz.exact().times(two_pi.exact()) } else { quotient.whole(1) }
}

// What the value of each coil, or each capacitor, is multiplied by.
pub spec fn Scale.factor(self, kind: Kind) -> Quotient {
  claim result.is_positive()

  match kind {
    :coil => @level().over(@frequency())
    :capacitor => @level().inverse().over(@frequency())
  }
}

// The size of a part's impedance at a frequency in rad/s.
pub spec fn ohms_at(frequency: Quotient, kind: Kind, value: Quotient) -> Quotient {
  match kind {
    :coil => value.times(frequency)
    :capacitor => value.times(frequency).inverse()
  }
}

// Returns a part's henries or farads.
pub fn Scale.value_of(self, kind: Kind, value: Fraction) -> Fraction {
  claim result.exact().equals(value.exact().times(@factor(kind)))

  // At the new frequency, its impedance is `ohms` times what it was at 1 rad/s.
  claim ohms_at(@frequency(), kind, result.exact())
    .gives(ohms_at(quotient.whole(1), kind, value.exact()).times(@level()))

  ohms = @ohms else Fraction(1)
  radians_per_second = if @hertz is some(hertz) { hertz.times(two_pi) } else { Fraction(1) }
  leveled = match kind {
    :coil => value.times(ohms)
    :capacitor => value.over(ohms)
  }

  scaled = leveled.over(radians_per_second)
  proof {
    level = if kind == :coil { @level() } else { @level().inverse() }
    quotient.multiplying_equals(value.exact(), ohms.exact(), value.exact(), @level())
    quotient.dividing_equals(value.exact(), ohms.exact(), value.exact(), @level())
    quotient.dividing_equals(
      leveled.exact(),
      radians_per_second.exact(),
      value.exact().times(level),
      @frequency(),
    )
    prove value.exact().times(level).over(@frequency()) == value.exact().times(@factor(kind))
    factor_is_right(self, kind, value.exact(), scaled.exact())
  }

  scaled
}

// Returns a load's real ohms, which are the same at every frequency.
pub fn Scale.resistance_of(self, load: Fraction) -> Fraction {
  claim result.exact().equals(load.exact().times(@level()))

  if @ohms is some(ohms) { load.times(ohms) } else { load }
}

proof fn factor_is_right(scale: Scale, kind: Kind, value: Quotient, scaled: Quotient) {
  require value.is_positive(), scaled.equals(value.times(scale.factor(kind)))
  claim ohms_at(scale.frequency(), kind, scaled)
    .gives(ohms_at(quotient.whole(1), kind, value).times(scale.level()))

  prove scaled.gives(value.times(scale.factor(kind)))
}
