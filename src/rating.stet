// How practical a ladder's parts are.
import ./circuit { Kind, Part }
import ./fraction { Fraction, power_of_ten }
import ./scale { Scale }

pub data Range { smallest: Fraction, largest: Fraction }

// The values that are easy to buy or wind, and that behave well in a filter.
pub fn practical_range(kind: Kind) -> Range {
  match kind {
    :coil => Range { smallest: power_of_ten(-7), largest: power_of_ten(-1) }
    :capacitor => Range { smallest: power_of_ten(-11), largest: power_of_ten(-5) }
  }
}

// Each case holds how many times too small or too large the value is.
pub type Misfit = too_small(Fraction) | too_large(Fraction)

// Returns none for a practical value, in real henries or farads.
pub fn misfit(kind: Kind, value: Fraction) -> Misfit? {
  range = practical_range(kind)
  if value.is_below(range.smallest) { return :too_small(range.smallest.over(value)) }
  if range.largest.is_below(value) { return :too_large(value.over(range.largest)) }
  none
}

// Lower is better in both. `excess` is how many times the worst part is out of range, or 1 if none
// is. `spread` is the largest coil over the smallest, times the same for the capacitors.
pub data Rating { excess: Fraction, spread: Fraction }

// Adding a part must never improve a rating, since the search relies on that to skip ladders.
pub fn rate(parts: [Part], scale: Scale) -> Rating {
  var excess = Fraction(1), spread = Fraction(1)
  for kind in Kind.all {
    range = range_of(parts, kind) else continue
    spread = spread.times(range.largest.over(range.smallest))
    for value in [range.smallest, range.largest] {
      if misfit(kind, scale.value_of(kind, value)) is some(:too_small(times) | :too_large(times)) {
        if excess.is_below(times) { excess = times }
      }
    }
  }

  Rating { excess, spread }
}

fn range_of(parts: [Part], kind: Kind) -> Range? {
  first = try parts.first_where(part => part.kind == kind)
  var range = Range { smallest: first.value, largest: first.value }
  for part in parts {
    if part.kind != kind { continue }
    if part.value.is_below(range.smallest) { range.smallest = part.value }
    if range.largest.is_below(part.value) { range.largest = part.value }
  }

  range
}

pub fn Rating.is_in_range(self) -> Bool { @excess == Fraction(1) }

pub fn Rating.is_better_than(self, other: Rating) -> Bool {
  if @excess != other.excess {
    @excess.is_below(other.excess)
  } else {
    @spread.is_below(other.spread)
  }
}
