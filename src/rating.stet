// How practical a ladder's parts are.
part proofs/rating

import ./circuit { Kind, Part }
import ./fraction { Fraction, power_of_ten }
import ./quotient { Quotient, larger, smaller, whole }
import ./scale { Scale }

// What a ladder is rated for: the scale that it's to be built at, and the resistance that it's to
// drive, in real ohms. The formula decides a ladder's own load, which is compared with that.
pub data Target { scale: Scale = Scale {}, to_drive: Fraction? = none }

pub data Range { smallest: Fraction, largest: Fraction }
spec data Span { smallest: Quotient, largest: Quotient }

spec fn Range.exact(self) -> Span {
  Span { smallest: @smallest.exact(), largest: @largest.exact() }
}

// From 100 nH to 100 mH, and from 10 pF to 10 uF.
spec fn practical_span(kind: Kind) -> Span {
  match kind {
    :coil => Span { smallest: whole(10_000_000).inverse(), largest: whole(10).inverse() }
    :capacitor => Span {
      smallest: whole(100_000_000_000).inverse(),
      largest: whole(100_000).inverse(),
    }
  }
}

spec fn is_practical(part: Part, scale: Scale) -> Bool {
  opaque

  span = practical_span(part.kind)
  scaled = part.value.exact().times(scale.factor(part.kind))
  span.smallest.is_at_most(scaled) and scaled.is_at_most(span.largest)
}

// From 0.95 to 1.05 times the resistance that's to be driven.
spec fn load_span(to_drive: Fraction) -> Span {
  claim result.smallest.is_at_most(result.largest)

  Span {
    smallest: to_drive.exact().times(Quotient { top: 95, bottom: 100 }),
    largest: to_drive.exact().times(Quotient { top: 105, bottom: 100 }),
  }
}

spec fn is_practical_load(load: Fraction?, target: Target) -> Bool {
  opaque

  (some(ohms), some(to_drive)) = (load, target.to_drive) else return true
  scaled = ohms.exact().times(target.scale.level())
  load_span(to_drive).smallest.is_at_most(scaled) and scaled.is_at_most(load_span(to_drive).largest)
}

// How many times too small or too large a value is, or 1 if it's neither.
spec fn times_out_of_range(span: Span, value: Quotient) -> Quotient {
  larger(whole(1), larger(span.smallest.over(value), value.over(span.largest)))
}

spec fn scaled_excess(kind: Kind, value: Quotient, scale: Scale) -> Quotient {
  opaque

  claim if value.is_positive() { whole(1).is_at_most(result) }

  times_out_of_range(practical_span(kind), value.times(scale.factor(kind)))
}

spec fn part_excess(part: Part, scale: Scale) -> Quotient {
  scaled_excess(part.kind, part.value.exact(), scale)
}

spec fn load_excess(load: Fraction?, target: Target) -> Quotient {
  opaque

  claim whole(1).is_at_most(result)

  (some(ohms), some(to_drive)) = (load, target.to_drive) else return whole(1)
  times_out_of_range(load_span(to_drive), ohms.exact().times(target.scale.level()))
}

// How many times the worst part is out of range after scaling, or 1 if none is.
spec fn worst_excess(parts: [Part], scale: Scale) -> Quotient {
  claim whole(1).is_at_most(result)
  claim every part in parts { part_excess(part, scale).is_at_most(result) }
  claim result == whole(1) or any part in parts { result == part_excess(part, scale) }

  last = parts.last() else return whole(1)
  larger(worst_excess(parts[..parts.size - 1], scale), part_excess(last, scale))
}

// The smallest and the largest value of one kind, or none if there's no such part.
spec fn span_of(parts: [Part], kind: Kind) -> Span? {
  claim (result is none) == every part in parts { part.kind != kind }
  claim if result is some(span) {
    (any part in parts { part.kind == kind and part.value.exact() == span.smallest })
      and (any part in parts { part.kind == kind and part.value.exact() == span.largest })
  }

  claim if result is some(span) {
    every part in parts {
      if part.kind == kind {
        span.smallest.is_at_most(part.value.exact()) and part.value.exact().is_at_most(span.largest)
      }
    }
  }

  last = parts.last() else return none
  before = span_of(parts[..parts.size - 1], kind)
  if last.kind != kind { return before }
  value = last.value.exact()
  span = before else return Span { smallest: value, largest: value }
  Span { smallest: smaller(span.smallest, value), largest: larger(span.largest, value) }
}

spec fn kind_spread(parts: [Part], kind: Kind) -> Quotient {
  claim result.is_positive()

  if span_of(parts, kind) is some(span) { span.largest.over(span.smallest) } else { whole(1) }
}

// The largest coil over the smallest, times the same for the capacitors.
spec fn spread_of(parts: [Part]) -> Quotient {
  opaque

  claim result.is_positive()

  kind_spread(parts, :coil).times(kind_spread(parts, :capacitor))
}

pub spec data Score { excess: Quotient, spread: Quotient }

// The load can be the worst part, but doesn't count in the spread.
pub spec fn score_of(parts: [Part], load: Fraction?, target: Target) -> Score {
  excess = larger(worst_excess(parts, target.scale), load_excess(load, target))
  Score { excess, spread: spread_of(parts) }
}

// The worst part counts first, and then the spread.
pub spec fn Score.is_as_good_as(self, other: Score) -> Bool {
  @excess.is_at_most(other.excess)
    and (not other.excess.is_at_most(@excess) or @spread.is_at_most(other.spread))
}

pub spec fn Score.ties_with(self, other: Score) -> Bool {
  @excess.equals(other.excess) and @spread.equals(other.spread)
}

// The values that are easy to buy or wind, and that behave well in a filter.
pub fn practical_range(kind: Kind) -> Range {
  claim result.exact() == practical_span(kind)

  match kind {
    :coil => Range { smallest: power_of_ten(-7), largest: power_of_ten(-1) }
    :capacitor => Range { smallest: power_of_ten(-11), largest: power_of_ten(-5) }
  }
}

fn load_range(to_drive: Fraction) -> Range {
  claim result.smallest.exact().equals(load_span(to_drive).smallest)
  claim result.largest.exact().equals(load_span(to_drive).largest)

  Range { smallest: percent_of(to_drive, 95), largest: percent_of(to_drive, 105) }
}

fn percent_of(value: Fraction, percent: Int) -> Fraction {
  require percent > 0
  claim result.exact().equals(value.exact().times(Quotient { top: percent, bottom: 100 }))

  share = Fraction(percent, 100)
  proof quotient.multiplying_equals(value.exact(), share.exact(), value.exact(), Quotient {
    top: percent,
    bottom: 100,
  })

  value.times(share)
}

// Each case holds how many times too small or too large the value is.
pub type Misfit = too_small(Fraction) | too_large(Fraction)

spec fn Span.has_misfit(self, value: Quotient, found: Misfit?) -> Bool {
  match found {
    none => @smallest.is_at_most(value) and value.is_at_most(@largest)
    some(:too_small(times)) =>
      not @smallest.is_at_most(value) and times.exact().equals(@smallest.over(value))
    some(:too_large(times)) =>
      not value.is_at_most(@largest) and times.exact().equals(value.over(@largest))
  }
}

// Returns none for a practical value, in real henries or farads.
pub fn misfit(kind: Kind, value: Fraction) -> Misfit? {
  claim practical_span(kind).has_misfit(value.exact(), result)

  practical_range(kind).misfit(value)
}

// Returns none for a load that's practical once it's scaled, or if no resistance is to be driven.
pub fn load_misfit(load: Fraction, target: Target) -> Misfit? {
  claim times_out(result).exact().equals(load_excess(load, target))

  to_drive = try target.to_drive
  range = load_range(to_drive)
  scaled = target.scale.resistance_of(load)
  proof {
    exact = load.exact().times(target.scale.level())
    equal_values_are_as_far_out(range.exact(), load_span(to_drive), scaled.exact(), exact)
    sides_of_the_range(range.exact(), scaled.exact())
  }

  range.misfit(scaled)
}

fn Range.misfit(self, value: Fraction) -> Misfit? {
  claim @exact().has_misfit(value.exact(), result)

  if value.is_below(@smallest) { return :too_small(@smallest.over(value)) }
  if @largest.is_below(value) { return :too_large(value.over(@largest)) }
  none
}

fn times_out(found: Misfit?) -> Fraction {
  match found {
    none => Fraction(1)
    some(:too_small(times) | :too_large(times)) => times
  }
}

// Lower is better in both. `excess` is how many times the worst part is out of range, or 1 if none
// is. `spread` is the largest coil over the smallest, times the same for the capacitors.
pub data Rating { excess: Fraction, spread: Fraction }

pub spec fn Rating.exact(self) -> Score {
  Score { excess: @excess.exact(), spread: @spread.exact() }
}

pub fn rate(parts: [Part], load: Fraction?, target: Target) -> Rating {
  claim result.exact().ties_with(score_of(parts, load, target))

  // A ladder is never called practical while a part or its load is out of range, or the reverse.
  claim result.excess.exact().is_at_most(whole(1))
    == (is_practical_load(load, target)
      and every part in parts { is_practical(part, target.scale) })

  coils = rate_kind(parts, :coil, target.scale)
  capacitors = rate_kind(parts, :capacitor, target.scale)
  proof {
    quotient.multiplying_equals(
      coils.spread.exact(),
      capacitors.spread.exact(),
      kind_spread(parts, :coil),
      kind_spread(parts, :capacitor),
    )
    unfold spread_of(parts)
  }

  Rating {
    excess: coils.excess.max(capacitors.excess).max(excess_of_load(load, target)),
    spread: coils.spread.times(capacitors.spread),
  }
}

// Rates just the coils or just the capacitors. The worst of them is the smallest or the largest.
fn rate_kind(parts: [Part], kind: Kind, scale: Scale) -> Rating {
  claim result.spread.exact().equals(kind_spread(parts, kind))
  claim whole(1).is_at_most(result.excess.exact())
  claim result.excess.exact().is_at_most(worst_excess(parts, scale))
  claim every part in parts {
    if part.kind == kind { part_excess(part, scale).is_at_most(result.excess.exact()) }
  }

  range = range_of(parts, kind) else return Rating { excess: Fraction(1), spread: Fraction(1) }
  prove every part in parts {
    if part.kind == kind {
      part_excess(part, scale).is_at_most(
        larger(
          scaled_excess(kind, range.smallest.exact(), scale),
          scaled_excess(kind, range.largest.exact(), scale),
        )
      )
    }
  } by {
    worst_is_at_an_end(kind, range.exact(), part.value.exact(), scale)
  }

  Rating {
    excess: excess_of(kind, range.smallest, scale).max(excess_of(kind, range.largest, scale)),
    spread: range.largest.over(range.smallest),
  }
}

fn excess_of(kind: Kind, value: Fraction, scale: Scale) -> Fraction {
  claim result.exact().equals(scaled_excess(kind, value.exact(), scale))

  scaled = scale.value_of(kind, value)
  proof {
    span = practical_span(kind)
    equal_values_are_as_far_out(span, span, scaled.exact(), value.exact().times(scale.factor(kind)))
    sides_of_the_range(span, scaled.exact())
  }

  times_out(misfit(kind, scaled))
}

fn excess_of_load(load: Fraction?, target: Target) -> Fraction {
  claim result.exact().equals(load_excess(load, target))

  ohms = load else return Fraction(1)
  times_out(load_misfit(ohms, target))
}

fn range_of(parts: [Part], kind: Kind) -> Range? {
  claim match result {
    none => span_of(parts, kind) is none
    some(range) => span_of(parts, kind) == some(range.exact())
  }

  var found: Range? = none
  for done, part in parts {
    invariant match found {
      none => span_of(parts[..done], kind) is none
      some(range) => span_of(parts[..done], kind) == some(range.exact())
    }

    if part.kind != kind { continue }
    if edit found is some(range) {
      if part.value.is_below(range.smallest) { range.smallest = part.value }
      if range.largest.is_below(part.value) { range.largest = part.value }
    } else {
      found = Range { smallest: part.value, largest: part.value }
    }
  }

  found
}

pub fn Rating.is_in_range(self) -> Bool {
  claim result == @excess.exact().is_at_most(whole(1))

  not Fraction(1).is_below(@excess)
}

// Returns a number below zero if this is the better rating, and zero for a tie.
pub fn Rating.compare(self, other: Rating) -> Int {
  claim (result <= 0) == @exact().is_as_good_as(other.exact())
  claim (result >= 0) == other.exact().is_as_good_as(@exact())

  by_excess = @excess.compare(other.excess)
  if by_excess != 0 { by_excess } else { @spread.compare(other.spread) }
}

// The search relies on this to skip ladders.
pub proof fn more_parts_are_never_better(
  parts: [Part],
  added: Part,
  load: Fraction?,
  target: Target,
) {
  claim score_of(parts, none, target).is_as_good_as(score_of(parts + [added], load, target))

  longer = parts + [added]
  spread_only_grows(parts, added, :coil)
  spread_only_grows(parts, added, :capacitor)  // Neither factor of the spread can shrink.
  quotient.multiplying_keeps_order(
    kind_spread(parts, :coil),
    kind_spread(parts, :capacitor),
    kind_spread(longer, :coil),
    kind_spread(longer, :capacitor),
  )
}
