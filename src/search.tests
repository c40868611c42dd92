import ./helpers { DrawnCircuit, Value, impedance_of, in_short }
import ./parser
import ./reactance
import ./scale { Scale }

fn lossless(formula: Str) -> Buildable { :lossless(Reactance(parser.parse(formula))) }
fn loaded(formula: Str) -> Buildable { :loaded(Filter(parser.parse(formula), :both)) }

fn listed(formula: Str, ends: Ends = :both) -> List<Text> {
  best_ladders(lossless(formula), ends, Target {}, none).map(each => in_short(each.parts))
}

test "one or two parts make only one circuit" {
  expect listed("2s") == ["series L 2"]
  expect listed("1/(2s)") == ["shunt C 2"]
  expect listed("s + 1/s") == ["series L 1, shunt C 1"]
  expect listed("s + 1/s", :low) == ["series C 1, shunt L 1"]
}

test "a textbook's formula has its two Cauer ladders, and one that uses both ends" {
  formula = "(s^2 + 1)(s^2 + 9) / s(s^2 + 4)"
  high = "series L 1, shunt C 1/6, series L 12/5, shunt C 5/18"
  low = "series C 4/9, shunt L 31/16, series C 60/961, shunt L 31/15"
  expect listed(formula) == [high, "series L 1, series C 4/9, shunt L 15/16, series C 4/15", low]
  expect listed(formula, :high) == [high]
  expect listed(formula, :low) == [low]
}

// The same for two ladders just when they're one circuit: the order of neighbors with one placement
// doesn't matter, and nor does the last part's placement unless a load is behind it.
fn wiring(ladder: Ladder) -> Text {
  var placed = copy ladder.parts
  last = placed.size - 1
  if ladder.load is none {
    placed[last].placement = if last > 0 { placed[last - 1].placement } else { :series }
  }

  var text = ""
  for run in placed.chunks_by(part => part.placement) {
    text.add("{in_short(run.sorted_by(part => part.kind.name))}; ")
  }

  text + in_short([], ladder.load)
}

// Tries both ends at every step, and keeps the repeats. Only a filter may have an end with no pole.
fn every_ladder(ladder: Unfinished) -> List<Ladder> {
  var all = List<Ladder>()
  for end in End.all {
    if reactance.has_resistance(ladder.rest) and end.slope(ladder.rest) == 0 { continue }
    match ladder.peeled(end) {
      :unfinished(longer) => all += every_ladder(longer)
      :finished(finished) => all.push(finished)
    }
  }

  all
}

// Spells the end that each part came from, as in "hhl". So of two ladders, the one that takes the
// high end sooner has the earlier spelling.
fn ends_taken(ladder: Ladder) -> Text {
  ladder.parts
    .map(part => match (part.kind, part.placement) {
      (:coil, :series) | (:capacitor, :shunt) => "h"
      (:coil, :shunt) | (:capacitor, :series) => "l"
    })
    .join("")
}

fn check_search(buildable: Buildable, target: Target) {
  found = best_ladders(buildable, :both, target, none)
  wirings = Set.of(found.map(wiring))
  expect wirings.size == found.size
  expect wirings == Set.of(every_ladder(Unfinished(buildable.formula())).map(wiring))
  expect count_ladders(buildable, :both) == Integer.from_int(found.size)
  ratings = found.map(each => rating.rate(each.parts, each.load, target))
  for rank, ladder in found {
    expect ladder.parts.size == match buildable {
      :lossless(reactance) => reactance.part_count()
      :loaded(filter) => filter.parts.size
    }

    steps = ladder.steps()
    expect steps.map(step => step.part) == ladder.parts
    expect steps[steps.size - 1].rest() == ladder.load.map(ohms => parser.parse("{ohms}"))
    expect parser.parse(impedance_of(ladder.parts, ladder.load)) == buildable.formula()
    expect rank == 0 or ratings[rank - 1].compare(ratings[rank]) <= 0
    if rank > 0 and ratings[rank] == ratings[rank - 1] {
      expect ends_taken(found[rank - 1]) < ends_taken(ladder)
    }
  }

  for limit in [1, 2, 10] {
    expect best_ladders(buildable, :both, target, limit) == found.first_items(limit)
  }
}

test "any real circuit is accepted, and its ladders are each found once, best first" (
  drawn: DrawnCircuit,
  is_scaled: Bool,
) {
  scale = if is_scaled { Scale { ohms: Fraction(50), hertz: Fraction(4000) } } else { Scale {} }
  check_search(lossless(impedance_of(drawn.parts(most: 9))), Target { scale })
}

test "the ladders of a formula with eight to ten parts are each found once, best first" {
  var formula = "{each("s", "1/s", "s + 1/s", "0")}"
  for pole in 1..=4 { formula.add(" + s/(s^2 + {pole})") }
  scale = Scale { ohms: Fraction(600), hertz: Fraction(1000) }
  check_search(lossless(formula), Target { scale })
}

const radio = Target { scale: Scale { ohms: Fraction(50), hertz: Fraction(1_000_000) } }

test "of two ladders with the same rating, the one that takes the high end sooner comes first" {
  found = best_ladders(lossless("(s^3 + 2s) / (2s^2 + 1)"), :both, radio, none)
  expect found.map(ends_taken) == ["hhh", "lll"]
  expect rating.rate(found[0].parts, found[0].load, radio)
    == rating.rate(found[1].parts, found[1].load, radio)
}

// Swapping s for 1/s leaves these as they are, or inverts them. So their ladders come in mirror
// images, which have the same spread.
test "ties go to the ladder that takes the high end sooner, all through a long list" {
  reactance = lossless(
    each("s + 1/s + s/(s^2 + 2) + s/(2s^2 + 1)", "s(s^2 + 1/2)(s^2 + 3) / (3s^2 + 1)(1/2 s^2 + 1)")
  )
  ratings = best_ladders(reactance, :both, radio, none)
    .map(each => rating.rate(each.parts, each.load, radio))
  expect ratings.count(each => ratings.count(other => other == each) > 1) >= 4
  check_search(reactance, radio)
}

test "a band-pass filter's ladders have different loads, and the one that's wanted comes first" {
  band_pass = loaded("(2s^4 + 2s^3 + 5s^2 + 2s + 2) / (s^3 + s^2 + s)")
  found = best_ladders(band_pass, :both, Target { ..radio, to_drive: Fraction(50) }, none)
  expect found.map(each => in_short(each.parts, each.load)) == [
    "series L 2, series C 1/2, shunt C 1, shunt L 1, load 1",
    "series L 2, shunt C 1/3, series C 1/6, shunt L 9, load 9",
    "series C 1/2, shunt L 3, series L 6, shunt C 1/9, load 9",
  ]
}

test "any filter's ladders are each found once, best first" (
  drawn: DrawnCircuit,
  load: Value,
  wanted: Value,
) {
  parts = drawn.parts(most: 8)
  filter = loaded(impedance_of(parts, Fraction(load)))
  check_search(filter, Target { ..radio, to_drive: Fraction(50 * wanted) })
}

// Returns `count` parts from one end, which take turns to be in series and shunts.
fn from_end(end: End, count: Size, starts_in_series: Bool) -> List<Part> {
  List.filled_by(count, at => {
    is_series = starts_in_series == (at % 2 == 0)
    Part {
      kind: if is_series == (end == :high) { :coil } else { :capacitor },
      placement: if is_series { :series } else { :shunt },
      value: Fraction(at + 2, 3),
    }
  })
}

test "a filter with up to four parts from each end has each ladder found once, best first" {
  parts =
    from_end(:high, each(1..=4), each(true, false)) + from_end(:low, each(0..=4), each(true, false))
  check_search(loaded(impedance_of(parts, Fraction(2))), Target {
    ..radio,
    to_drive: Fraction(100),
  })
}
