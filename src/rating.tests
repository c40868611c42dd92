import ./units

fn part(kind: Kind, value: Str) -> Part {
  Part { kind, placement: :series, value: units.parse(value) else panic("a test's value") }
}

fn rated(coils: [Str], capacitors: [Str]) -> Rating {
  parts = coils.map(each => part(:coil, each)) + capacitors.map(each => part(:capacitor, each))
  rate(parts, none, Target {})
}

fn Rating.is_better_than(self, other: Rating) -> Bool { @compare(other) < 0 }

test "the ends of each range are practical" {
  expect rated(["100n", "100m"], ["10p", "10u"]).is_in_range()
  expect rated(["50n"], []).excess == Fraction(2)
  expect rated(["300m"], []).excess == Fraction(3)
  expect rated([], ["2p"]).excess == Fraction(5)
  expect rated([], ["70u"]).excess == Fraction(7)
}

test "the worst part counts first, and then the spread" {
  expect rated(["1m", "50n", "300m"], ["2p", "1n"]).excess == Fraction(5)
  expect rated(["2m", "1m", "4m"], ["3n", "1n"]).spread == Fraction(12)
  expect rated(["1u", "10m"], ["1n"]).is_better_than(rated(["200m", "200m"], ["1n"]))
  expect rated(["1m", "2m"], ["1n"]).is_better_than(rated(["1m", "3m"], ["1n"]))
  expect not rated(["1m"], []).is_better_than(rated(["2m"], []))
}

test "it's the scaled values that are rated" {
  parts = [part(:coil, "1"), part(:capacitor, "2")]
  expect not rate(parts, none, Target {}).is_in_range()
  scale = Scale { ohms: Fraction(50), hertz: Fraction(1_000_000) }
  expect rate(parts, none, Target { scale }).is_in_range()
}

type Exponent = Int where -14 <= it <= 2

test "adding a part never improves a rating" (drawn: List<(Kind, Exponent)>) {
  parts = drawn.first_items(8).map(((kind, exponent)) => part(kind, "3e{exponent}"))
  for count in 0..parts.size {
    expect not rate(parts[..count + 1], none, Target {})
      .is_better_than(rate(parts[..count], none, Target {}))
  }
}

fn with_load(load: Fraction, target: Target) -> Rating {
  rate([part(:coil, "1m"), part(:coil, "2m")], load, target)
}

test "a load is practical from 0.95 to 1.05 times what's to be driven, and no further" {
  target = Target { to_drive: Fraction(100) }
  expect with_load(Fraction(each(95, 100, 105)), target).is_in_range()
  expect load_misfit(Fraction(9499, 100), target) == :too_small(Fraction(9500, 9499))
  expect load_misfit(Fraction(10_501, 100), target) == :too_large(Fraction(10_501, 10_500))
}

test "a load can be the worst part, but doesn't count in the spread" {
  expect with_load(Fraction(315), Target { to_drive: Fraction(100) })
    == Rating { excess: Fraction(3), spread: Fraction(2) }
  expect rate([part(:coil, "1")], Fraction(315), Target { to_drive: Fraction(100) }).excess
    == Fraction(10)
}

test "the ohms scale a load, and the hertz don't" {
  scale = Scale { ohms: Fraction(50), hertz: Fraction(1000) }
  target = Target { scale, to_drive: Fraction(450) }
  expect with_load(Fraction(9), target).is_in_range()
  expect with_load(Fraction(450), target).excess == Fraction(1000, 21)
}
