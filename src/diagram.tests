fn part(kind: Kind, placement: Placement, value: Int) -> Part {
  Part { kind, placement, value: Fraction(value) }
}

test "a ladder that ends with a shunt is left open, and shows its scaled values" {
  parts = [part(:coil, :series, 2), part(:capacitor, :shunt, 1)]
  scale = Scale { ohms: Fraction(50), hertz: Fraction(1_000_000) }
  expect draw(parts, none, scale) == [
    "     L1        C2",
    "  15.92 uH  3.183 nF",
    "o---UUUU-------+",
    "               |",
    "              ===",
    "               |",
    "o--------------+",
  ]
}

test "a ladder that ends in series has its rails joined" {
  expect draw([part(:coil, :shunt, 2), part(:capacitor, :series, 1)], none, Scale {}) == [
    "     L1        C2",
    "    2 H       1 F",
    "o----+---------||----+",
    "     )               |",
    "     )               |",
    "     )               |",
    "o----+---------------+",
  ]
}

test "a long ladder goes on below" {
  lines = draw(List.filled(8, part(:coil, :shunt, 2)), none, Scale {})
  expect lines.size == 15
  expect lines[2].ends_with("-+----->") and lines[6].ends_with("-+----->")
  expect lines[8..11] == ["     L8", "    2 H", ">----+"]
}

test "a diagram can fill all 80 columns" {
  // The ends take 2 columns. A short value needs 10, and "1.333e-100 H" needs 14.
  tiny = Part {
    kind: :coil,
    placement: :series,
    value: Fraction(4, 3).times(fraction.power_of_ten(-100)),
  }

  lines = draw(List.filled(5, part(:coil, :series, 2)) + [tiny, tiny], none, Scale {})
  expect lines.size == 7 and lines[2].size == 80
}

test "every part is drawn in order, within the page" (drawn: List<(Kind, Placement, u32)>) {
  parts = drawn.map(((kind, placement, value)) => part(kind, placement, Int(value) + 1))
  lines = draw(parts, none, Scale {})
  expect lines.all(line => line.size <= 80)
  var names = List<Text>(), rail = ""
  for at in 0..lines.size by 8 {
    for name in lines[at].words() { names.push(name) }
    rail.add(lines[at + 2])
  }

  expect names == List.filled_by(parts.size, index => parts[index].name(index))
  expect rail.count("UUUU") + rail.count("||") == parts.count(each => each.placement == :series)
}

test "a load goes across the far end, and below if there's no room for it" {
  expect draw([part(:capacitor, :shunt, 1)], Fraction(2), Scale { ohms: Fraction(600) }) == [
    "     C1        R2",
    "  1.667 mF  1.2 kohm",
    "o----+---------+",
    "     |         |",
    "    ===       [R]",
    "     |         |",
    "o----+---------+",
  ]

  lines = draw(List.filled(7, part(:coil, :series, 2)), Fraction(2), Scale {})
  expect lines[2].ends_with("-UUUU--->")
  expect lines[8..] == ["     R8", "   2 ohm", ">----+", "     |", "    [R]", "     |", ">----+"]
}
