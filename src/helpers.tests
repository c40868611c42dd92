// Helpers that several modules' tests share.
import ./circuit { Kind, Part, Placement }
import ./fraction { Fraction }

// Writes parts in short, as in "series L 1, shunt C 1/6, load 2".
pub fn in_short(parts: [Part], load: Fraction? = none) -> Text {
  var words = parts.map(part => "{part.placement.name} {part.kind.letter} {part.value}")
  if load is some(ohms) { words.push("load {ohms}") }
  words.join(", ")
}

pub type Value = Int where 1 <= it <= 12
pub data Drawn { kind: Kind, placement: Placement, top: Value, bottom: Value }

pub fn Drawn.part(self) -> Part {
  Part { kind: @kind, placement: @placement, value: Fraction(@top, @bottom) }
}

pub fn parts_from(drawn: [Drawn], most: Size) -> List<Part> {
  drawn.first_items(most).map(each => each.part())
}

// Any circuit of one part or more, and not only one that the search would give.
pub data DrawnCircuit { first: Drawn, others: List<Drawn> }

pub fn DrawnCircuit.parts(self, most: Size) -> List<Part> { parts_from([@first] + @others, most) }

// The model: writes a circuit's impedance from the far end back, by the laws of circuits.
pub fn impedance_of(parts: [Part], load: Fraction? = none) -> Text {
  var behind = load.map(ohms => "({ohms})")
  for part in reverse parts {
    own = if part.kind == :coil { "(({part.value})s)" } else { "(1/(({part.value})s))" }
    behind = match (behind, part.placement) {
      (none, _) => own
      (some(rest), :series) => "({own} + {rest})"
      (some(rest), :shunt) => "(1/(1/{own} + 1/{rest}))"
    }
  }

  behind else panic("a circuit has a part")
}
