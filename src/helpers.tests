// Helpers that several modules' tests share.
import ./circuit { Part }
import ./fraction { Fraction }

// Writes parts in short, as in "series L 1, shunt C 1/6, load 2".
pub fn in_short(parts: [Part], load: Fraction? = none) -> Text {
  var words = parts.map(part => "{part.placement.name} {part.kind.letter} {part.value}")
  if load is some(ohms) { words.push("load {ohms}") }
  words.join(", ")
}
