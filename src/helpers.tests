// Helpers that several modules' tests share.
import ./circuit { Part }

// Writes parts in short, as in "series L 1, shunt C 1/6".
pub fn in_short(parts: [Part]) -> Text {
  parts.map(part => "{part.placement.name} {part.kind.letter} {part.value}").join(", ")
}
