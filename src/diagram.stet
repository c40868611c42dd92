// Draws a ladder in plain ASCII, with its terminals on the left.
import ./circuit { Kind, Part, Placement }
import ./fraction { Fraction }
import ./scale { Scale }
import ./units

const page_width = 80

// A drawing is made of cells side by side. The rows of each are equally wide: a name, a value, the
// top rail, three rows for a rung, and the bottom rail.
data Cell { rows: [Text; 7] }

const terminals = rail_end("o", " ")
const short_circuit = rail_end("+", "|")

// This marks where a drawing that's too wide is cut, and where it goes on.
const cut = rail_end(">", " ")

fn rail_end(rail: Str, rung: Str) -> Cell {
  Cell { rows: [" ", " ", rail, rung, rung, rung, rail] }
}

fn Cell.width(self) -> Size { @rows[0].size }

fn Cell.add(edit self, next: Cell) {
  for index, row in next.rows { @rows[index].add(row) }
}

// What's drawn from the top rail down to the bottom one.
table symbol(kind: Kind, placement: Placement) -> [Str; 5] {
  :coil      | :series => ["UUUU", "", "", "", "-"]
  :capacitor | :series => ["||", "", "", "", "-"]
  :coil      | :shunt  => ["+", ")", ")", ")", "+"]
  :capacitor | :shunt  => ["+", "|", "===", "|", "+"]
}

const resistor: [Str; 5] = ["+", "|", "[R]", "|", "+"]

// With `is_open_end`, the rails stop at this part's rung.
fn part_cell(drawn: [Str; 5], name: Str, value: Str, is_open_end: Bool) -> Cell {
  width = max(value.size + 2, 10)
  [top, upper, middle, lower, bottom] = drawn
  rail_after = if is_open_end { " " } else { "-" }
  Cell {
    rows: [
      centered(name, width),
      centered(value, width),
      centered(top, width, "-", rail_after),
      centered(upper, width),
      centered(middle, width),
      centered(lower, width),
      centered(bottom, width, "-", rail_after),
    ],
  }
}

fn centered(text: Str, width: Int, before: Str = " ", after: Str = " ") -> Text {
  left = (width - text.size) / 2
  "{before.repeat(left)}{text}{after.repeat(width - left - text.size)}"
}

// Returns the lines of the drawing, with each part's scaled value.
pub fn draw(parts: [Part], load: Fraction?, scale: Scale) -> List<Text> {
  var cells = List<Cell>()
  for index, part in parts {
    value = units.amount(scale.value_of(part.kind, part.value), part.kind.unit)
    is_open_end = index == parts.size - 1 and part.placement == :shunt and load is none
    cells.push(part_cell(symbol(part.kind, part.placement), part.name(index), value, is_open_end))
  }

  if load is some(ohms) {
    value = units.amount(scale.resistance_of(ohms), "ohm")
    cells.push(part_cell(resistor, circuit.load_name(parts), value, is_open_end: true))
  }

  var lines = List<Text>(), drawing = copy terminals
  for index, cell in cells {
    if index > 0 and drawing.width() + cell.width() + cut.width() > page_width {
      drawing.add(cut)
      lines += drawing.lines() + [""]
      drawing = cut
    }

    drawing.add(cell)
  }

  if load is none and parts.last()?.placement == :series { drawing.add(short_circuit) }
  lines + drawing.lines()
}

fn Cell.lines(self) -> List<Text> { @rows.map(row => Text(row.trim_end())) }
