// Lays out what's printed for a formula that can be built.
import big { Integer }
import unicode
import ./circuit { Part }
import ./continued_fraction
import ./diagram
import ./division
import ./explain
import ./fraction { Fraction }
import ./ladder { Ladder }
import ./rating { Misfit, Target }
import ./units

// Says how many ladders there are, and how many of them follow.
pub fn summary(ladders: [Ladder], total: Integer) -> Text {
  require not ladders.is_empty()

  var parts = ladders[0].parts.size.with_noun("part", "parts")
  if ladders[0].load is not none { parts.add(" and a load") }
  if total.to_int() == 1 { return "1 ladder of {parts}." }
  if total.to_int() == ladders.size {
    return "{total} ladders of {parts}, the most practical first."
  }

  "The most practical {ladders.size} of {total} ladders of {parts}. For more, use --top or --all."
}

// Says what the values are scaled to, or suggests scaling if even the best ladder needs it.
pub fn scale_note(best: Ladder, target: Target) -> Text? {
  var changes = List<Text>()
  if target.scale.ohms is some(ohms) {
    changes.push("from 1 ohm to {units.amount(ohms, "ohm", 12)}")
  }

  if target.scale.hertz is some(hertz) {
    changes.push("from 1 rad/s to {units.amount(hertz, "Hz", 12)}")
  }

  if not changes.is_empty() { return "Scaled {changes.join(" and ")}." }
  if rating.rate(best.parts, best.load, target).is_in_range() { return none }
  "If the formula is normalized, scale it with --ohms and --hertz before you trust the ranking."
}

pub fn describe(rank: Int, ladder: Ladder, target: Target, shows_steps: Bool) -> Text {
  parts = ladder.parts
  load = ladder.load
  formula = continued_fraction.written(parts, load, :impedance, :exact)
  var sections: List<List<Text>> = [
    ["Ladder {rank}: {form(parts)}", "Z(s) = {formula}"],
    diagram.draw(parts, load, target.scale),
    parts_list(parts, load, target) + [verdict(parts, load, target)],
  ]
  if shows_steps {
    var steps = explain.steps(ladder.formula.value, ladder.steps())
    if load is some(ohms) { steps.push(explain.load_step(parts, ohms)) }
    sections.push(steps)
  }

  sections.map(lines => lines.join("\n")).join("\n\n")
}

fn form(parts: [Part]) -> Str {
  if parts.all(part => division.end_of(part) == :high) { return "from the high end (Cauer I)" }
  if parts.all(part => division.end_of(part) == :low) { return "from the low end (Cauer II)" }
  "from both ends"
}

// Says how far out of range a part is. An excess that rounds to 1x would read as none.
fn how_far(excess: Fraction) -> Text {
  written = units.factor(excess)
  if written == "1x" { "barely" } else { written }
}

fn size_text(misfit: Misfit?) -> Text {
  match misfit {
    none => "practical"
    some(:too_small(times)) => "{how_far(times)} too small"
    some(:too_large(times)) => "{how_far(times)} too large"
  }
}

fn parts_list(parts: [Part], load: Fraction?, target: Target) -> List<Text> {
  var rows: List<List<Text>> = [["Part", "Placed", "End", "Value", "Size", "Exact, unscaled"]]
  for index, part in parts {
    value = target.scale.value_of(part.kind, part.value)
    rows.push([
      part.name(index),
      part.placement.name,
      division.end_of(part).name,
      units.amount(value, part.kind.unit),
      size_text(rating.misfit(part.kind, value)),
      "{part.value} {part.kind.unit}",
    ])
  }

  if load is some(ohms) {
    rows.push([
      circuit.load_name(parts),
      "load",
      "-",
      units.amount(target.scale.resistance_of(ohms), "ohm"),
      size_text(rating.load_misfit(ohms, target)),
      "{ohms} ohm",
    ])
  }

  unicode.format_table(rows, []).lines().map(line => Text(line))
}

fn verdict(parts: [Part], load: Fraction?, target: Target) -> Text {
  rated = rating.rate(parts, load, target)
  worst = if rated.is_in_range() {
    "Every part is practical"
  } else {
    "The worst part is {how_far(rated.excess)} out of range"
  }

  "{worst}, and the spread of values is {units.factor(rated.spread)}."
}
