// Finds a formula's ladders, the most practical first.
import big { Integer }
import ./circuit { Part }
import ./division { End }
import ./ladder { Ladder, Progress, Unfinished }
import ./rating { Rating }
import ./reactance { Reactance }
import ./scale { Scale }

// The ends that parts may be peeled from.
pub type Ends = both | high | low

// `is_low` has the end that each part came from, and settles ties in favor of the high end.
data Candidate { progress: Progress, rating: Rating, is_low: List<Bool> }

fn comes_before(a: Candidate, b: Candidate) -> Bool {
  if a.rating == b.rating { a.is_low < b.is_low } else { a.rating.is_better_than(b.rating) }
}

// Returns the best `limit` ladders, or all of them if it's none.
//
// It always extends the best unfinished ladder. More parts never improve a rating, so ladders are
// finished in the order of their ranks, and most of the poor ones are never worked out.
pub fn best_ladders(reactance: Reactance, ends: Ends, scale: Scale, limit: Int?) -> List<Ladder> {
  claim every ladder in result { ladder.formula.value == reactance.formula }

  var found = List<Ladder>(), queue = Heap<Candidate>()
  queue.push(candidate(:unfinished(Unfinished(reactance.formula)), scale), comes_before)
  while found.size != limit {
    invariant every each in queue.items() { each.progress.formula() == reactance.formula }

    best = queue.pop(comes_before) else break
    match take best.progress {
      :finished(ladder) => found.push(ladder)
      :unfinished(ladder) => for end in next_ends(ladder.parts, reactance.part_count(), ends) {
        longer = ladder.peeled(end) catch _ { panic("every step of a reactance gives a part") }
        if not ends_with_swapped_pair(longer.parts()) {
          queue.push(candidate(longer, scale), comes_before)
        }
      }
    }
  }

  found
}

fn candidate(take progress: Progress, scale: Scale) -> Candidate {
  rated = rating.rate(progress.parts(), scale)
  is_low = progress.parts().map(part => division.end_of(part) == :low)
  Candidate { progress, rating: rated, is_low }
}

fn next_ends(parts: [Part], part_count: Size, ends: Ends) -> List<End> {
  match ends {
    :high => [:high]
    :low => [:low]
    :both if part_count - parts.size > 2 => [:high, :low]

    // The last two parts make the same circuit whichever ends they come from.
    :both => [if parts.last() is some(last) { division.end_of(last) } else { :high }]
  }
}

// Two neighbors that are both in series, or both shunts, make the same circuit in either order. The
// order that's kept has the high end's part first.
fn ends_with_swapped_pair(parts: [Part]) -> Bool {
  [first, second] = parts.last_items(2) else return false
  first.placement == second.placement and division.end_of(first) == :low
}

// Returns how many different ladders there are, without finding them.
//
// With an even number of parts left, the next two can come from the high end, the low end or one
// from each, until the last two. An odd number has a choice of two for its first part.
pub fn count_ladders(reactance: Reactance, ends: Ends) -> Integer {
  part_count = reactance.part_count()
  if ends != :both or part_count <= 2 { return Integer.from_int(1) }
  Integer.from_int(3).pow(part_count / 2 - 1).mul_int(1 + part_count % 2)
}
