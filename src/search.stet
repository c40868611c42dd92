// Finds a formula's ladders, the most practical first.
part proofs/search

import big { Integer }
import ./circuit { Part }
import ./division { End }
import ./expansion { Ends }
import ./filter { Filter }
import ./formula { Formula }
import ./fraction { Fraction }
import ./ladder { Ladder, Progress, Unfinished }
import ./rating { Rating, Score, Target }
import ./reactance { Reactance }

// A formula that's known to have a ladder.
pub type Buildable = lossless(Reactance) | loaded(Filter)

pub fn Buildable.formula(self) -> read Formula {
  match self {
    :lossless(reactance) => reactance.formula
    :loaded(filter) => filter.formula
  }
}

// `is_low` has the end that each part came from, and settles ties in favor of the high end.
data Rank { rating: Rating, is_low: List<Bool> }
data Candidate { progress: Progress, rank: Rank }

spec data ExactRank { score: Score, is_low: List<Bool> }

spec fn Rank.exact(self) -> ExactRank { ExactRank { score: @rating.exact(), is_low: @is_low } }

spec fn rank_of(parts: [Part], load: Fraction?, target: Target) -> ExactRank {
  opaque

  is_low = parts.map(part => division.end_of(part) == :low)
  ExactRank { score: rating.score_of(parts, load, target), is_low }
}

// It's more practical, or it's just as practical and takes the high end sooner.
spec fn ExactRank.is_before(self, other: ExactRank) -> Bool {
  opaque

  not other.score.is_as_good_as(@score)
    or (@score.is_as_good_as(other.score) and @is_low < other.is_low)
}

// No ladder is listed after one that it should come before.
spec fn is_in_order(ladders: [Ladder], target: Target) -> Bool {
  opaque

  every later in 0..ladders.size {
    every earlier in 0..later {
      not rank_of(ladders[later].parts, ladders[later].load, target)
        .is_before(rank_of(ladders[earlier].parts, ladders[earlier].load, target))
    }
  }
}

fn Rank.is_before(self, other: Rank) -> Bool {
  claim result == @exact().is_before(other.exact())

  by_rating = @rating.compare(other.rating)
  if by_rating == 0 { @is_low < other.is_low } else { by_rating < 0 }
}

fn comes_before(a: Candidate, b: Candidate) -> Bool { a.rank.is_before(b.rank) }

// Returns the best `limit` ladders, or all of them if it's none.
//
// It always extends the best unfinished ladder. More parts never improve a rating, and nor does a
// load, so ladders are finished in the order of their ranks, and most of the poor ones are never
// worked out.
pub fn best_ladders(buildable: Buildable, ends: Ends, target: Target, limit: Int?) -> List<Ladder> {
  claim every ladder in result { ladder.formula.value == buildable.formula() }

  // This rests on the test of each finished ladder below. A Heap's own claims need a comparison
  // that always returns, which isn't known of one that multiplies big numbers.
  claim is_in_order(result, target)

  var found = List<Ladder>(), last_rank: Rank? = none, queue = Heap<Candidate>()
  queue.push(candidate(:unfinished(Unfinished(buildable.formula())), target), comes_before)
  while found.size != limit {
    invariant every each in queue.items() { each.progress.formula() == buildable.formula() }
    invariant every each in queue.items() {
      each.rank.is_of(each.progress.parts(), each.progress.load(), target)
    }

    // With this, it's enough to test each finished ladder against the last one.
    invariant is_in_order(found, target) and is_last_of(last_rank, found, target)

    Candidate { progress, rank } = queue.pop(comes_before) else break
    match take progress {
      :finished(ladder) => {
        if last_rank is some(last) and rank.is_before(last) {
          panic("a ladder was finished out of order")
        }

        proof listing_keeps_order(found, last_rank, ladder, rank, target)
        found.push(ladder)
        last_rank = rank
      }
      :unfinished(ladder) => for end in next_ends(ladder, buildable, ends) {
        longer = ladder.peeled(end) catch _ { panic("every step at a pole gives a part") }
        if not ends_with_swapped_pair(longer.parts()) {
          queue.push(candidate(longer, target), comes_before)
        }
      }
    }
  }

  found
}

fn candidate(take progress: Progress, target: Target) -> Candidate {
  claim result.progress == progress and result.rank.is_of(progress.parts(), progress.load(), target)

  rated = rating.rate(progress.parts(), progress.load(), target)
  is_low = progress.parts().map(part => division.end_of(part) == :low)
  Candidate { progress, rank: Rank { rating: rated, is_low } }
}

fn next_ends(ladder: Unfinished, buildable: Buildable, ends: Ends) -> List<End> {
  match buildable {
    :lossless(reactance) => lossless_ends(ladder.parts, reactance.part_count(), ends)

    // A filter that was divided down from one end alone has no pole at the other.
    :loaded(_) => End.all.filter(end => end.can_peel(ladder.rest))
  }
}

fn lossless_ends(parts: [Part], part_count: Size, ends: Ends) -> List<End> {
  match ends {
    :high => [:high]
    :low => [:low]
    :both if part_count - parts.size > 2 => [:high, :low]

    // The last two parts make the same circuit whichever ends they come from.
    :both => [if parts.last() is some(last) { division.end_of(last) } else { :high }]
  }
}

// Two neighbors that are both in series, or both shunts, make the same circuit in either order. The
// order that's kept has the high end's part first.
fn ends_with_swapped_pair(parts: [Part]) -> Bool {
  [first, second] = parts.last_items(2) else return false
  first.placement == second.placement and division.end_of(first) == :low
}

// If every ladder's worst part comes late, the search can't skip any of them. This many then take
// a few seconds, and every two more parts at least triple that.
const many_ladders = Integer.from_int(10_000)

pub fn may_be_long(ladder_count: Integer) -> Bool { ladder_count.compare(many_ladders) > 0 }

// Returns how many different ladders there are, without finding them.
pub fn count_ladders(buildable: Buildable, ends: Ends) -> Integer {
  match buildable {
    :lossless(reactance) => count_lossless(reactance, ends)
    :loaded(filter) => count_loaded(filter)
  }
}

// With an even number of parts left, the next two can come from the high end, the low end or one
// from each, until the last two. An odd number has a choice of two for its first part.
fn count_lossless(reactance: Reactance, ends: Ends) -> Integer {
  part_count = reactance.part_count()
  if ends != :both or part_count <= 2 { return Integer.from_int(1) }
  Integer.from_int(3).pow(part_count / 2 - 1).mul_int(1 + part_count % 2)
}

// Every ladder of a filter takes the same placements from the high end, in the same order, and
// likewise from the low end. So this counts the ways to interleave the two with no swapped pair.
fn count_loaded(filter: Filter) -> Integer {
  lows = filter.parts.filter(part => division.end_of(part) == :low)

  // The ways to interleave the high end's parts so far with the first 0, 1, 2 … of the low end's.
  var ways = List.filled(lows.size + 1, Integer.from_int(1))
  for high in filter.parts.filter(part => division.end_of(part) == :high) {
    var next: List<Integer> = [ways[0]]
    for at, low in lows {
      all = next[at].add(ways[at + 1])
      next.push(if low.placement == high.placement { all.sub(ways[at]) } else { all })
    }

    ways = next
  }

  ways[lows.size]
}
