// Lemmas for the claims in search.stet.
part of search

spec fn Rank.is_of(self, parts: [Part], load: Fraction?, target: Target) -> Bool {
  own = rank_of(parts, load, target)
  not @exact().is_before(own) and not own.is_before(@exact())
}

spec fn is_last_of(rank: Rank?, ladders: [Ladder], target: Target) -> Bool {
  last = ladders.last() else return true
  rank is some(known) and known.is_of(last.parts, last.load, target)
}

spec fn ExactRank.is_valid(self) -> Bool {
  @score.excess.is_positive() and @score.spread.is_positive()
}

proof fn ranks_are_valid(parts: [Part], load: Fraction?, target: Target) {
  about rank_of(parts, load, target)
  claim rank_of(parts, load, target).is_valid()
}

proof fn ranks_are_transitive(a: ExactRank, b: ExactRank, c: ExactRank) {
  about a.is_before(b), b.is_before(c)
  claim if a.is_valid() and b.is_valid() and c.is_valid() and a.is_before(c) {
    a.is_before(b) or b.is_before(c)
  }
}

proof fn listing_keeps_order(
  found: [Ladder],
  last_rank: Rank?,
  ladder: Ladder,
  rank: Rank,
  target: Target,
) {
  require is_in_order(found, target),
    is_last_of(last_rank, found, target),
    rank.is_of(ladder.parts, ladder.load, target)
  require if last_rank is some(last) { not rank.exact().is_before(last.exact()) }
  claim is_in_order(found + [ladder], target)

  if found.last() is some(last) {
    prove not rank_of(ladder.parts, ladder.load, target)
      .is_before(rank_of(last.parts, last.load, target))
  }
}
