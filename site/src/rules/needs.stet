// Which series have to be worked out before which.

// A series, and the ids of those that it follows or keeps clear of.
pub data Needs { id: Int, sources: List<Int> }

// Ranks each series after all of its sources. One that depends on a loop, or on a series that's
// gone, gets no rank.
pub fn ranks(all: [Needs]) -> Map<Int, Int> {
  claim every id, rank in result {
    0 <= rank < result.size
      and any one in all { one.id == id and one.is_after_sources(rank, result) }
  }

  var found = Map<Int, Int>()
  for _ in all {
    ready =
      all.first_where(it => not found.has(it.id) and it.sources.all(id => found.has(id))) else break
    found[ready.id] = found.size
  }

  found
}

spec fn Needs.is_after_sources(self, rank: Int, ranked: Map<Int, Int>) -> Bool {
  every source in @sources { ranked.get(source) is some(earlier) and earlier < rank }
}

// No two series share an id, and none depends on itself or on one that's gone, however indirectly.
pub fn are_sound(all: [Needs]) -> Bool {
  ranked = ranks(all)
  all.all(one => all.count(other => other.id == one.id) == 1 and ranked.has(one.id))
}

// Going from a series to one of its sources, and on from there, never leads back to it.
pub proof fn sound_needs_make_no_loop(all: [Needs], chain: [Needs]) {
  require are_sound(all) and is_chain(all, chain)
  claim every i in 1..chain.size { chain[i].id != chain[0].id }

  prove every i in 1..chain.size { chain[i].id != chain[0].id } by { ranks_fall(all, chain, i) }
}

pub proof fn sound_needs_lack_no_source(all: [Needs], one: Needs) {
  require are_sound(all) and all.has(one)
  claim every source in one.sources {
    any other in all { other.id == source }
  }
}

spec fn is_chain(all: [Needs], chain: [Needs]) -> Bool {
  (every one in chain { all.has(one) })
    and every i in 1..chain.size { chain[i - 1].sources.has(chain[i].id) }
}

proof fn ranks_fall(all: [Needs], chain: [Needs], at: Int) {
  require are_sound(all) and is_chain(all, chain) and 1 <= at < chain.size
  claim ranks(all)[chain[at].id] < ranks(all)[chain[0].id]

  if at > 1 { ranks_fall(all, chain, at - 1) }
}
