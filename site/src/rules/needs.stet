// Which series have to be worked out before which.

// A series, and the ids of those that it follows or keeps clear of.
pub data Needs { id: Int, sources: List<Int> }

// Ranks each series after all of its sources. One that depends on a loop, or on a series that's
// gone, gets no rank.
pub fn ranks(all: [Needs]) -> Map<Int, Int> {
  claim every id, rank in result {
    0 <= rank < result.size
      and any one in all { one.id == id and one.is_after_sources(rank, result) }
  }

  var found = Map<Int, Int>()
  while all.first_where(it => not found.has(it.id) and it.sources.all(id => found.has(id)))
      is some(ready) {
    found[ready.id] = found.size
  }

  found
}

spec fn Needs.is_after_sources(self, rank: Int, ranked: Map<Int, Int>) -> Bool {
  every source in @sources { ranked.get(source) is some(earlier) and earlier < rank }
}

// No two series share an id, and none depends on itself or on one that's gone, however indirectly.
pub fn are_sound(all: [Needs]) -> Bool {
  ranked = ranks(all)
  all.all(one => all.count(other => other.id == one.id) == 1 and ranked.has(one.id))
}
