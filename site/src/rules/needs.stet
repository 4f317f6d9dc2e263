// Which series have to be worked out before which.

// A series, and the ids of those that it follows or keeps clear of.
pub data Needs { id: Int, sources: List<Int> }

// Ranks each series after all of its sources. One that depends on a loop, or on a series that's
// gone, gets no rank.
pub fn ranks(all: [Needs]) -> Map<Int, Int> {
  claim every id, rank in result {
    0 <= rank < result.size
      and any one in all { one.id == id and one.is_after_sources(rank, result) }
  }

  // Only one that waits for an unranked source is left out.
  claim every one in all {
    result.has(one.id) or one.sources.any(id => not result.has(id))
  }

  var found = Map<Int, Int>()
  spec var rounds = 0
  for _ in all {
    invariant all.count(it => found.has(it.id)) >= rounds

    ready =
      all.first_where(it => not found.has(it.id) and it.sources.all(id => found.has(id))) else break
    found[ready.id] = found.size
    spec rounds += 1
  }

  found
}

spec fn Needs.is_after_sources(self, rank: Int, ranked: Map<Int, Int>) -> Bool {
  every source in @sources { ranked.get(source) is some(earlier) and earlier < rank }
}

// No two series share an id, and none depends on itself or on one that's gone, however indirectly.
pub fn are_sound(all: [Needs]) -> Bool {
  ranked = ranks(all)
  all.all(one => all.count(other => other.id == one.id) == 1 and ranked.has(one.id))
}

// Going from a series to one of its sources, and on from there, never leads back to it.
pub proof fn sound_needs_make_no_loop(all: [Needs], chain: [Needs]) {
  require are_sound(all) and is_chain(all, chain)
  claim every i in 1..chain.size { chain[i].id != chain[0].id }

  prove every i in 1..chain.size { chain[i].id != chain[0].id } by { ranks_fall(all, chain, i) }
}

pub proof fn sound_needs_lack_no_source(all: [Needs], one: Needs) {
  require are_sound(all) and all.has(one)
  claim every source in one.sources {
    any other in all { other.id == source }
  }
}

// The check refuses nothing else.
pub proof fn faultless_needs_are_sound(all: [Needs]) {
  require are_faultless(all)
  claim are_sound(all)

  prove every one in all { ranks(all).has(one.id) } by {
    if not ranks(all).has(one.id) { unranked_chains_loop(all, [one]) }
  }
}

// This shows that the proof above asks no more of a plan than it has to.
pub proof fn sound_needs_are_faultless(all: [Needs]) {
  require are_sound(all)
  claim are_faultless(all)

  prove every chain: Chain { not is_loop(all, chain.links) } by {
    if is_loop(all, chain.links) and chain.links.size > 1 {
      ranks_fall(all, chain.links, chain.links.size - 1)
    }
  }
}

pub spec fn are_faultless(all: [Needs]) -> Bool {
  has_no_repeated_id(all) and lacks_no_source(all) and has_no_loop(all)
}

spec fn has_no_repeated_id(all: [Needs]) -> Bool {
  every later in 0..all.size {
    every earlier in 0..later { all[earlier].id != all[later].id }
  }
}

spec fn lacks_no_source(all: [Needs]) -> Bool {
  every one in all {
    every source in one.sources {
      any other in all { other.id == source }
    }
  }
}

// In a record, a chain can be of any length.
spec data Chain { links: [Needs] }

spec fn has_no_loop(all: [Needs]) -> Bool {
  every chain: Chain { not is_loop(all, chain.links) }
}

spec fn is_loop(all: [Needs], chain: [Needs]) -> Bool {
  is_chain(all, chain) and chain.size > 0 and chain[chain.size - 1].sources.has(chain[0].id)
}

// An unranked series has an unranked source, so a chain of them can always go on. It can't go on to
// new ones for ever.
proof fn unranked_chains_loop(all: [Needs], chain: [Needs]) {
  require lacks_no_source(all) and is_chain(all, chain) and chain.size > 0
  require not ranks(all).has(chain[chain.size - 1].id)
  claim not has_no_loop(all)
  decreases all.count(it => not chain.has(it))

  last = chain[chain.size - 1]
  if all.first_where(it => last.sources.has(it.id) and not ranks(all).has(it.id)) is some(next) {
    if chain.find(next) is some(at) {
      prove is_loop(all, Chain { links: chain[at..] }.links)
    } else {
      unranked_chains_loop(all, chain + [next])
    }
  }
}

spec fn is_chain(all: [Needs], chain: [Needs]) -> Bool {
  (every one in chain { all.has(one) })
    and every i in 1..chain.size { chain[i - 1].sources.has(chain[i].id) }
}

proof fn ranks_fall(all: [Needs], chain: [Needs], at: Int) {
  require are_sound(all) and is_chain(all, chain) and 1 <= at < chain.size
  claim ranks(all)[chain[at].id] < ranks(all)[chain[0].id]

  if at > 1 { ranks_fall(all, chain, at - 1) }
}
