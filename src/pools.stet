// Takes several searches' matches in one event together, so that what they share counts once.
import ./counts { Counts }
import ./events { Event, ParticleId }
import ./placements
import ./searches { Match, Search }

part proofs/pools

// A particle is only known by its position, so each event needs a pool of its own.
pub type Pool {
  pub readonly matches: Set<List<ParticleId>>,     // The identity of each match.
  pub readonly as_written: Set<List<ParticleId>>,  // Those that fit some pattern as it's written.
  pub readonly tops: Set<ParticleId>,
}
  claim every ids in @as_written { @matches.has(ids) }

pub fn Pool.new() -> Pool { Pool { matches: Set(), as_written: Set(), tops: Set() } }

// Whether these particles, in ascending order, fit the search's pattern or its conjugate.
pub spec fn is_match(search: Search, event: Event, ids: [ParticleId]) -> Bool {
  any real: Match {
    searches.is_real(search, event, real) and placements.is_identity_of(ids, real.placement)
  }
}

pub spec fn is_match_as_written(search: Search, event: Event, ids: [ParticleId]) -> Bool {
  any real: Match {
    searches.is_real(search, event, real)
      and not real.is_conjugate
      and placements.is_identity_of(ids, real.placement)
  }
}

// Whether a pool has every real match of these searches, and nothing else.
pub spec fn is_pool_of(pool: Pool, modes: [Search], event: Event) -> Bool {
  (every ids: List<ParticleId> {
    pool.matches.has(ids) == any search in modes { is_match(search, event, ids) }
  })
    and (every ids: List<ParticleId> {
      pool.as_written.has(ids) == any search in modes { is_match_as_written(search, event, ids) }
    })
    and every id: ParticleId {
      pool.tops.has(id) == any search in modes { counts.tops_a_match(search, event, id) }
    }
}

// Runs each search on the event, and pools the matches.
pub fn Pool.of(modes: [Search], event: Event) -> Pool {
  claim is_pool_of(result, modes, event)

  var pool = Pool.new()
  for search in modes {
    matches = search.find(event)
    proof real_matches_are_listed(search, event, matches)
    pool.add(matches)
  }

  pool
}

pub spec fn lists(matches: [Match], ids: [ParticleId]) -> Bool {
  any found in matches { placements.is_identity_of(ids, found.placement) }
}

pub spec fn lists_as_written(matches: [Match], ids: [ParticleId]) -> Bool {
  any found in matches {
    not found.is_conjugate and placements.is_identity_of(ids, found.placement)
  }
}

pub spec fn are_new(pool: Pool, matches: [Match]) -> Bool {
  (every ids in pool.matches { not lists(matches, ids) }) and every i in 0..matches.size {
    every j in 0..i {
      not placements.is_same_match(matches[i].placement, matches[j].placement)
    }
  }
}

pub spec fn has_grown_by(before: Pool, after: Pool, matches: [Match]) -> Bool {
  after.matches.size == before.matches.size + matches.size
    and after.as_written.size
      == before.as_written.size + matches.size - matches.count(found => found.is_conjugate)
}

// Adds matches that were already found in this pool's event.
pub fn Pool.add(edit self, matches: [Match]) {
  claim every ids: List<ParticleId> {
    @matches.has(ids) == ((old @matches).has(ids) or lists(matches, ids))
  }

  claim every ids: List<ParticleId> {
    @as_written.has(ids) == ((old @as_written).has(ids) or lists_as_written(matches, ids))
  }

  claim every id: ParticleId {
    @tops.has(id) == ((old @tops).has(id) or counts.has_top(matches, id))
  }

  // Matches that are all new add as much as they would to their own counts.
  claim if are_new(old self, matches) { has_grown_by(old self, self, matches) }

  for at, found in matches {
    // The pool has taken in the matches that come before this one.
    invariant if are_new(old self, matches) { has_grown_by(old self, self, matches[..at]) }
    invariant every ids: List<ParticleId> {
      @matches.has(ids) == ((old @matches).has(ids) or lists(matches[..at], ids))
    }

    identity = found.placement.identity()
    prove every ids: List<ParticleId> {
      placements.is_identity_of(ids, found.placement) == (ids == identity)
    } by {
      placements.same_match_has_same_identity(found.placement, ids, found.placement, identity)
    }

    // A new match isn't among those that came before it, so each set that takes it grows by one.
    prove if are_new(old self, matches) { not @matches.has(identity) }

    @matches.add(identity)
    if not found.is_conjugate { @as_written.add(identity) }
    @tops.add(found.placement.particle)
  }
}

// Returns what this event adds to a total.
pub fn Pool.counts(self) -> Counts {
  claim result.matches == @matches.size and result.decays == @tops.size
  claim result.conjugates == @matches.keys().count(ids => not @as_written.has(ids))
  claim result.events == min(@matches.size, 1)

  spec direct = @matches.keys().filter(ids => @as_written.has(ids))
  proof pigeonhole(direct, ids => ids, @as_written.keys())
  proof pigeonhole(@as_written.keys(), ids => ids, direct)

  Counts {
    matches: @matches.size,
    conjugates: @matches.size - @as_written.size,
    decays: @tops.size,
    events: if @matches.is_empty() { 0 } else { 1 },
  }
}

// Neither the order of the searches nor a repeated one changes the total.
pub proof fn order_is_ignored(a: [Search], a_pool: Pool, b: [Search], b_pool: Pool, event: Event) {
  require every search in a {
    any other in b { identical(search, other) }
  }

  require every search in b {
    any other in a { identical(search, other) }
  }

  require is_pool_of(a_pool, a, event), is_pool_of(b_pool, b, event)
  claim a_pool.counts() == b_pool.counts()

  same_members_count_alike(a_pool, b_pool)
}

// The total of one search has that search's own counts. This only exists to be proved.
pub fn one_search_keeps_its_counts(search: Search, event: Event) -> Bool {
  claim result

  var own = Counts {}, pool = Pool.new()
  matches = own.find_and_add(search, event)
  pool.add(matches)
  proof real_matches_are_listed(search, event, matches)
  proof counts.counts_each_top_once(matches, pool.tops.keys(), event.particles.size)
  prove own.conjugates == matches.count(found => found.is_conjugate)
  prove pool.counts() == own

  searched = Pool.of([search], event)
  proof same_members_count_alike(pool, searched)
  pool.counts() == own and searched.counts() == own
}
