// Why a pool's counts depend only on which particles really fit its searches.
part of pools

proof fn real_matches_are_listed(search: Search, event: Event, matches: [Match]) {
  require counts.lists_each_once(search, event, matches)
  require every found in matches {
    found.is_conjugate == not searches.fits_as_written(search, event, found.placement)
  }

  claim every ids: List<ParticleId> {
    is_match(search, event, ids) == lists(matches, ids)
      and is_match_as_written(search, event, ids) == lists_as_written(matches, ids)
  }

  claim every id: ParticleId {
    counts.tops_a_match(search, event, id) == counts.has_top(matches, id)
  } by {
    counts.real_top_is_reported(search, event, matches, id)
  }
}

proof fn same_members_count_alike(a: Pool, b: Pool) {
  require every ids: List<ParticleId> {
    a.matches.has(ids) == b.matches.has(ids) and a.as_written.has(ids) == b.as_written.has(ids)
  }

  require every id: ParticleId { a.tops.has(id) == b.tops.has(id) }
  claim a.matches.size == b.matches.size and a.as_written.size == b.as_written.size
  claim a.tops.size == b.tops.size

  // Each set is no larger than its counterpart.
  pigeonhole(a.matches.keys(), ids => ids, b.matches.keys())

  // The prover doesn't need this direction, but it's the other half of the reason.
  pigeonhole(b.matches.keys(), ids => ids, a.matches.keys())

  pigeonhole(a.as_written.keys(), ids => ids, b.as_written.keys())
  pigeonhole(b.as_written.keys(), ids => ids, a.as_written.keys())
  pigeonhole(a.tops.keys(), id => id, b.tops.keys())
  pigeonhole(b.tops.keys(), id => id, a.tops.keys())
}
