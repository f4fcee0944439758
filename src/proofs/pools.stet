// Why a pool's counts depend only on which particles really fit its searches.
part of pools

proof fn real_match_is_listed(search: Search, event: Event, matches: [Match], ids: [ParticleId]) {
  require counts.lists_each_once(search, event, matches)
  require every found in matches {
    found.is_conjugate == not searches.fits_as_written(search, event, found.placement)
  }

  claim is_match(search, event, ids) == lists(matches, ids)
  claim is_match_as_written(search, event, ids) == lists_as_written(matches, ids)
}
