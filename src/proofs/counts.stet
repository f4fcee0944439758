// Why the count of decays is the number of particles that are at the top of a real match.
part of counts

pub proof fn counts_each_top_once(matches: [Match], tops: [ParticleId], end: ParticleId) {
  require tops.all_distinct(top => top)
  require every top in tops { top < end and has_top(matches, top) }
  require every found in matches { tops.has(found.placement.particle) }
  claim tops.size == range_list(0, end).count(id => has_top(matches, id))

  spec listed = tops.map(top => Int(top))
  spec counted = range_list(0, end).filter(id => has_top(matches, id))
  prove every top in listed { counted.has(top) } by { prove range_list(0, end)[top] == top }
  pigeonhole(listed, top => top, counted)
  pigeonhole(counted, id => id, listed)
}

pub proof fn real_top_is_reported(search: Search, event: Event, matches: [Match], id: Int) {
  require lists_each_once(search, event, matches)
  claim tops_a_match(search, event, id) == has_top(matches, id)

  prove every real: Match {
    every found in matches {
      if searches.is_real(search, event, real)
          and placements.is_same_match(found.placement, real.placement) {
        found.placement.particle == real.placement.particle
      }
    }
  } by {
    fitting.same_match_has_same_top(
      event,
      search.stops,
      searches.pattern_for(search, found),
      found.placement,
      searches.pattern_for(search, real),
      real.placement,
    )
  }
}
