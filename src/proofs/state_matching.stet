// Why filling the places from a final state makes a fit, and why bare names make just one.
part of state_matching

import ../feasibility

proof fn uses_whole_state(
  event: Event,
  stops: Stops,
  pattern: Pattern,
  parent: ParticleId,
  state: [ParticleId],
  tops: [ParticleId],
) {
  require final_states.is_state_of_size(event, stops, pattern, parent, tops.size, state)
  require tops.all_distinct(top => top), every top in tops { state.has(top) }
  claim final_states.have_same_particles(state, tops)
    and final_states.is_final_state(event, stops, pattern, parent, tops)

  pigeonhole(tops, top => top, state)
}

// Whether these are different particles of the state, for the pattern's first few bare names.
spec fn are_named(
  event: Event,
  pattern: Pattern,
  state: [ParticleId],
  daughters: [Placement],
) -> Bool {
  daughters.size <= pattern.daughters.size
    and daughters.all_distinct(daughter => daughter.particle)
    and every i, daughter in daughters {
      state.has(daughter.particle)
        and daughter.daughters.size == 0
        and pattern.daughters[i].daughters.size == 0
        and event.particles.get(daughter.particle)?.name == pattern.daughters[i].name
    }
}

proof fn names_fit(
  event: Event,
  stops: Stops,
  pattern: Pattern,
  state: [ParticleId],
  placement: Placement,
) {
  require final_states.is_state_of_size(
    event, stops, pattern, placement.particle, pattern.daughters.size, state,
  )
  require event.particles.get(placement.particle)?.name == pattern.name
  require placement.daughters.size == state.size,
    are_named(event, pattern, state, placement.daughters)
  claim fits(event, stops, pattern, placement)
    and final_states.have_same_particles(state, tops_of(placement.daughters))

  uses_whole_state(event, stops, pattern, placement.particle, state, tops_of(placement.daughters))
}

proof fn names_count_once(daughters: [Placement], id: ParticleId) {
  require daughters.all_distinct(daughter => daughter.particle),
    every daughter in daughters { daughter.daughters.size == 0 }
  decreases daughters.size
  claim daughters.sum(daughter => places_filled_by(id, daughter))
    == if any daughter in daughters { daughter.particle == id } { 1 } else { 0 }

  if daughters.size > 0 { names_count_once(daughters[..daughters.size - 1], id) }
}

proof fn names_make_one_match(
  event: Event,
  stops: Stops,
  pattern: Pattern,
  a: Placement,
  b: Placement,
) {
  require every wanted in pattern.daughters { wanted.daughters.size == 0 }
  require fits(event, stops, pattern, a), fits(event, stops, pattern, b), a.particle == b.particle
  require final_states.have_same_particles(tops_of(a.daughters), tops_of(b.daughters))
  claim is_same_match(a, b)

  prove every i in 0..pattern.daughters.size {
    a.daughters[i].daughters.size == 0 and b.daughters[i].daughters.size == 0
  }

  prove every id: ParticleId { places_filled_by(id, a) == places_filled_by(id, b) } by {
    names_count_once(a.daughters, id)
  }
}
