// Finds a decay's final states: the sets of particles below its parent that can be its daughters.
import ./cuts
import ./events { Event, ParticleId }
import ./families { Family }
import ./outlines { Entry }
import ./patterns { Pattern }
import ./stops { Stops }
import ./feasibility

part proofs/final_states

// Whether a particle lies between a decay's parent and one of its daughters, which are `tops`.
pub spec fn is_passed(
  event: Event,
  parent: ParticleId,
  tops: [ParticleId],
  id: ParticleId,
) -> Bool {
  events.is_below(event, id, parent) and any top in tops { events.is_below(event, top, id) }
}

pub spec fn is_extra(event: Event, parent: ParticleId, tops: [ParticleId], id: ParticleId) -> Bool {
  events.parent_of(event, id) is some(above)
    and (above == parent or is_passed(event, parent, tops, above))
    and not tops.has(id)
    and not is_passed(event, parent, tops, id)
}

// What it means for particles to be a decay's daughters, whatever their names, after either arrow.
pub spec fn is_final_state(
  event: Event,
  stops: Stops,
  pattern: Pattern,
  parent: ParticleId,
  tops: [ParticleId],
) -> Bool {
  (every top in tops {
    events.is_below(event, top, parent) and not is_passed(event, parent, tops, top)
  })
    and every id, particle in event.particles {
      (not is_passed(event, parent, tops, id) or pattern.may_pass(particle.name, stops))
        and (not is_extra(event, parent, tops, id) or pattern.may_leave(particle.name))
    }
}

// Every particle below a decay's parent is on the way to a daughter, or comes from a daughter, or
// comes from an extra that's allowed.
pub proof fn nothing_is_unaccounted_for(
  event: Event,
  stops: Stops,
  pattern: Pattern,
  parent: ParticleId,
  tops: [ParticleId],
  id: ParticleId,
) {
  require is_final_state(event, stops, pattern, parent, tops), events.is_below(event, id, parent)
  decreases id
  claim is_passed(event, parent, tops, id) or any source, particle in event.particles {
    events.is_at_or_below(event, id, source)
      and (tops.has(source)
        or (is_extra(event, parent, tops, source) and pattern.may_leave(particle.name)))
  }

  if events.parent_of(event, id) is some(above) and above != parent {
    nothing_is_unaccounted_for(event, stops, pattern, parent, tops, above)
  }
}

pub spec fn have_same_particles(a: [ParticleId], b: [ParticleId]) -> Bool {
  every id: ParticleId { a.has(id) == b.has(id) }
}

// Returns the particles that the decay can reach.
pub fn reachable(
  event: Event,
  parent: ParticleId,
  pattern: Pattern,
  stops: Stops,
) -> List<ParticleId> {
  claim every tops: List<ParticleId> {
    if is_final_state(event, stops, pattern, parent, tops) {
      every top in tops { result.has(top) }
    }
  }

  outline = outlines.of_decay(event, parent, pattern, stops)
  reached = outline[1..].map(entry => entry.particle)
  prove every tops: List<ParticleId> {
    every top in tops {
      if is_final_state(event, stops, pattern, parent, tops) { reached.has(top) }
    }
  } by {
    is_listed(event, stops, pattern, parent, outline, tops, top)
  }

  reached
}

// Returns whether some final state has a candidate for each place. It doesn't list them.
pub fn has_any(
  event: Event,
  parent: ParticleId,
  pattern: Pattern,
  stops: Stops,
  candidates: [List<ParticleId>],
) -> Bool {
  proved require candidates.size > 0
  claim every tops: List<ParticleId> {
    if is_final_state(event, stops, pattern, parent, tops)
        and feasibility.is_filling(candidates, tops) {
      result
    }
  }

  outline = outlines.of_decay(event, parent, pattern, stops)
  find_cuts(event, pattern, outline, candidates) is not none
}

// Returns the final states that have a candidate for each place, each in the event's order.
pub fn list_all(
  event: Event,
  parent: ParticleId,
  pattern: Pattern,
  stops: Stops,
  candidates: [List<ParticleId>],
) -> List<List<ParticleId>> {
  proved require candidates.size > 0
  claim every state in result {
    is_state_of_size(event, stops, pattern, parent, candidates.size, state)
  }

  claim every tops: List<ParticleId> {
    if is_final_state(event, stops, pattern, parent, tops)
        and feasibility.is_filling(candidates, tops) {
      any state in result { have_same_particles(state, tops) }
    }
  }

  outline = outlines.of_decay(event, parent, pattern, stops)
  found = find_cuts(event, pattern, outline, candidates)
  family = found else return []
  listed = Set.of(families.list_all(family)).keys()
  states = listed.map(cut => particles_at(outline, cut))
  prove every cut: List<Size> { listed.has(cut) == families.holds(family.value, cut) }

  prove every tops: List<ParticleId> {
    if is_found(outline, found, tops) {
      any state in states { have_same_particles(state, tops) }
    }
  } by {
    if listed.find_where(cut => are_at(outline, cut, tops)) is some(at) {
      cut_decides_particles(outline, listed[at], states[at], tops)
    }
  }

  states
}

pub spec fn is_state_of_size(
  event: Event,
  stops: Stops,
  pattern: Pattern,
  parent: ParticleId,
  size: Int,
  state: [ParticleId],
) -> Bool {
  state.size == size
    and state.all_distinct(id => id)
    and is_final_state(event, stops, pattern, parent, state)
}

fn particles_at(outline: [Entry], cut: [Size]) -> List<ParticleId> {
  claim are_at(outline, cut, result) and result.size == cut.size
  claim if cut.all_distinct(at => at) and outline.all_distinct(entry => entry.particle) {
    result.all_distinct(id => id)
  }

  cut.map(at => outline[at].particle).sorted()
}

fn find_cuts(
  event: Event,
  pattern: Pattern,
  outline: [Entry],
  candidates: [List<ParticleId>],
) -> Family? {
  proved require outlines.is_preorder(outline) and candidates.size > 0
  claim every stops: Stops {
    if outlines.is_outline(event, outline[0].particle, pattern, stops, outline) {
      are_cuts(event, stops, pattern, outline[0].particle, outline, candidates, result)
    }
  }

  places = candidates.map(suitable => to_suits(outline, suitable))
  tree = outlines.to_tree(event, pattern, outline)
  found = cuts.find(tree, places)
  prove every stops: Stops {
    if outlines.is_outline(event, outline[0].particle, pattern, stops, outline) {
      are_cuts(event, stops, pattern, outline[0].particle, outline, candidates, found)
    }
  } by {
    cuts_are_final_states(
      event,
      stops,
      pattern,
      outline[0].particle,
      outline,
      tree,
      candidates,
      places,
      found,
    )
  }

  found
}

fn to_suits(outline: [Entry], suitable: [ParticleId]) -> cuts.Suits {
  claim are_suits(outline, suitable, result)

  ids = Set.of(suitable)
  outline.map(entry => ids.has(entry.particle))
}
