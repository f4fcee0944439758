// Finds the candidates for a decay's places: the particles that could fill each, if there were no
// other places. It looks as deep as the pattern goes, but never lists a placement.
import ./events { Event, ParticleId }
import ./feasibility
import ./final_states
import ./fitting { fits }
import ./patterns { Pattern }
import ./placements { Placement, tops_of }
import ./stops { Stops }

// Whether each place has a candidate of its own, and what's placed there fits.
pub spec fn fills(
  event: Event,
  stops: Stops,
  pattern: Pattern,
  candidates: [List<ParticleId>],
  placement: Placement,
) -> Bool {
  placement.daughters.size == pattern.daughters.size
    and feasibility.is_filling(candidates, tops_of(placement.daughters))
    and every i, daughter in placement.daughters {
      fits(event, stops, pattern.daughters[i], daughter)
    }
}

// Whether each place's list has the particle that any real match puts there.
pub spec fn are_candidates(
  event: Event,
  stops: Stops,
  parent: ParticleId,
  pattern: Pattern,
  candidates: [List<ParticleId>],
) -> Bool {
  particle = event.particles.get(parent) else return false
  pattern.accepts(particle.name, particle.daughters.size)
    and candidates.size == pattern.daughters.size
    and (pattern.may_pass_through or every suitable in candidates {
      every id in suitable { particle.daughters.has(id) }
    })
    and every real: Placement {
      if real.particle == parent and fits(event, stops, pattern, real) {
        fills(event, stops, pattern, candidates, real)
      }
    }
}

// Returns each place's candidates, or none if there aren't enough to go round.
pub fn find_candidates(
  event: Event,
  parent: ParticleId,
  pattern: Pattern,
  stops: Stops,
) -> List<List<ParticleId>>? {
  claim if result is some(candidates) { are_candidates(event, stops, parent, pattern, candidates) }
  claim every real: Placement {
    if real.particle == parent and fits(event, stops, pattern, real) { result is not none }
  }

  particle = event.particles[parent]
  prove every real: Placement {
    if real.particle == parent and fits(event, stops, pattern, real) {
      pattern.accepts(particle.name, particle.daughters.size)
        and (pattern.may_pass_through
          or every top in tops_of(real.daughters) { particle.daughters.has(top) })
    }
  } by {
    if not pattern.may_pass_through and pattern.daughters.size > 0 {
      final_states.direct_state_has_daughters(
        event,
        stops,
        pattern,
        parent,
        tops_of(real.daughters),
      )
    }
  }

  if not pattern.accepts(particle.name, particle.daughters.size) { return none }
  if pattern.daughters.is_empty() { return [] }

  if pattern.may_pass_through {
    candidates_among(event, final_states.reachable(event, parent, pattern, stops), pattern, stops)
  } else {
    candidates_among(event, particle.daughters, pattern, stops)
  }
}

fn candidates_among(
  event: Event,
  reached: [ParticleId],
  pattern: Pattern,
  stops: Stops,
) -> List<List<ParticleId>>? {
  claim if result is some(candidates) {
    candidates.size == pattern.daughters.size and every suitable in candidates {
      every id in suitable { reached.has(id) }
    }
  }

  claim every real: Placement {
    if fits(event, stops, pattern, real)
        and every top in tops_of(real.daughters) { reached.has(top) } {
      result is some(candidates) and feasibility.is_filling(candidates, tops_of(real.daughters))
    }
  }

  var candidates = List<List<ParticleId>>()
  for at, wanted in pattern.daughters {
    invariant candidates.size == at
    invariant every i in 0..at {
      has_every_top(event, stops, reached, pattern.daughters[i], candidates[i])
    }

    var suitable = List<ParticleId>()
    for daughter in reached {
      if can_place(event, daughter, wanted, stops) { suitable.push(daughter) }
    }

    candidates.push(suitable)
  }

  if feasibility.can_fill(candidates) { candidates } else { none }
}

// Whether `kept` has each of these particles that is at the top of a placement that fits.
spec fn has_every_top(
  event: Event,
  stops: Stops,
  tops: [ParticleId],
  pattern: Pattern,
  kept: [ParticleId],
) -> Bool {
  every real: Placement {
    if tops.has(real.particle) and fits(event, stops, pattern, real) { kept.has(real.particle) }
  }
}

// Returns whether there's a placement with `parent` at the top. It doesn't list any.
fn can_place(event: Event, parent: ParticleId, pattern: Pattern, stops: Stops) -> Bool {
  claim every real: Placement {
    if real.particle == parent and fits(event, stops, pattern, real) { result }
  }

  candidates = find_candidates(event, parent, pattern, stops) else return false
  not pattern.needs_final_state() or final_states.has_any(event, parent, pattern, stops, candidates)
}
