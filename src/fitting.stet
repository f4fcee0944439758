// Defines a match. The search is proved to find the placements that fit, and no others.
import ./events { Event, ParticleId }
import ./final_states
import ./patterns { Pattern }
import ./placements { Placement, includes, places_filled_by, tops_of }
import ./stops { Stops }

part proofs/fitting

// What it means for particles to fit a pattern.
pub spec fn fits(event: Event, stops: Stops, pattern: Pattern, placement: Placement) -> Bool {
  particle = event.particles.get(placement.particle) else return false
  declared = pattern.daughters.size
  particle.name == pattern.name
    and (declared == 0
      or final_states.is_final_state(
        event,
        stops,
        pattern,
        placement.particle,
        tops_of(placement.daughters),
      ))
    and placement.daughters.size == declared
    and placement.daughters.all_distinct(daughter => daughter.particle)
    and every i, daughter in placement.daughters {
      fits(event, stops, pattern.daughters[i], daughter)
    }
}

// Whether these fit with `top` at their tops, and include every placement that does.
pub spec fn are_all_fits(
  event: Event,
  stops: Stops,
  top: ParticleId,
  pattern: Pattern,
  found: [Placement],
) -> Bool {
  (every placement in found {
    placement.particle == top and fits(event, stops, pattern, placement)
  })
    and every real: Placement {
      if real.particle == top and fits(event, stops, pattern, real) { includes(found, real) }
    }
}
