// Defines a match. The search is proved to find the placements that fit, and no others.
import ./events { Event, ParticleId }
import ./final_states
import ./patterns { Pattern }
import ./placements { Placement, places_filled_by, tops_of }
import ./stops { Stops }

part proofs/fitting

// What it means for particles to fit a pattern.
pub spec fn fits(event: Event, stops: Stops, pattern: Pattern, placement: Placement) -> Bool {
  particle = event.particles.get(placement.particle) else return false
  declared = pattern.daughters.size
  particle.name == pattern.name
    and (declared == 0
      or final_states.is_final_state(
        event,
        stops,
        pattern,
        placement.particle,
        tops_of(placement.daughters),
      ))
    and placement.daughters.size == declared
    and placement.daughters.all_distinct(daughter => daughter.particle)
    and every i, daughter in placement.daughters {
      fits(event, stops, pattern.daughters[i], daughter)
    }
}
