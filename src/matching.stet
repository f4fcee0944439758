// Lays a pattern over one particle of an event, in every way that fits.
//
// Each daughter that a decay declares is a *place*. The search goes from particles to placements:
// - A place's *candidates* are the particles that could fill it (candidates.stet).
// - Its *options* are the placements that have one of those at the top (fillings.stet). A bare name
//   has one for each candidate, and a sub-decay may have a great many.
// - The decay's own placements take one option for each place (combinations.stet).
//
// There are two routes. After a plain `->`, the places are filled just once, from the parent's own
// daughters. After `=>` or with `only`, they're filled from each final state (state_matching.stet).
import ./candidates { are_candidates, fills, find_candidates }
import ./events { Event, ParticleId }
import ./fillings { Memo, fill_places }
import ./final_states
import ./fitting { are_all_fits, fits }
import ./patterns { Pattern }
import ./placements { Placement, includes, is_same_match, tops_of }
import ./state_matching
import ./stops { Stops }

// Returns one placement for each set of particles that fits with `parent` at the top. They're in
// order of identity.
pub fn find_at(
  event: Event,
  parent: ParticleId,
  pattern: Pattern,
  stops: Stops,
) -> List<Placement> {
  require parent < event.particles.size
  claim every found in result {
    found.particle == parent and fits(event, stops, pattern, found)
  }

  claim every real: Placement {
    if real.particle == parent and fits(event, stops, pattern, real) { includes(result, real) }
  }

  // Nearly every call ends here, so this is quicker than leaving it to `find_candidates`.
  if event.particles[parent].name != pattern.name { return [] }
  if pattern.daughters.is_empty() {
    return [Placement { particle: parent, may_pass_through: pattern.may_pass_through }]
  }

  candidates = find_candidates(event, parent, pattern, stops) else return []
  found = if pattern.needs_final_state() {
    state_matching.find_in_final_states(event, parent, pattern, stops, candidates)
  } else {
    find_among_daughters(event, parent, pattern, stops, candidates)
  }

  // Places that aren't interchangeable can still trade some particles, as `[a -> b]` and
  // `[a -> b ...]` can, so the same set may have been reached twice.
  if found.size > 1 { without_repeats(found) } else { found }
}

// The route for a plain `->`, where any way to fill the places is a match.
fn find_among_daughters(
  event: Event,
  parent: ParticleId,
  pattern: Pattern,
  stops: Stops,
  candidates: [List<ParticleId>],
) -> List<Placement> {
  proved require are_candidates(event, stops, parent, pattern, candidates)
    and not pattern.needs_final_state()
  claim are_all_fits(event, stops, parent, pattern, result)

  var memo = Memo.for_fillings(1)
  filled = fill_places(event, parent, pattern, stops, candidates, edit memo)
  prove every placement in filled { fits(event, stops, pattern, placement) } by {
    plain_filling_fits(event, stops, pattern, candidates, placement)
  }

  filled
}

proof fn plain_filling_fits(
  event: Event,
  stops: Stops,
  pattern: Pattern,
  candidates: [List<ParticleId>],
  placement: Placement,
) {
  require not pattern.needs_final_state(),
    are_candidates(event, stops, placement.particle, pattern, candidates)
  require fills(event, stops, pattern, candidates, placement)
  claim fits(event, stops, pattern, placement)

  if pattern.daughters.size > 0 {
    final_states.daughters_are_final_state(
      event,
      stops,
      pattern,
      placement.particle,
      tops_of(placement.daughters),
    )
  }
}

fn without_repeats(take placements: List<Placement>) -> List<Placement> {
  claim every kept in result { (old placements).has(kept) }
  claim every placement in old placements {
    any kept in result { is_same_match(kept, placement) }
  }

  placements.sort_by(placement => placement.identity())
  spec sorted = placements
  placements.dedup_by(placement => placement.identity())
  prove every placement in sorted {
    any kept in placements { is_same_match(kept, placement) }
  }

  placements
}
