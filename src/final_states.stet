// Finds a decay's final states: the sets of particles below its parent that can be its daughters.
import ./cuts
import ./events { Event, ParticleId }
import ./families { Family }
import ./outlines { Entry }
import ./patterns { Pattern }
import ./stops { Stops }

// Returns the particles that the decay can reach.
pub fn reachable(
  event: Event,
  parent: ParticleId,
  pattern: Pattern,
  stops: Stops,
) -> List<ParticleId> {
  outlines.of_decay(event, parent, pattern, stops)[1..].map(entry => entry.particle)
}

// Returns whether some final state has a candidate for each place. It doesn't list them.
pub fn has_any(
  event: Event,
  parent: ParticleId,
  pattern: Pattern,
  stops: Stops,
  candidates: [List<ParticleId>],
) -> Bool {
  outline = outlines.of_decay(event, parent, pattern, stops)
  find_cuts(event, pattern, outline, candidates) is not none
}

// Returns the final states that have a candidate for each place, each in the event's order.
pub fn list_all(
  event: Event,
  parent: ParticleId,
  pattern: Pattern,
  stops: Stops,
  candidates: [List<ParticleId>],
) -> List<List<ParticleId>> {
  outline = outlines.of_decay(event, parent, pattern, stops)
  family = find_cuts(event, pattern, outline, candidates) else return []
  Set.of(families.list_all(family)).keys().map(cut => cut.map(at => outline[at].particle).sorted())
}

fn find_cuts(
  event: Event,
  pattern: Pattern,
  outline: [Entry],
  candidates: [List<ParticleId>],
) -> Family? {
  places = candidates.map(suitable => to_suits(outline, suitable))
  cuts.find(outlines.to_tree(event, pattern, outline), places)
}

fn to_suits(outline: [Entry], suitable: [ParticleId]) -> cuts.Suits {
  ids = Set.of(suitable)
  outline.map(entry => ids.has(entry.particle))
}
