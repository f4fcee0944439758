// Adds up one search's matches over many events.
import ./searches { Match }

pub data Counts {
  matches: Int = 0,
  conjugates: Int = 0,  // The matches that only fit the conjugate.
  decays: Int = 0,      // The particles that are at the top of at least one match.
  events: Int = 0,      // The events that have at least one match.
}

// Adds all the matches that were found in one event.
pub fn Counts.add_event(edit self, matches: [Match]) {
  @matches += matches.size
  @conjugates += matches.count(found => found.is_conjugate)
  @decays += Set.of(matches.map(found => found.placement.particle)).size
  if not matches.is_empty() { @events += 1 }
}
