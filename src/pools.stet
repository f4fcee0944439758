// Takes several searches' matches in one event together, so that what they share counts once.
import ./counts { Counts }
import ./events { Event, ParticleId }
import ./searches { Match, Search }

// A particle is only known by its position, so each event needs a pool of its own.
pub type Pool {
  pub readonly matches: Set<List<ParticleId>>,     // The identity of each match.
  pub readonly as_written: Set<List<ParticleId>>,  // Those that fit some pattern as it's written.
  pub readonly tops: Set<ParticleId>,
}

pub fn Pool.new() -> Pool { Pool { matches: Set(), as_written: Set(), tops: Set() } }

// Runs each search on the event, and pools the matches.
pub fn Pool.of(modes: [Search], event: Event) -> Pool {
  var pool = Pool.new()
  for search in modes { pool.add(search.find(event)) }
  pool
}

// Adds matches that were already found in this pool's event.
pub fn Pool.add(edit self, matches: [Match]) {
  for found in matches {
    identity = found.placement.identity()
    @matches.add(identity)
    if not found.is_conjugate { @as_written.add(identity) }
    @tops.add(found.placement.particle)
  }
}

// Returns what this event adds to a total.
pub fn Pool.counts(self) -> Counts {
  Counts {
    matches: @matches.size,
    conjugates: @matches.size - @as_written.size,
    decays: @tops.size,
    events: if @matches.is_empty() { 0 } else { 1 },
  }
}
