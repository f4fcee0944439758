// Adds up matches over many events.
import ./events { Event, ParticleId }
import ./fitting
import ./placements
import ./searches { Match, Search }

part proofs/counts

pub data Counts {
  matches: Int = 0,
  conjugates: Int = 0,  // The matches that only fit the conjugate.
  decays: Int = 0,      // The particles that are at the top of at least one match.
  events: Int = 0,      // The events that have at least one match.
}

// Whether this list has every real match once, and nothing else.
pub spec fn lists_each_once(search: Search, event: Event, matches: [Match]) -> Bool {
  (every found in matches { searches.is_real(search, event, found) })
    and (every real: Match {
      if searches.is_real(search, event, real) { searches.reports(matches, real.placement) }
    })
    and every i in 0..matches.size {
      every j in 0..i {
        not placements.is_same_match(matches[i].placement, matches[j].placement)
      }
    }
}

pub spec fn tops_a_match(search: Search, event: Event, id: Int) -> Bool {
  any real: Match {
    searches.is_real(search, event, real) and real.placement.particle == id
  }
}

// Searches one event, and counts and returns its matches.
pub fn Counts.find_and_add(edit self, search: Search, event: Event) -> List<Match> {
  claim lists_each_once(search, event, result) and @matches == old @matches + result.size
  claim every found in result {
    found.is_conjugate == not searches.fits_as_written(search, event, found.placement)
  }

  claim @conjugates
    == old @conjugates
      + result.count(found => not searches.fits_as_written(search, event, found.placement))
  claim @decays
    == old @decays
      + range_list(0, event.particles.size).count(id => tops_a_match(search, event, id))
  claim @events
    == old @events + if any real: Match { searches.is_real(search, event, real) } { 1 } else { 0 }

  matches = search.find(event)
  prove every id in 0..event.particles.size {
    tops_a_match(search, event, id) == has_top(matches, id)
  } by {
    real_top_is_reported(search, event, matches, id)
  }

  @add_event(matches)
  matches
}

pub spec fn has_top(matches: [Match], id: Int) -> Bool {
  any found in matches { found.placement.particle == id }
}

// Adds all the matches that were found in one event.
pub fn Counts.add_event(edit self, matches: [Match]) {
  claim @matches == old @matches + matches.size
  claim @conjugates == old @conjugates + matches.count(found => found.is_conjugate)
  claim @events == old @events + min(matches.size, 1)
  claim every end: ParticleId {
    if every found in matches { found.placement.particle < end } {
      @decays == old @decays + range_list(0, end).count(id => has_top(matches, id))
    }
  }

  // No count falls, and no share that's worked out from them can pass 100%.
  claim 0 <= @events - old @events <= @decays - old @decays <= @matches - old @matches
  claim 0 <= @conjugates - old @conjugates <= @matches - old @matches

  tops = Set.of(matches.map(found => found.placement.particle))
  prove every end: ParticleId {
    if every found in matches { found.placement.particle < end } {
      tops.size == range_list(0, end).count(id => has_top(matches, id))
    }
  } by {
    counts_each_top_once(matches, tops.keys(), end)
  }

  @matches += matches.size
  @conjugates += matches.count(found => found.is_conjugate)
  @decays += tops.size
  if not matches.is_empty() { @events += 1 }
}

// Adds the counts of other events. To total several searches of the same event, use a Pool.
pub fn Counts.add(edit self, other: Counts) {
  claim @matches == old @matches + other.matches
  claim @conjugates == old @conjugates + other.conjugates
  claim @decays == old @decays + other.decays
  claim @events == old @events + other.events

  @matches += other.matches
  @conjugates += other.conjugates
  @decays += other.decays
  @events += other.events
}
