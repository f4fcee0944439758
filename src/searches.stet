// Finds a pattern, and its conjugate if that's wanted, anywhere in an event.
import ./antiparticles { NotInTable, Table }
import ./events { Event, ParticleId }
import ./fitting
import ./matching
import ./patterns { Pattern }
import ./placements { Placement }
import ./stops { Stops }

pub type Search {
  pub readonly pattern: Pattern,
  pub readonly conjugate: Pattern?,
  pub readonly stops: Stops,
}
  // Neither the pattern nor its conjugate passes through a particle that could be the other's top.
  claim if @conjugate is some(mirror) {
    mirror.daughters.size == @pattern.daughters.size
      and @stops.blocks(@pattern.name, mirror.name)
      and @stops.blocks(mirror.name, @pattern.name)
  }

pub data Match {
  placement: Placement,
  is_conjugate: Bool,  // This is false for particles that fit the pattern both ways.
}

// No decay passes through a particle whose name is in `stable`.
pub fn Search.new(take pattern: Pattern, stable: [Text] = []) -> Search {
  claim result.pattern == old pattern and result.conjugate is none
  claim every parent: Text {
    every name: Text {
      result.stops.blocks(parent, name) == (name == parent or stable.has(name))
    }
  }

  Search { pattern, conjugate: none, stops: Stops { stable } }
}

// Here `stable` covers the antiparticles too. Fails if the table leaves out one of those particles,
// or one of the pattern's.
pub fn Search.with_conjugate(take pattern: Pattern, table: Table, stable: [Text] = []) -> Search
    fails NotInTable {
  claim succeeds
    == (antiparticles.has_every_name(table, old pattern)
      and every name in stable { table.partners.has(name) })
  claim if succeeds {
    result.pattern == old pattern
      and result.conjugate is some(mirror)
      and antiparticles.is_conjugate(table, result.pattern, mirror)
  }

  // Each decay, in the pattern or its conjugate, stops at its parent's name, at the stable names,
  // and at their antiparticles.
  claim every parent: Text {
    every name: Text {
      if succeeds
          and result.conjugate is some(mirror)
          and (result.pattern.has_name(parent) or mirror.has_name(parent)) {
        result.stops.blocks(parent, name)
          == any stop in stable + [parent] { name == stop or table.partners.get(stop) == name }
      }
    }
  }

  conjugate = table.conjugate(pattern)
  prove every name: Text {
    if pattern.has_name(name) or conjugate.has_name(name) { table.partners.has(name) }
  } by {
    antiparticles.conjugate_names_are_paired(table, pattern, conjugate, name)
  }

  stops = Stops {
    stable,
    partners: table.partners_of(pattern.names() + conjugate.names() + stable),
  }

  Search { pattern, conjugate, stops }
}

pub spec fn is_real(search: Search, event: Event, found: Match) -> Bool {
  if not found.is_conjugate {
    return fitting.fits(event, search.stops, search.pattern, found.placement)
  }

  search.conjugate is some(mirror) and fitting.fits(event, search.stops, mirror, found.placement)
}

// Whether one of the matches holds the same particles as this placement.
pub spec fn reports(matches: [Match], placement: Placement) -> Bool {
  any found in matches { placements.is_same_match(found.placement, placement) }
}

// Whether these particles fit the pattern as it's written, in whichever places.
pub spec fn fits_as_written(search: Search, event: Event, placement: Placement) -> Bool {
  any direct: Placement {
    fitting.fits(event, search.stops, search.pattern, direct)
      and placements.is_same_match(placement, direct)
  }
}

// Returns each physical match once, in order of the particles at their tops.
pub fn Search.find(self, event: Event) -> List<Match> {
  claim every found in result { is_real(self, event, found) }
  claim every i in 0..result.size {
    every j in 0..i {
      not placements.is_same_match(result[i].placement, result[j].placement)
    }
  }

  // Every real match is found.
  claim every real: Match {
    if is_real(self, event, real) { reports(result, real.placement) }
  }

  // Particles are marked as a conjugate just when they don't fit the pattern as it's written.
  claim every found in result {
    found.is_conjugate == not fits_as_written(self, event, found.placement)
  }

  var matches = MatchSet { by_identity: Map() }
  for parent in 0..event.particles.size {
    invariant every real: Match {
      if is_real(self, event, real) and real.placement.particle < parent {
        matches.has(real.placement)
      }
    }

    matches.add_all(matching.find_at(event, parent, @pattern, @stops), is_conjugate: false)
    conjugate = @conjugate else continue
    spec direct = matches
    mirrored = matching.find_at(event, parent, conjugate, @stops)

    // Particles that also fit as written have this same top, so they were added just above.
    prove every placement in mirrored {
      every real: Placement {
        if fitting.fits(event, @stops, @pattern, real)
            and placements.is_same_match(placement, real) {
          direct.has(placement)
        }
      }
    } by {
      fitting.same_match_has_same_top(event, @stops, conjugate, placement, @pattern, real)
    }

    matches.add_all(mirrored, is_conjugate: true)
  }

  matches.list()
}

pub proof fn no_particle_fills_two_places(
  search: Search,
  event: Event,
  found: Match,
  id: ParticleId,
) {
  require is_real(search, event, found)
  claim found.placement.particles().count_of(id) <= 1

  fitting.fills_at_most_one_place(
    event,
    search.stops,
    pattern_for(search, found),
    found.placement,
    id,
  )
}

pub proof fn no_two_matches_differ_only_in_top(search: Search, event: Event, a: Match, b: Match) {
  require is_real(search, event, a), is_real(search, event, b), search.pattern.daughters.size > 0
  claim not placements.differ_only_in_top(a.placement, b.placement)

  if placements.differ_only_in_top(a.placement, b.placement) {
    fitting.one_passes_other_top(
      event,
      search.stops,
      pattern_for(search, a),
      a.placement,
      pattern_for(search, b),
      b.placement,
    )
  }
}

pub spec fn pattern_for(search: Search, found: Match) -> Pattern {
  if found.is_conjugate and search.conjugate is some(mirror) { mirror } else { search.pattern }
}

// Keeps the first match for each set of particles. It wouldn't be enough to skip a conjugate that
// equals its pattern: `Z -> [tau+ -> x] [tau- -> x ...]` doesn't, yet the same particles can fit
// both.
type MatchSet { by_identity: Map<List<ParticleId>, Match> }
  claim every ids, found in @by_identity { placements.is_identity_of(ids, found.placement) }

spec fn MatchSet.has(self, placement: Placement) -> Bool {
  reports(@by_identity.values(), placement)
}

fn MatchSet.add_all(edit self, take found: List<Placement>, is_conjugate: Bool) {
  claim every placement in old found { @has(placement) }
  claim every placement: Placement {
    if (old self).has(placement) { @has(placement) }
  }

  claim every kept in @by_identity.values() {
    is_old_or_new(old self, old found, is_conjugate, kept)
  }

  for at, placement in take found {
    invariant every done in (old found)[..at] { @has(done) }

    @add(Match { placement, is_conjugate })
  }
}

spec fn is_old_or_new(
  before: MatchSet,
  added: [Placement],
  is_conjugate: Bool,
  kept: Match,
) -> Bool {
  before.by_identity.values().has(kept)
    or (kept.is_conjugate == is_conjugate
      and added.has(kept.placement)
      and not before.has(kept.placement))
}

fn MatchSet.add(edit self, take found: Match) {
  claim @by_identity.values()
    == if (old self).has((old found).placement) {
      (old @by_identity).values()
    } else {
      (old @by_identity).values() + [old found]
    }

  identity = found.placement.identity()
  prove every ids, kept in @by_identity {
    placements.is_same_match(kept.placement, found.placement) == (ids == identity)
  } by {
    placements.same_match_has_same_identity(kept.placement, ids, found.placement, identity)
  }

  if not @by_identity.has(identity) { @by_identity[identity] = found }
}

fn MatchSet.list(self) -> List<Match> {
  spec entries = @by_identity.entry_list()
  prove every i in 0..entries.size {
    every j in 0..i {
      not placements.is_same_match(entries[i].value.placement, entries[j].value.placement)
    }
  } by {
    placements.same_match_has_same_identity(
      entries[i].value.placement,
      entries[i].key,
      entries[j].value.placement,
      entries[j].key,
    )
  }

  @by_identity.values()
}
