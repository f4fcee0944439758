// The particles that fill a pattern's places, and when two such placements are one physical match.
import ./events { Event, ParticleId }

// The particles that fill a pattern's places. It has the pattern's shape, order and arrows.
pub data Placement {
  particle: ParticleId,
  daughters: List<Placement> = [],
  may_pass_through: Bool = false,
}

pub spec fn places_filled_by(id: ParticleId, placement: Placement) -> Int {
  claim result >= 0

  below = placement.daughters.sum(daughter => places_filled_by(id, daughter))
  if placement.particle == id { below + 1 } else { below }
}

// Returns the particles in the order that the pattern is written.
pub fn Placement.particles(self) -> List<ParticleId> {
  claim every id: ParticleId { result.count_of(id) == places_filled_by(id, self) }

  var particles: List<ParticleId> = [@particle]
  for at, daughter in @daughters {
    invariant every id: ParticleId {
      particles.count_of(id)
        == (if @particle == id { 1 } else { 0 })
          + @daughters[..at].sum(done => places_filled_by(id, done))
    }

    particles.append(daughter.particles())
  }

  particles
}

// Whether a particle lies between the parent and a daughter of any of the placement's decays.
pub spec fn passes(event: Event, placement: Placement, id: ParticleId) -> Bool {
  any daughter in placement.daughters {
    (id > placement.particle and events.is_below(event, daughter.particle, id))
      or passes(event, daughter, id)
  }
}

// Returns the particles that any of its decays passes through, in the event's order.
pub fn Placement.passed_through(self, event: Event) -> List<ParticleId> {
  claim every id: ParticleId { result.has(id) == passes(event, self, id) }

  var passed = Set<ParticleId>()
  add_passed(edit passed, event, self)
  passed.keys().sorted()
}

fn add_passed(edit passed: Set<ParticleId>, event: Event, placement: Placement) {
  claim every id: ParticleId {
    passed.has(id) == ((old passed).has(id) or passes(event, placement, id))
  }

  for daughter in placement.daughters {
    passed.extend(events.between(event, placement.particle, daughter.particle))
    add_passed(edit passed, event, daughter)
  }
}

// Two placements are the same physical match if they hold the same particles, in whichever places.
pub spec fn is_same_match(a: Placement, b: Placement) -> Bool {
  every id: ParticleId { places_filled_by(id, a) == places_filled_by(id, b) }
}

pub spec fn places_filled_below(id: ParticleId, placement: Placement) -> Int {
  placement.daughters.sum(daughter => places_filled_by(id, daughter))
}

pub spec fn differ_only_in_top(a: Placement, b: Placement) -> Bool {
  a.particle != b.particle
    and every id: ParticleId { places_filled_below(id, a) == places_filled_below(id, b) }
}

// Whether one of these placements is the same physical match as `real`.
pub spec fn includes(found: [Placement], real: Placement) -> Bool {
  any placement in found {
    placement.particle == real.particle and is_same_match(placement, real)
  }
}

pub spec fn is_identity_of(ids: [ParticleId], placement: Placement) -> Bool {
  (every i in 1..ids.size { ids[i - 1] <= ids[i] })
    and every id: ParticleId { ids.count_of(id) == places_filled_by(id, placement) }
}

// Returns a key that two placements share just when they're the same physical match.
pub fn Placement.identity(self) -> List<ParticleId> {
  claim is_identity_of(result, self)

  @particles().sorted()
}

// Why a table that's keyed by identity holds each physical match once.
pub proof fn same_match_has_same_identity(
  a: Placement,
  a_ids: [ParticleId],
  b: Placement,
  b_ids: [ParticleId],
) {
  require is_identity_of(a_ids, a), is_identity_of(b_ids, b)
  claim is_same_match(a, b) == (a_ids == b_ids)

  if is_same_match(a, b) { permutation_sorted(a_ids, b_ids, (x, y) => x < y) }
}

pub spec fn tops_of(placements: [Placement]) -> [ParticleId] {
  placements.map(placement => placement.particle)
}

// A placement's top is its lowest id, so the same particles always have the same top.
pub spec fn has_top_first(placement: Placement) -> Bool {
  places_filled_by(placement.particle, placement) > 0 and every id: ParticleId {
    if id < placement.particle { places_filled_by(id, placement) == 0 }
  }
}
