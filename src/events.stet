// The record of one collision: a tree of particles, each of which may decay into daughters.

// A particle's position in its event.
pub type ParticleId = Size

pub const root: ParticleId = 0

pub data Particle { name: Text, parent: ParticleId?, daughters: List<ParticleId> = [] }

pub type Event { pub readonly particles: List<Particle> }
  // An event is a tree: a daughter has just one parent, and comes after it.
  claim every id, particle in @particles {
    every daughter in particle.daughters {
      id < daughter < @particles.size and @particles[daughter].parent == id
    }
  }

  // A particle is among its parent's daughters, just once.
  claim every id, particle in @particles {
    if particle.parent is some(parent) { parent < id and @particles[parent].daughters.has(id) }
  }

  claim every particle in @particles { particle.daughters.all_distinct(id => id) }

pub spec fn parent_of(event: Event, id: ParticleId) -> ParticleId? {
  parent = try (try event.particles.get(id)).parent
  if parent < id { parent } else { none }
}

pub spec fn is_at_or_below(event: Event, id: ParticleId, top: ParticleId) -> Bool {
  decreases id
  claim if result { top <= id }

  id == top or (parent_of(event, id) is some(parent) and is_at_or_below(event, parent, top))
}

pub spec fn is_below(event: Event, id: ParticleId, top: ParticleId) -> Bool {
  claim if result { top < id < event.particles.size }

  id != top and is_at_or_below(event, id, top)
}

pub proof fn below_is_transitive(
  event: Event,
  id: ParticleId,
  middle: ParticleId,
  top: ParticleId,
) {
  decreases id
  claim if is_at_or_below(event, id, middle) and is_at_or_below(event, middle, top) {
    is_at_or_below(event, id, top)
  }

  if parent_of(event, id) is some(above) { below_is_transitive(event, above, middle, top) }
}

pub proof fn ancestors_are_in_line(event: Event, id: ParticleId, a: ParticleId, b: ParticleId) {
  decreases id
  claim if is_at_or_below(event, id, a) and is_at_or_below(event, id, b) {
    is_at_or_below(event, a, b) or is_at_or_below(event, b, a)
  }

  if parent_of(event, id) is some(above) { ancestors_are_in_line(event, above, a, b) }
}

// Starts an event whose root has this name.
pub fn Event.new(name: Str) -> Event {
  claim result.particles == [Particle { name, parent: none }]

  Event { particles: [Particle { name, parent: none }] }
}

pub fn Event.add_daughter(edit self, parent: ParticleId, name: Str) -> ignorable ParticleId {
  require parent < @particles.size
  claim result == (old @particles).size and @particles.size == result + 1
  claim @particles[result] == Particle { name, parent }
  claim every id, before in old @particles {
    @particles[id].name == before.name
      and @particles[id].parent == before.parent
      and @particles[id].daughters == before.daughters + if id == parent { [result] } else { [] }
  }

  id = @particles.size
  @particles.push(Particle { name, parent })
  @particles[parent].daughters.push(id)
  id
}

// Returns the particles on the way up from `id` to its ancestor `top`, without either of those.
pub fn between(event: Event, top: ParticleId, id: ParticleId) -> List<ParticleId> {
  claim every other: ParticleId {
    result.has(other) == (other > top and is_below(event, id, other))
  }

  var passed = List<ParticleId>(), at = id
  while event.particles[at].parent is some(parent) and parent > top {
    invariant every other: ParticleId {
      (other > top and is_below(event, id, other))
        == (passed.has(other) or (other > top and is_below(event, at, other)))
    }

    passed.push(parent)
    at = parent
  }

  passed
}
