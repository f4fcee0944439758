// The record of one collision: a tree of particles, each of which may decay into daughters.

// A particle's position in its event.
pub type ParticleId = Size

pub const root: ParticleId = 0

pub data Particle { name: Text, parent: ParticleId?, daughters: List<ParticleId> = [] }

pub type Event { pub readonly particles: List<Particle> }
  // An event is a tree: a daughter has just one parent, and comes after it.
  claim every id, particle in @particles {
    every daughter in particle.daughters {
      id < daughter < @particles.size and @particles[daughter].parent == id
    }
  }

// Starts an event whose root has this name.
pub fn Event.new(name: Str) -> Event {
  claim result.particles == [Particle { name, parent: none }]

  Event { particles: [Particle { name, parent: none }] }
}

pub fn Event.add_daughter(edit self, parent: ParticleId, name: Str) -> ignorable ParticleId {
  require parent < @particles.size
  claim result == (old @particles).size and @particles.size == result + 1
  claim @particles[result] == Particle { name, parent }
  claim every id, before in old @particles {
    @particles[id].name == before.name
      and @particles[id].parent == before.parent
      and @particles[id].daughters == before.daughters + if id == parent { [result] } else { [] }
  }

  id = @particles.size
  @particles.push(Particle { name, parent })
  @particles[parent].daughters.push(id)
  id
}

// Returns the particles on the way up from `id` to its ancestor `top`, without either of those.
pub fn between(event: Event, top: ParticleId, id: ParticleId) -> List<ParticleId> {
  var passed = List<ParticleId>(), at = id
  while event.particles[at].parent is some(parent) and parent > top {
    passed.push(parent)
    at = parent
  }

  passed
}
