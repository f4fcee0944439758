// Why identical places can be given a final state's particles in order: any real match is one of
// those, with the daughters in such places swapped.
part of state_matching

// Whether a place that isn't marked as contested only shares its particles with identical ones.
spec fn are_contests_marked(pattern: Pattern, sets: [CandidateSet]) -> Bool {
  sets.size == pattern.daughters.size and every i, place in sets {
    every j, other in sets {
      every id: ParticleId {
        if not place.is_contested and place.ids.has(id) and other.ids.has(id) {
          not other.is_contested and pattern.daughters[j] == pattern.daughters[i]
        }
      }
    }
  }
}

spec fn are_candidate_sets(
  event: Event,
  stops: Stops,
  parent: ParticleId,
  pattern: Pattern,
  sets: [CandidateSet],
) -> Bool {
  are_contests_marked(pattern, sets) and every real: Placement {
    if real.particle == parent and fits(event, stops, pattern, real) {
      every i, daughter in real.daughters { sets[i].ids.has(daughter.particle) }
    }
  }
}

// Whether each of the first few places has all of the state's particles that suit it if it's
// contested, and otherwise one of its own.
spec fn is_narrowed(
  sets: [CandidateSet],
  state: [ParticleId],
  narrowed: [List<ParticleId>],
) -> Bool {
  narrowed.size <= sets.size
    and (every i, ids in narrowed {
      (every id in ids { state.has(id) and sets[i].ids.has(id) })
        and if sets[i].is_contested {
          every id in state {
            if sets[i].ids.has(id) { ids.has(id) }
          }
        } else {
          ids.size == 1
        }
    })
    and every i in 0..narrowed.size {
      every j in 0..i {
        sets[i].is_contested or sets[j].is_contested or narrowed[i][0] != narrowed[j][0]
      }
    }
}

// Returns the place of a real match that holds this particle, or else `at`.
spec fn holder_of(real: Placement, id: ParticleId, at: Int) -> Int {
  claim if tops_of(real.daughters).has(id) {
    0 <= result < real.daughters.size and real.daughters[result].particle == id
  }

  real.daughters.find_where(daughter => daughter.particle == id) else at
}

proof fn reordering_keeps_sum(a: [Placement], b: [Placement], id: ParticleId) {
  require a.size == b.size, a.all_distinct(daughter => daughter.particle)
  require every daughter in a { b.has(daughter) }
  decreases a.size
  claim a.sum(daughter => places_filled_by(id, daughter))
    == b.sum(daughter => places_filled_by(id, daughter))

  if a.last() is some(last) and b.find(last) is some(at) {
    reordering_keeps_sum(a[..a.size - 1], b.without(at), id)
  }
}

proof fn narrowing_loses_nothing(
  event: Event,
  stops: Stops,
  pattern: Pattern,
  sets: [CandidateSet],
  state: [ParticleId],
  narrowed: [List<ParticleId>],
  real: Placement,
) {
  require are_contests_marked(pattern, sets), narrowed.size == sets.size
  require is_narrowed(sets, state, narrowed), fits(event, stops, pattern, real)
  require final_states.have_same_particles(state, tops_of(real.daughters))
  require every i, daughter in real.daughters { sets[i].ids.has(daughter.particle) }
  claim any ordered: Placement {
    ordered.particle == real.particle
      and fills(event, stops, pattern, narrowed, ordered)
      and is_same_match(ordered, real)
  }

  spec sources = range_list(0, sets.size)
    .map(i => if sets[i].is_contested { i } else { holder_of(real, narrowed[i][0], i) })
  prove every i, source in sources {
    0 <= source < real.daughters.size
      and narrowed[i].has(real.daughters[source].particle)
      and pattern.daughters[source] == pattern.daughters[i]
      and sets[source].is_contested == sets[i].is_contested
  }

  spec daughters = sources.map(source => real.daughters[source])
  prove daughters.all_distinct(daughter => daughter.particle)
  spec ordered = Placement { particle: real.particle, daughters }
  prove fills(event, stops, pattern, narrowed, ordered)
  prove every id: ParticleId { places_filled_by(id, ordered) == places_filled_by(id, real) } by {
    reordering_keeps_sum(daughters, real.daughters, id)
  }
}
