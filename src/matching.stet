// Lays a pattern over one particle of an event, in every way that fits.
import ./assignments { Place }
import ./candidates { are_candidates, fills, find_candidates }
import ./events { Event, ParticleId }
import ./feasibility
import ./fillings { Memo, fill_places }
import ./final_states
import ./fitting { fits }
import ./patterns { Pattern }
import ./placements { Placement, includes, is_same_match, places_filled_by, tops_of }
import ./stops { Stops }

part proofs/matching, proofs/narrowing

// Returns one placement for each set of particles that fits with `parent` at the top. They're in
// order of identity.
pub fn find_at(
  event: Event,
  parent: ParticleId,
  pattern: Pattern,
  stops: Stops,
) -> List<Placement> {
  require parent < event.particles.size
  claim every found in result {
    found.particle == parent and fits(event, stops, pattern, found)
  }

  claim every real: Placement {
    if real.particle == parent and fits(event, stops, pattern, real) { includes(result, real) }
  }

  // Nearly every call ends here, so this is quicker than leaving it to `find_candidates`.
  if event.particles[parent].name != pattern.name { return [] }
  if pattern.daughters.is_empty() {
    return [Placement { particle: parent, may_pass_through: pattern.may_pass_through }]
  }

  candidates = find_candidates(event, parent, pattern, stops) else return []
  found = if pattern.needs_final_state() {
    fill_from_final_states(event, parent, pattern, stops, candidates)
  } else {
    var memo = Memo.for_fillings(1)
    filled = fill_places(event, parent, pattern, stops, candidates, edit memo)
    prove every placement in filled { fits(event, stops, pattern, placement) } by {
      plain_filling_fits(event, stops, pattern, candidates, placement)
    }

    filled
  }

  // Places that aren't interchangeable can still trade some particles, as `[a -> b]` and
  // `[a -> b ...]` can, so the same set may have been reached twice.
  if found.size > 1 { without_repeats(found) } else { found }
}

// The particles that suit a place, and whether one of them suits a place that's written
// differently.
data Suitors { ids: Set<ParticleId>, is_contested: Bool }

// Shares out each final state among the places, just as if it were the parent's own daughters.
fn fill_from_final_states(
  event: Event,
  parent: ParticleId,
  pattern: Pattern,
  stops: Stops,
  candidates: [List<ParticleId>],
) -> List<Placement> {
  proved require are_candidates(event, stops, parent, pattern, candidates)
    and pattern.daughters.size > 0
  claim every found in result {
    found.particle == parent and fits(event, stops, pattern, found)
  }

  claim every real: Placement {
    if real.particle == parent and fits(event, stops, pattern, real) { includes(result, real) }
  }

  suitors = if pattern.has_sub_decay() { to_suitors(pattern, candidates) } else { [] }
  states = final_states.list_all(event, parent, pattern, stops, candidates)
  var memo = Memo.for_fillings(states.size)
  var found = List<Placement>()
  for at, state in states {
    invariant every real: Placement {
      every i in 0..at {
        if real.particle == parent
            and fits(event, stops, pattern, real)
            and final_states.have_same_particles(states[i], tops_of(real.daughters)) {
          includes(found, real)
        }
      }
    }

    found.append(fill_from(event, parent, pattern, stops, suitors, state, edit memo))
  }

  found
}

fn fill_from(
  event: Event,
  parent: ParticleId,
  pattern: Pattern,
  stops: Stops,
  suitors: [Suitors],
  state: [ParticleId],
  edit memo: Memo,
) -> List<Placement> {
  proved require final_states.is_state_of_size(
    event, stops, pattern, parent, pattern.daughters.size, state,
  )
  proved require event.particles.get(parent)?.name == pattern.name
  proved require memo.is_right(event, stops, pattern)
  proved require if pattern.has_sub_decay() { are_suitors(event, stops, parent, pattern, suitors) }
  claim memo.is_right(event, stops, pattern)
  claim every found in result {
    found.particle == parent and fits(event, stops, pattern, found)
  }

  claim every real: Placement {
    if real.particle == parent
        and fits(event, stops, pattern, real)
        and final_states.have_same_particles(state, tops_of(real.daughters)) {
      includes(result, real)
    }
  }

  if not pattern.has_sub_decay() {
    placement = fill_by_name(event, parent, pattern, state)
    proof names_fit(event, stops, pattern, state, placement)
    prove every real: Placement {
      if real.particle == parent
          and fits(event, stops, pattern, real)
          and final_states.have_same_particles(state, tops_of(real.daughters)) {
        is_same_match(placement, real)
      }
    } by {
      names_make_one_match(event, stops, pattern, placement, real)
    }

    return [placement]
  }

  narrowed = narrow(suitors, state)
  filled = fill_places(event, parent, pattern, stops, narrowed, edit memo)
  prove every placement in filled { fits(event, stops, pattern, placement) } by {
    uses_whole_state(event, stops, pattern, parent, state, tops_of(placement.daughters))
  }

  prove every real: Placement {
    if real.particle == parent
        and fits(event, stops, pattern, real)
        and final_states.have_same_particles(state, tops_of(real.daughters)) {
      includes(filled, real)
    }
  } by {
    narrowing_loses_nothing(event, stops, pattern, suitors, state, narrowed, real)
  }

  filled
}

fn to_suitors(pattern: Pattern, candidates: [List<ParticleId>]) -> List<Suitors> {
  proved require candidates.size == pattern.daughters.size
  claim are_contests_marked(pattern, result)
  claim every i, ids in candidates {
    every id in ids { result[i].ids.has(id) }
  }

  places = List.filled_by(candidates.size, at => Place {
    options: candidates[at],
    kind: pattern.daughters[..at].find(pattern.daughters[at]) else at,
  })

  contested = assignments.contested_kinds(places)
  places.map(place => Suitors {
    ids: Set.of(place.options),
    is_contested: contested.has(place.kind),
  })
}

// Returns each place's candidates within one final state. Identical places that aren't contested
// would only swap theirs, so each is just given the first that's left.
fn narrow(suitors: [Suitors], state: [ParticleId]) -> List<List<ParticleId>> {
  proved require state.all_distinct(id => id)
  claim result.size == suitors.size and is_narrowed(suitors, state, result)

  var unplaced = copy state, narrowed = List<List<ParticleId>>()
  for at, place in suitors {
    invariant narrowed.size == at and is_narrowed(suitors, state, narrowed)
    invariant unplaced.all_distinct(id => id)
    invariant every id in unplaced {
      state.has(id) and every i in 0..at { suitors[i].is_contested or narrowed[i][0] != id }
    }

    if place.is_contested {
      narrowed.push(state.filter(id => place.ids.has(id)))
    } else {
      index = unplaced.find_where(id => place.ids.has(id))
        else panic("a final state has a daughter for each place")
      narrowed.push([unplaced.remove(index)])
    }
  }

  narrowed
}

// When the places are all bare names, a final state is just one match, so there's nothing to
// search.
fn fill_by_name(
  event: Event,
  parent: ParticleId,
  pattern: Pattern,
  state: [ParticleId],
) -> Placement {
  proved require state.all_distinct(id => id) and not pattern.has_sub_decay()
  claim result.particle == parent
    and result.daughters.size == pattern.daughters.size
    and are_named(event, pattern, state, result.daughters)

  var unplaced = copy state, daughters = List<Placement>()
  for wanted in pattern.daughters {
    invariant unplaced.all_distinct(id => id)
    invariant every id in unplaced {
      state.has(id) and every daughter in daughters { daughter.particle != id }
    }

    index = unplaced.find_where(id => event.particles[id].name == wanted.name)
      else panic("a final state has a daughter for each place")
    daughters.push(Placement {
      particle: unplaced.remove(index),
      may_pass_through: wanted.may_pass_through,
    })
  }

  Placement { particle: parent, daughters, may_pass_through: pattern.may_pass_through }
}

fn without_repeats(take placements: List<Placement>) -> List<Placement> {
  claim every kept in result { (old placements).has(kept) }
  claim every placement in old placements {
    any kept in result { is_same_match(kept, placement) }
  }

  placements.sort_by(placement => placement.identity())
  spec sorted = placements
  placements.dedup_by(placement => placement.identity())
  prove every placement in sorted {
    any kept in placements { is_same_match(kept, placement) }
  }

  placements
}
