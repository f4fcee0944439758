// The search's route for a decay with `=>` or `only`. It lists the decay's final states, and shares
// out each among the places, just as if it were the parent's own daughters.
import ./assignments { Place }
import ./candidates { are_candidates, fills }
import ./events { Event, ParticleId }
import ./fillings { Memo, fill_places }
import ./final_states
import ./fitting { are_all_fits, fits }
import ./patterns { Pattern }
import ./placements { Placement, includes, is_same_match, places_filled_by, tops_of }
import ./stops { Stops }

part proofs/state_matching, proofs/narrowing

// Returns the placements with `parent` at the top. The same particles may be in several of them.
pub fn find_in_final_states(
  event: Event,
  parent: ParticleId,
  pattern: Pattern,
  stops: Stops,
  candidates: [List<ParticleId>],
) -> List<Placement> {
  proved require are_candidates(event, stops, parent, pattern, candidates)
    and pattern.daughters.size > 0
  claim are_all_fits(event, stops, parent, pattern, result)

  states = final_states.list_all(event, parent, pattern, stops, candidates)
  if not pattern.has_sub_decay() {
    return states.map(state => fill_by_name(event, parent, pattern, stops, state))
  }

  sets = to_candidate_sets(pattern, candidates)
  var memo = Memo.for_fillings(states.size), found = List<Placement>()
  for at, state in states {
    invariant every i in 0..at {
      covers_state(event, stops, parent, pattern, states[i], found)
    }

    found.append(fill_by_search(event, parent, pattern, stops, sets, state, edit memo))
  }

  found
}

// Whether `found` includes every match whose daughters are this final state.
spec fn covers_state(
  event: Event,
  stops: Stops,
  parent: ParticleId,
  pattern: Pattern,
  state: [ParticleId],
  found: [Placement],
) -> Bool {
  every real: Placement {
    if is_match_of_state(event, stops, parent, pattern, state, real) { includes(found, real) }
  }
}

spec fn is_match_of_state(
  event: Event,
  stops: Stops,
  parent: ParticleId,
  pattern: Pattern,
  state: [ParticleId],
  real: Placement,
) -> Bool {
  real.particle == parent
    and fits(event, stops, pattern, real)
    and final_states.have_same_particles(state, tops_of(real.daughters))
}

// When the places are all bare names, a final state is just one match, so there's nothing to
// search.
fn fill_by_name(
  event: Event,
  parent: ParticleId,
  pattern: Pattern,
  stops: Stops,
  state: [ParticleId],
) -> Placement {
  proved require final_states.is_state_of_size(
    event, stops, pattern, parent, pattern.daughters.size, state,
  )
  proved require event.particles.get(parent)?.name == pattern.name and not pattern.has_sub_decay()
  claim result.particle == parent and fits(event, stops, pattern, result)
  claim every real: Placement {
    if is_match_of_state(event, stops, parent, pattern, state, real) { is_same_match(result, real) }
  } by {
    names_make_one_match(event, stops, pattern, result, real)
  }

  var unplaced = copy state, daughters = List<Placement>()
  for wanted in pattern.daughters {
    invariant unplaced.all_distinct(id => id)
    invariant every id in unplaced {
      state.has(id) and every daughter in daughters { daughter.particle != id }
    }

    particle = take_first(edit unplaced, id => event.particles[id].name == wanted.name)
    daughters.push(Placement { particle, may_pass_through: wanted.may_pass_through })
  }

  placement = Placement { particle: parent, daughters, may_pass_through: pattern.may_pass_through }
  proof names_fit(event, stops, pattern, state, placement)
  placement
}

// Removes and returns the earliest of a final state's particles that suits a place.
fn take_first(edit unplaced: List<ParticleId>, suits: fn(ParticleId) -> Bool) -> ParticleId {
  index = unplaced.find_where(suits) else panic("a final state has a daughter for each place")
  unplaced.remove(index)
}

// With a sub-decay, one final state can hold several matches.
fn fill_by_search(
  event: Event,
  parent: ParticleId,
  pattern: Pattern,
  stops: Stops,
  sets: [CandidateSet],
  state: [ParticleId],
  edit memo: Memo,
) -> List<Placement> {
  proved require final_states.is_state_of_size(
    event, stops, pattern, parent, pattern.daughters.size, state,
  )
  proved require event.particles.get(parent)?.name == pattern.name
  proved require are_candidate_sets(event, stops, parent, pattern, sets)
  proved require memo.is_right(event, stops, pattern)
  claim memo.is_right(event, stops, pattern)
  claim every found in result {
    found.particle == parent and fits(event, stops, pattern, found)
  }

  claim covers_state(event, stops, parent, pattern, state, result)

  narrowed = narrow(sets, state)
  filled = fill_places(event, parent, pattern, stops, narrowed, edit memo)
  prove every placement in filled { fits(event, stops, pattern, placement) } by {
    uses_whole_state(event, stops, pattern, parent, state, tops_of(placement.daughters))
  }

  prove every real: Placement {
    if is_match_of_state(event, stops, parent, pattern, state, real) { includes(filled, real) }
  } by {
    narrowing_loses_nothing(event, stops, pattern, sets, state, narrowed, real)
  }

  filled
}

// One place's candidates, in the form that's quick to narrow to each final state.
data CandidateSet {
  ids: Set<ParticleId>,
  is_contested: Bool,  // Whether it, or a place that's identical, competes with one that isn't.
}

fn to_candidate_sets(pattern: Pattern, candidates: [List<ParticleId>]) -> List<CandidateSet> {
  proved require candidates.size == pattern.daughters.size
  claim are_contests_marked(pattern, result)
  claim every i, ids in candidates {
    every id in ids { result[i].ids.has(id) }
  }

  // Places of one kind have to be interchangeable. No options have been listed yet, so that's only
  // known of places that are written identically.
  places = List.filled_by(candidates.size, at => Place {
    options: candidates[at],
    kind: pattern.daughters[..at].find(pattern.daughters[at]) else at,
  })

  contested = assignments.contested_kinds(places)
  places.map(place => CandidateSet {
    ids: Set.of(place.options),
    is_contested: contested.has(place.kind),
  })
}

// Returns each place's candidates within one final state. Identical places that aren't contested
// would only swap theirs, so each is just given the first that's left.
fn narrow(sets: [CandidateSet], state: [ParticleId]) -> List<List<ParticleId>> {
  proved require state.all_distinct(id => id)
  claim result.size == sets.size and is_narrowed(sets, state, result)

  var unplaced = copy state, narrowed = List<List<ParticleId>>()
  for at, place in sets {
    invariant narrowed.size == at and is_narrowed(sets, state, narrowed)
    invariant unplaced.all_distinct(id => id)
    invariant every id in unplaced {
      state.has(id) and every i in 0..at { sets[i].is_contested or narrowed[i][0] != id }
    }

    if place.is_contested {
      narrowed.push(state.filter(id => place.ids.has(id)))
    } else {
      narrowed.push([take_first(edit unplaced, id => place.ids.has(id))])
    }
  }

  narrowed
}
