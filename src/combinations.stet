// Makes a decay's placements from its places' options, which are the placements of its daughters.
import ./assignments { Place }
import ./events { ParticleId }
import ./placements { Placement, has_top_first, includes, is_same_match, places_filled_by }

part proofs/combinations

// Whether each of this placement's daughters is the same match as an option for its place.
pub spec fn is_made_of(parent: ParticleId, options: [List<Placement>], real: Placement) -> Bool {
  real.particle == parent
    and real.daughters.size == options.size
    and real.daughters.all_distinct(daughter => daughter.particle)
    and every i, daughter in real.daughters { includes(options[i], daughter) }
}

pub spec fn have_tops_first(options: [List<Placement>]) -> Bool {
  every listed in options {
    every option in listed { has_top_first(option) }
  }
}

// Returns the ways to choose one of the options for each of the parent's places.
pub fn combine(
  parent: ParticleId,
  options: [List<Placement>],
  may_pass_through: Bool,
) -> List<Placement> {
  proved require have_tops_first(options)
  claim every found in result {
    found.particle == parent
      and found.daughters.size == options.size
      and found.daughters.all_distinct(daughter => daughter.particle)
      and every i, daughter in found.daughters { options[i].has(daughter) }
  }

  claim every real: Placement {
    if is_made_of(parent, options, real) { includes(result, real) }
  }

  // Most decays leave no choice.
  if options.all(placements => placements.size == 1) {
    daughters = options.map(placements => placements[0])
    if Set.of(daughters.map(daughter => daughter.particle)).size == daughters.size {
      return [Placement { particle: parent, daughters, may_pass_through }]
    }
  }

  places = to_places(options)
  ways = assignments.list_all(places)
  combined = ways.map(choices => Placement {
    particle: parent,
    daughters: List.filled_by(options.size, place => options[place][choices[place]]),
    may_pass_through,
  })

  prove every real: Placement {
    if is_made_of(parent, options, real) { includes(combined, real) }
  } by {
    some_way_matches(parent, options, places, ways, combined, real)
  }

  combined
}

// Places of one kind have to be interchangeable, which they are if their options hold the same
// particles. Comparing those, and not the patterns, also catches identical daughters that are
// written in different ways.
fn to_places(options: [List<Placement>]) -> List<Place> {
  claim result.size == options.size
  claim every i, place in result { is_place_for(options, i, place) }

  var kinds = Map<List<List<ParticleId>>, Size>(), places = List<Place>()
  for index, placements in options {
    invariant places.size == index and every i, place in places { is_place_for(options, i, place) }
    invariant every key, first in kinds { first < index and are_identities_of(key, options[first]) }

    identities = placements.map(placement => placement.identity())
    prove are_identities_of(identities, placements)
    kind = kinds.get_or_insert(identities, index)
    places.push(Place { options: placements.map(placement => placement.particle), kind })
  }

  places
}
