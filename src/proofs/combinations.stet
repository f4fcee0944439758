// Why no combination is lost: putting a real match's choices in rising order only moves particles
// between places.
part of combinations

spec fn are_identities_of(identities: [List<ParticleId>], options: [Placement]) -> Bool {
  identities.size == options.size
    and every i in 0..options.size { placements.is_identity_of(identities[i], options[i]) }
}

spec fn are_alike(a: [Placement], b: [Placement]) -> Bool {
  a.size == b.size and every i in 0..a.size { is_same_match(a[i], b[i]) }
}

// A place's kind is the index of a place whose options hold the same particles.
spec fn is_place_for(options: [List<Placement>], at: Int, place: Place) -> Bool {
  0 <= at < options.size
    and place.options == options[at].map(option => option.particle)
    and place.kind < options.size
    and are_alike(options[place.kind], options[at])
}

spec fn are_places_for(options: [List<Placement>], places: [Place]) -> Bool {
  places.size == options.size and every i, place in places { is_place_for(options, i, place) }
}

proof fn alike_options_have_same_tops(options: [List<Placement>], places: [Place]) {
  require are_places_for(options, places), have_tops_first(options)
  claim assignments.kinds_agree(places)
}

// Whether these daughters hold the same particles as the options that `way` chooses.
spec fn follows(options: [List<Placement>], way: [Size], daughters: [Placement]) -> Bool {
  way.size == options.size and daughters.size == options.size and every i in 0..options.size {
    way[i] < options[i].size and is_same_match(options[i][way[i]], daughters[i])
  }
}

spec fn filled_by_choice(id: ParticleId, options: [List<Placement>], choice: (Size, Size)) -> Int {
  option = options.get(choice.0)?.get(choice.1) else return 0
  places_filled_by(id, option)
}

// The particles that a way holds only depend on which options it takes of each kind.
proof fn kinds_decide_particles(
  options: [List<Placement>],
  places: [Place],
  way: [Size],
  daughters: [Placement],
  id: ParticleId,
) {
  require are_places_for(options, places), follows(options, way, daughters)

  spec choices = assignments.kinds_and_options(places, way)
  claim daughters.sum(daughter => places_filled_by(id, daughter))
    == choices.sum(choice => filled_by_choice(id, options, choice))

  prove every i in 0..daughters.size {
    places_filled_by(id, daughters[i]) == filled_by_choice(id, options, choices[i])
  }
}

spec fn index_of_match(options: [Placement], real: Placement) -> Int {
  claim if includes(options, real) {
    0 <= result < options.size
      and options[result].particle == real.particle
      and is_same_match(options[result], real)
  }

  options.find_where(option => option.particle == real.particle and is_same_match(option, real))
    else 0
}

// The choices that hold the same particles as a real match's daughters. A list in a spec function
// may be too long to index by a Size, but no real one is, so the 0 is never used.
spec fn way_of(options: [List<Placement>], real: Placement) -> [Size] {
  range_list(0, min(options.size, real.daughters.size))
    .map(i => Size.of(index_of_match(options[i], real.daughters[i])) else 0)
}

proof fn real_match_has_a_way(
  parent: ParticleId,
  options: [List<Placement>],
  places: [Place],
  real: Placement,
) {
  require are_places_for(options, places), is_made_of(parent, options, real)

  spec way = way_of(options, real)
  claim follows(options, way, real.daughters) and assignments.is_valid(places, way)
}

proof fn some_way_matches(
  parent: ParticleId,
  options: [List<Placement>],
  places: [Place],
  ways: [assignments.Choices],
  combined: [Placement],
  real: Placement,
) {
  require are_places_for(options, places),
    have_tops_first(options),
    is_made_of(parent, options, real)
  require every way: assignments.Choices {
    if assignments.kinds_agree(places) and assignments.is_rising_way(places, way) { ways.has(way) }
  }

  require combined.size == ways.size and every i, found in combined {
    found.particle == parent and follows(options, ways[i], found.daughters)
  }

  claim includes(combined, real)

  spec way = way_of(options, real)
  real_match_has_a_way(parent, options, places, real)
  alike_options_have_same_tops(options, places)
  assignments.every_way_can_rise(places, way)
  if ways.find_where(rising => assignments.is_rising_form(places, rising, way)) is some(at) {
    prove every id: ParticleId {
      places_filled_by(id, combined[at]) == places_filled_by(id, real)
    } by {
      kinds_decide_particles(options, places, way, real.daughters, id)

      // Both ways take the same options of each kind, so they hold the same particles.
      permutation_sum(
        assignments.kinds_and_options(places, ways[at]),
        assignments.kinds_and_options(places, way),
        choice => filled_by_choice(id, options, choice),
      )
    }
  }
}
