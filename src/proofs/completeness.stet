// Why every real match is found: each of its daughters has its like among a place's options, and
// putting those choices in rising order only moves particles between places.
part of matching

// Whether `found` includes every placement that fits with one of these particles at its top.
spec fn has_every_fit(
  event: Event,
  stops: Stops,
  tops: [ParticleId],
  pattern: Pattern,
  found: [Placement],
) -> Bool {
  every real: Placement {
    if tops.has(real.particle) and fits(event, stops, pattern, real) { includes(found, real) }
  }
}

// Whether `kept` has each of these particles that is at the top of a placement that fits.
spec fn has_every_top(
  event: Event,
  stops: Stops,
  tops: [ParticleId],
  pattern: Pattern,
  kept: [ParticleId],
) -> Bool {
  every real: Placement {
    if tops.has(real.particle) and fits(event, stops, pattern, real) { kept.has(real.particle) }
  }
}

spec fn are_options(
  event: Event,
  stops: Stops,
  tops: [ParticleId],
  wanted: Pattern,
  options: [Placement],
) -> Bool {
  every option in options {
    tops.has(option.particle) and fits(event, stops, wanted, option)
  }
}

// Whether these fit with `top` at their tops, and include every placement that does.
spec fn are_all_fits(
  event: Event,
  stops: Stops,
  top: ParticleId,
  pattern: Pattern,
  found: [Placement],
) -> Bool {
  (every placement in found {
    placement.particle == top and fits(event, stops, pattern, placement)
  })
    and every real: Placement {
      if real.particle == top and fits(event, stops, pattern, real) { includes(found, real) }
    }
}

spec fn is_memo(event: Event, stops: Stops, pattern: Pattern, memo: Memo?) -> Bool {
  listed = memo else return true
  every key, found in listed {
    key.0 < pattern.daughters.size
      and are_all_fits(event, stops, key.1, pattern.daughters[key.0], found)
  }
}

spec fn is_made_of(parent: ParticleId, options: [List<Placement>], real: Placement) -> Bool {
  real.particle == parent
    and real.daughters.size == options.size
    and real.daughters.all_distinct(daughter => daughter.particle)
    and every i, daughter in real.daughters { includes(options[i], daughter) }
}

spec fn have_tops_first(options: [List<Placement>]) -> Bool {
  every listed in options {
    every option in listed { placements.has_top_first(option) }
  }
}

proof fn options_have_tops_first(
  event: Event,
  stops: Stops,
  usable: [List<ParticleId>],
  pattern: Pattern,
  options: [List<Placement>],
) {
  require options.size == pattern.daughters.size, usable.size == options.size
  require every i in 0..options.size {
    are_options(event, stops, usable[i], pattern.daughters[i], options[i])
  }

  claim have_tops_first(options)

  prove every i in 0..options.size {
    every option in options[i] { placements.has_top_first(option) }
  } by {
    fitting.fit_has_top_first(event, stops, pattern.daughters[i], option)
  }
}

spec fn are_identities_of(identities: [List<ParticleId>], options: [Placement]) -> Bool {
  identities.size == options.size
    and every i in 0..options.size { is_identity_of(identities[i], options[i]) }
}

spec fn are_alike(a: [Placement], b: [Placement]) -> Bool {
  a.size == b.size and every i in 0..a.size { is_same_match(a[i], b[i]) }
}

// A place's kind is the index of a place whose options hold the same particles.
spec fn is_place_for(options: [List<Placement>], at: Int, place: Place) -> Bool {
  0 <= at < options.size
    and place.options == options[at].map(option => option.particle)
    and place.kind < options.size
    and are_alike(options[place.kind], options[at])
}

spec fn are_places_for(options: [List<Placement>], places: [Place]) -> Bool {
  places.size == options.size and every i, place in places { is_place_for(options, i, place) }
}

proof fn alike_options_have_same_tops(options: [List<Placement>], places: [Place]) {
  require are_places_for(options, places), have_tops_first(options)
  claim assignments.kinds_agree(places)
}

// Whether these daughters hold the same particles as the options that `way` chooses.
spec fn follows(options: [List<Placement>], way: [Size], daughters: [Placement]) -> Bool {
  way.size == options.size and daughters.size == options.size and every i in 0..options.size {
    way[i] < options[i].size and is_same_match(options[i][way[i]], daughters[i])
  }
}

spec fn filled_by_choice(id: ParticleId, options: [List<Placement>], choice: (Size, Size)) -> Int {
  option = options.get(choice.0)?.get(choice.1) else return 0
  places_filled_by(id, option)
}

// The particles that a way holds only depend on which options it takes of each kind.
proof fn kinds_decide_particles(
  options: [List<Placement>],
  places: [Place],
  way: [Size],
  daughters: [Placement],
  id: ParticleId,
) {
  require are_places_for(options, places), follows(options, way, daughters)

  spec choices = assignments.kinds_and_options(places, way)
  claim daughters.sum(daughter => places_filled_by(id, daughter))
    == choices.sum(choice => filled_by_choice(id, options, choice))

  prove every i in 0..daughters.size {
    places_filled_by(id, daughters[i]) == filled_by_choice(id, options, choices[i])
  }
}

spec fn index_of_match(options: [Placement], real: Placement) -> Size {
  claim if includes(options, real) and options.size <= 1 << 56 {
    result < options.size
      and options[result].particle == real.particle
      and is_same_match(options[result], real)
  }

  at = options.find_where(
    option => option.particle == real.particle and is_same_match(option, real)
  )
  if at is some(index) and index <= 1 << 56 { index } else { 0 }
}

// The choices that hold the same particles as a real match's daughters.
spec fn way_of(options: [List<Placement>], real: Placement) -> [Size] {
  range_list(0, min(options.size, real.daughters.size))
    .map(i => index_of_match(options[i], real.daughters[i]))
}

proof fn real_match_has_a_way(
  parent: ParticleId,
  options: [List<Placement>],
  places: [Place],
  real: Placement,
) {
  require are_places_for(options, places), is_made_of(parent, options, real)

  spec way = way_of(options, real)
  claim follows(options, way, real.daughters) and assignments.is_valid(places, way)
}

proof fn some_way_matches(
  parent: ParticleId,
  options: [List<Placement>],
  places: [Place],
  ways: [assignments.Choices],
  combined: [Placement],
  real: Placement,
) {
  require are_places_for(options, places),
    have_tops_first(options),
    is_made_of(parent, options, real)
  require every way: assignments.Choices {
    if assignments.kinds_agree(places) and assignments.is_rising_way(places, way) { ways.has(way) }
  }

  require combined.size == ways.size and every i, found in combined {
    found.particle == parent and follows(options, ways[i], found.daughters)
  }

  claim includes(combined, real)

  spec way = way_of(options, real)
  real_match_has_a_way(parent, options, places, real)
  alike_options_have_same_tops(options, places)
  assignments.every_way_can_rise(places, way)
  if ways.find_where(rising => assignments.is_rising_form(places, rising, way)) is some(at) {
    prove every id: ParticleId {
      places_filled_by(id, combined[at]) == places_filled_by(id, real)
    } by {
      kinds_decide_particles(options, places, way, real.daughters, id)

      // Both ways take the same options of each kind, so they hold the same particles.
      permutation_sum(
        assignments.kinds_and_options(places, ways[at]),
        assignments.kinds_and_options(places, way),
        choice => filled_by_choice(id, options, choice),
      )
    }
  }
}
