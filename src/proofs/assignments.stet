// Why no way to fill the places is lost: each shortcut in the search spares every rising way.
part of assignments

spec fn starts_with(way: [Size], choices: [Size]) -> Bool {
  choices.size <= way.size and every i in 0..choices.size { choices[i] == way[i] }
}

spec fn leads_to(places: [Place], choices: [Size], way: [Size]) -> Bool {
  is_rising_way(places, way) and starts_with(way, choices)
}

// Whether `way` starts with these choices, and its next is from `start` to `end`.
spec fn goes_on(way: [Size], choices: [Size], start: Int, end: Int) -> Bool {
  starts_with(way, choices) and choices.size < way.size and start <= way[choices.size] < end
}

// Whether `longer` is these choices and just one more, which is from `start` to `end`.
spec fn follows(longer: [Size], choices: [Size], start: Int, end: Int) -> Bool {
  longer.size == choices.size + 1 and goes_on(longer, choices, start, end)
}

// Whether one of the ways is the first `size` choices of `way`.
spec fn has_start(ways: [Choices], way: [Size], size: Int) -> Bool {
  any choices in ways { choices.size == size and starts_with(way, choices) }
}

// Whether these are rising choices for this many places, and each rising way starts with one.
spec fn are_ways(places: [Place], filled: Int, ways: [Choices]) -> Bool {
  (every choices in ways { choices.size == filled and rises(places, choices) })
    and every way: Choices {
      if kinds_agree(places) and is_rising_way(places, way) {
        any choices in ways { leads_to(places, choices, way) }
      }
    }
}

// Whether each of a place's first few options is its daughter's first use, or both are contested.
spec fn is_noted(
  first_uses: Map<ParticleId, (Size, Size)>,
  contested: Set<Size>,
  place: Place,
  count: Int,
) -> Bool {
  count <= place.options.size and every option in 0..count {
    first_uses.get(place.options[option]) is some(first)
      and ((first.0 == place.kind and first.1 == option)
        or (contested.has(first.0) and contested.has(place.kind)))
  }
}

// Whether every rising way's choice for this place is below `end`.
spec fn leaves_room_below(places: [Place], at: Int, end: Int) -> Bool {
  0 <= at < places.size and end <= places[at].options.size and every way: Choices {
    if kinds_agree(places) and is_rising_way(places, way) { way[at] < end }
  }
}

// Whether an option's daughter is free, and it comes after each choice for a place of its kind.
spec fn is_open(places: [Place], choices: [Size], place: Place, option: Int) -> Bool {
  is_valid(places, choices) and 0 <= option < place.options.size and every i in 0..choices.size {
    places[i].options[choices[i]] != place.options[option]
      and (places[i].kind != place.kind or choices[i] < option)
  }
}

proof fn later_choice_is_open(places: [Place], choices: [Size], way: [Size], at: Int) {
  require leads_to(places, choices, way), choices.size <= at < places.size
  claim is_open(places, choices, places[at], way[at])
}

// A rising way leaves a higher option for each later place of the same kind.
proof fn leaves_room(places: [Place], way: [Size], kind: Size, at: Int, later: Int) {
  require kinds_agree(places), is_rising_way(places, way)
  require 0 <= at < later <= places.size, places[at].kind == kind
  decreases places.size - later
  claim way[at] + places[later..].count(place => place.kind == kind) < places[at].options.size

  if later < places.size {
    if places[later].kind == kind {
      leaves_room(places, way, kind, later, later + 1)
    } else {
      leaves_room(places, way, kind, at, later + 1)
    }
  }
}

// Whether each choice before `end` is below all the later ones of its kind.
spec fn rises_before(places: [Place], way: [Size], end: Int) -> Bool {
  way.size == places.size and is_valid(places, way) and every i in 0..way.size {
    every j in 0..i {
      if j < end and places[j].kind == places[i].kind { way[j] < way[i] }
    }
  }
}

spec fn swapped_choices(way: [Size], a: Int, b: Int) -> [Size] {
  if 0 <= a < b < way.size { way.with_item_at(a, way[b]).with_item_at(b, way[a]) } else { way }
}

proof fn swap_keeps_way(places: [Place], way: [Size], at: Int, later: Int) {
  require kinds_agree(places), rises_before(places, way, at)
  require 0 <= at < later < places.size, places[at].kind == places[later].kind

  spec next = swapped_choices(way, at, later)
  claim rises_before(places, next, at)
  claim is_permutation(kinds_and_options(places, next), kinds_and_options(places, way))

  spec before = kinds_and_options(places, way)
  prove kinds_and_options(places, next)
    == before.with_item_at(at, before[later]).with_item_at(later, before[at])
}

// A selection sort: swap lower choices into the place `at`, and move on when there are none.
proof fn sort_from(places: [Place], original: [Size], way: Choices, at: Int) {
  require kinds_agree(places), 0 <= at <= places.size, rises_before(places, way, at)
  require is_permutation(kinds_and_options(places, way), kinds_and_options(places, original))
  decreases (places.size - at, way.get(at) else 0)
  claim any rising: Choices { is_rising_form(places, rising, original) }

  if at == places.size {
    // With every place sorted, this way is the rising one.
    prove is_rising_form(places, way, original)
  } else if range_list(at + 1, places.size)
        .first_where(i => places[i].kind == places[at].kind and way[i] < way[at])
      is some(later) {
    swap_keeps_way(places, way, at, later)
    sort_from(places, original, swapped_choices(way, at, later), at)
  } else {
    prove every i in at + 1..places.size {
      if places[i].kind == places[at].kind { way[at] < way[i] }
    } by {
      prove range_list(at + 1, places.size)[i - at - 1] == i
    }

    sort_from(places, original, way, at + 1)
  }
}
