// Lists the ways to share out one particle's daughters among the places that a pattern declares.
//
// It works in layers, from the top of this file down:
// - `list_all` takes each run of options as one, and opens the runs up again afterward.
// - `list_place_by_place` keeps the ways to fill the first few places, and adds a place at a time.
// - `add_uncontested_place` and `add_contested_place` extend all of those ways by one place.
// - `push_extensions` and `open_extensions` do that for just one of the ways.
import ./events { ParticleId }
import ./feasibility

part proofs/assignments, proofs/runs

pub data Place {
  // The daughter that each of this place's options takes. Several options in a row may take the
  // same one, and they're called a run.
  options: List<ParticleId>,
  // Places of one kind are interchangeable, and have to list the same options in the same order.
  kind: Size,
}

// The index of the option that's chosen for each place.
pub type Choices = List<Size>

// Whether these are choices for the first few places, with no daughter in two of them.
pub spec fn is_valid(places: [Place], choices: [Size]) -> Bool {
  choices.size <= places.size
    and every i in 0..choices.size { choices[i] < places[i].options.size }
    and every i in 0..choices.size {
      every j in 0..i {
        places[i].options[choices[i]] != places[j].options[choices[j]]
      }
    }
}

pub spec fn kinds_agree(places: [Place]) -> Bool {
  every i in 0..places.size {
    every j in 0..places.size {
      if places[i].kind == places[j].kind { places[i].options == places[j].options }
    }
  }
}

// Whether these choices are valid, and rise from one place of a kind to the next.
pub spec fn rises(places: [Place], choices: [Size]) -> Bool {
  is_valid(places, choices) and every i in 0..choices.size {
    every j in 0..i {
      if places[j].kind == places[i].kind { choices[j] < choices[i] }
    }
  }
}

pub spec fn is_rising_way(places: [Place], way: [Size]) -> Bool {
  way.size == places.size and rises(places, way)
}

// What a way chooses, without saying which place of each kind it's for.
pub spec fn kinds_and_options(places: [Place], way: [Size]) -> [(Size, Size)] {
  range_list(0, min(places.size, way.size)).map(at => (places[at].kind, way[at]))
}

// Listing just the rising ways loses nothing, since any other is one of them with places of one
// kind swapped.
pub proof fn every_way_can_rise(places: [Place], way: Choices) {
  require kinds_agree(places), way.size == places.size, is_valid(places, way)
  claim any rising: Choices { is_rising_form(places, rising, way) }

  sort_from(places, way, way, 0)
}

pub spec fn is_rising_form(places: [Place], rising: [Size], way: [Size]) -> Bool {
  is_rising_way(places, rising)
    and is_permutation(kinds_and_options(places, rising), kinds_and_options(places, way))
}

// Returns every way to give each place a daughter of its own. Of the ways that only differ by
// swapping places of one kind, it returns the one whose choices rise.
pub fn list_all(places: [Place]) -> List<Choices> {
  claim every choices in result { choices.size == places.size and is_valid(places, choices) }
  claim every way: Choices {
    if kinds_agree(places) and is_rising_way(places, way) { result.has(way) }
  }

  if not places.any(place => has_long_run(place.options)) { return list_place_by_place(places) }

  // A run can be vast, and its options are all alike to the other places. So the search is only
  // among whole runs.
  runs = places.map(place => to_runs(place.options))
  by_run = List.filled_by(places.size, at => Place {
    options: runs[at].map(run => run.daughter),
    kind: places[at].kind,
  })

  prove are_by_run(places, runs, by_run)
  shares = list_place_by_place(by_run)
  ways = shares.flat_map(chosen => ways_within(runs, chosen))
  prove every choices in ways { choices.size == places.size and is_valid(places, choices) } by {
    if shares.find_where(chosen => is_within(runs, chosen, choices, places.size)) is some(at) {
      runs_keep_validity(places, runs, by_run, shares[at], choices)
    }
  }

  prove every way: Choices {
    if kinds_agree(places) and is_rising_way(places, way) { ways.has(way) }
  } by {
    way_has_runs(places, runs, by_run, way)
    if shares.find_where(chosen => is_within(runs, chosen, way, places.size)) is some(at) {
      prove ways_within(runs, shares[at]).has(way)
    }
  }

  ways
}

// The options from `start` to `end` all take this daughter.
data Run { daughter: ParticleId, start: Size, end: Size }

fn has_long_run(options: [ParticleId]) -> Bool {
  any at in 1..options.size { options[at] == options[at - 1] }
}

fn to_runs(options: [ParticleId]) -> List<Run> {
  claim are_runs(options, result, options.size)

  var runs = List<Run>(), start: Size = 0
  for at, daughter in options {
    invariant start <= at and are_runs(options, runs, start)

    if options.get(at + 1) != daughter {
      runs.push(Run { daughter, start, end: at + 1 })
      start = at + 1
    }
  }

  runs
}

// Returns every way to take an option from the run that's chosen for each place.
fn ways_within(runs: [List<Run>], chosen: [Size]) -> List<Choices> {
  claim every choices in result { is_within(runs, chosen, choices, chosen.size) }
  claim every way: Choices {
    if is_within(runs, chosen, way, chosen.size) { result.has(way) }
  }

  var ways: List<Choices> = [[]]
  for at, choice in chosen {
    invariant every way: Choices {
      if is_within(runs, chosen, way, chosen.size) { has_start(ways, way, at) }
    }

    ways = add_run(ways, runs[at][choice])
  }

  ways
}

// Extends each of the ways by each of the run's options.
fn add_run(take ways: List<Choices>, run: Run) -> List<Choices> {
  claim every longer in result {
    any choices in old ways { follows(longer, choices, run.start, run.end) }
  }

  claim every way: Choices {
    every choices in old ways {
      if goes_on(way, choices, run.start, run.end) { has_start(result, way, choices.size + 1) }
    }
  }

  var longer_ways = List<Choices>()
  for choices in take ways {
    push_extensions(edit longer_ways, choices, run.start, run.end)
  }

  longer_ways
}

// Does the work of `list_all`, by trying each option in turn.
fn list_place_by_place(places: [Place]) -> List<Choices> {
  claim every choices in result { choices.size == places.size and is_valid(places, choices) }
  claim every way: Choices {
    if kinds_agree(places) and is_rising_way(places, way) { result.has(way) }
  }

  contested = contested_kinds(places)
  var ways: List<Choices> = [[]]
  for filled, place in places {
    // The prover doesn't need this, but it's why no way is lost.
    invariant are_ways(places, filled, ways)

    ways = if contested.has(place.kind) {
      add_contested_place(places, contested, filled, ways)
    } else {
      add_uncontested_place(places, filled, ways)
    }
  }

  ways
}

// Whether a place's daughters are only options for its own kind, and each in just one position.
pub spec fn is_uncontested(places: [Place], at: Int) -> Bool {
  0 <= at < places.size and every other in places {
    every a, daughter in places[at].options {
      every b, others in other.options {
        if daughter == others { other.kind == places[at].kind and a == b }
      }
    }
  }
}

// Returns the kinds that have a daughter in common with another kind, or in two of their options.
pub fn contested_kinds(places: [Place]) -> Set<Size> {
  claim every at, place in places { result.has(place.kind) or is_uncontested(places, at) }

  var first_uses = Map<ParticleId, (Size, Size)>(), contested = Set<Size>()
  for at, place in places {
    invariant every i in 0..at {
      is_noted(first_uses, contested, places[i], places[i].options.size)
    }

    for option, daughter in place.options {
      invariant every i in 0..at {
        is_noted(first_uses, contested, places[i], places[i].options.size)
      }

      invariant is_noted(first_uses, contested, place, option)

      first_use = first_uses.get_or_insert(daughter, (place.kind, option))
      if first_use != (place.kind, option) {
        contested.add(first_use.0)
        contested.add(place.kind)
      }
    }
  }

  contested
}

// Only places of its own kind can take this one's daughters. So every choice that rises and leaves
// room will do, and there's nothing to look up.
fn add_uncontested_place(places: [Place], at: Size, take ways: List<Choices>) -> List<Choices> {
  proved require is_uncontested(places, at) and are_ways(places, at, ways)
  claim are_ways(places, at + 1, result)

  previous = places[..at].find_last_where(earlier => earlier.kind == places[at].kind)
  end = room_for(places, at)
  var longer_ways = List<Choices>()
  for choices in take ways {
    start = if previous is some(place) { choices[place] + 1 } else { 0 }
    push_extensions(edit longer_ways, choices, start, end)
  }

  longer_ways
}

// Other places may take this one's daughters, so each of the ways leaves it different options.
fn add_contested_place(
  places: [Place],
  contested: Set<Size>,
  at: Size,
  ways: [Choices],
) -> List<Choices> {
  proved require are_ways(places, at, ways)
  claim are_ways(places, at + 1, result)

  end = room_for(places, at)
  longer_ways = ways.flat_map(choices => open_extensions(places, contested, choices, end))
  prove every way: Choices {
    if kinds_agree(places) and is_rising_way(places, way) {
      any longer in longer_ways { leads_to(places, longer, way) }
    }
  } by {
    if ways.find_where(choices => leads_to(places, choices, way)) is some(index) {
      prove every longer in open_extensions(places, contested, ways[index], end) {
        longer_ways.has(longer)
      }
    }
  }

  longer_ways
}

// Returns how many of a place's options leave a higher one for each later place of its kind.
fn room_for(places: [Place], at: Size) -> Int {
  claim leaves_room_below(places, at, result)

  end = places[at].options.size - places[at + 1..].count(later => later.kind == places[at].kind)
  prove every way: Choices {
    if kinds_agree(places) and is_rising_way(places, way) { way[at] < end }
  } by {
    leaves_room(places, way, places[at].kind, at, at + 1)
  }

  end
}

// Adds these choices, followed by each of the options from `start` to `end`. The last one takes the
// list itself, so nothing is copied unless the search branches. It's the innermost loop, so it's
// inline.
inline fn push_extensions(edit ways: List<Choices>, take choices: Choices, start: Size, end: Int) {
  claim every kept in old ways { ways.has(kept) }
  claim every longer in ways {
    (old ways).has(longer) or follows(longer, old choices, start, end)
  }

  claim every way: Choices {
    if goes_on(way, old choices, start, end) { has_start(ways, way, (old choices).size + 1) }
  }

  if start >= end { return }
  for option in start..end - 1 { ways.push(choices + [option]) }
  choices.push(end - 1)
  ways.push(choices)
}

// Returns these choices, followed by each option below `end` that's open to the next place.
fn open_extensions(
  places: [Place],
  contested: Set<Size>,
  choices: Choices,
  end: Int,
) -> List<Choices> {
  proved require leaves_room_below(places, choices.size, end) and rises(places, choices)
  claim every longer in result { longer.size == choices.size + 1 and rises(places, longer) }
  claim every way: Choices {
    if kinds_agree(places) and leads_to(places, choices, way) {
      any longer in result { leads_to(places, longer, way) }
    }
  }

  place = places[choices.size]
  open = open_options(places, choices, place)
  ways = open.filter(option => option < end).map(option => choices + [option])

  prove every way: Choices {
    if kinds_agree(places) and leads_to(places, choices, way) {
      any longer in ways { leads_to(places, longer, way) }
    }
  } by {
    later_choice_is_open(places, choices, way, choices.size)
  }

  // Dead ends are dropped wherever the search branches, or they could multiply exponentially.
  if ways.size > 1 { without_dead_ends(places, contested, ways) } else { ways }
}

// Returns the options that the choices so far leave open to a later place.
fn open_options(places: [Place], choices: [Size], place: Place) -> List<Size> {
  proved require is_valid(places, choices)
  claim every option in result {
    option < place.options.size
      and every i, choice in choices { places[i].options[choice] != place.options[option] }
  }

  claim if rises(places, choices) {
    every option in result { is_open(places, choices, place, option) }
  }

  claim every option in 0..place.options.size {
    if is_open(places, choices, place, option) { result.has(option) }
  }

  var taken = Set<ParticleId>(), first = 0
  for i, choice in choices {
    invariant every j in 0..i { taken.has(places[j].options[choices[j]]) }
    invariant every id in taken {
      any j in 0..i { places[j].options[choices[j]] == id }
    }

    invariant first == 0
      or any j in 0..i { places[j].kind == place.kind and first == choices[j] + 1 }

    invariant every j in 0..i {
      if rises(places, choices) and places[j].kind == place.kind { choices[j] < first }
    }

    taken.add(places[i].options[choice])
    if places[i].kind == place.kind { first = choice + 1 }
  }

  var open = List<Size>()
  for option in first..place.options.size {
    if not taken.has(place.options[option]) { open.push(option) }
  }

  open
}

fn without_dead_ends(
  places: [Place],
  contested: Set<Size>,
  take ways: List<Choices>,
) -> List<Choices> {
  proved require every choices in ways { is_valid(places, choices) }
  claim every choices in result { (old ways).has(choices) }
  claim every way: Choices {
    every choices in old ways {
      if leads_to(places, choices, way) { result.has(choices) }
    }
  }

  ways.retain(choices => can_finish(places, contested, choices))
  ways
}

// The places that aren't contested have been left room, so only the others can run short.
fn can_finish(places: [Place], contested: Set<Size>, choices: [Size]) -> Bool {
  proved require is_valid(places, choices)
  claim every way: Choices {
    if leads_to(places, choices, way) { result }
  }

  var later = List<Size>()
  for at in choices.size..places.size {
    invariant later.all_distinct(each => each) and every each in later { choices.size <= each < at }

    if contested.has(places[at].kind) { later.push(at) }
  }

  candidates = later.map(at => {
    open_options(places, choices, places[at]).map(option => places[at].options[option])
  })

  prove every way: Choices {
    if leads_to(places, choices, way) {
      any picks: List<ParticleId> { feasibility.is_filling(candidates, picks) }
    }
  } by {
    spec picks = later.map(at => places[at].options[way[at]])
    prove every i in 0..picks.size { candidates[i].has(picks[i]) } by {
      later_choice_is_open(places, choices, way, later[i])
    }
  }

  feasibility.can_fill(candidates)
}
