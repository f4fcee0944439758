// Why no way to fill the places is lost: each shortcut in the search spares every rising way.
part of assignments

spec fn leads_to(places: [Place], choices: [Size], way: [Size]) -> Bool {
  is_rising_way(places, way)
    and choices.size <= way.size
    and every i in 0..choices.size { choices[i] == way[i] }
}

// Whether an option's daughter is free, and it comes after each choice for a place of its kind.
spec fn is_open(places: [Place], choices: [Size], place: Place, option: Int) -> Bool {
  is_valid(places, choices) and 0 <= option < place.options.size and every i in 0..choices.size {
    places[i].options[choices[i]] != place.options[option]
      and (places[i].kind != place.kind or choices[i] < option)
  }
}

proof fn later_choice_is_open(places: [Place], choices: [Size], way: [Size], at: Int) {
  require leads_to(places, choices, way), choices.size <= at < places.size
  claim is_open(places, choices, places[at], way[at])
}

// A rising way leaves a higher option for each later place of the same kind.
proof fn leaves_room(places: [Place], way: [Size], kind: Size, at: Int, later: Int) {
  require kinds_agree(places), is_rising_way(places, way)
  require 0 <= at < later <= places.size, places[at].kind == kind
  decreases places.size - later
  claim way[at] + places[later..].count(place => place.kind == kind) < places[at].options.size

  if later < places.size {
    prove places[later..] == [places[later]] + places[later + 1..]
    if places[later].kind == kind {
      prove way[at] < way[later] and places[at].options.size == places[later].options.size
      leaves_room(places, way, kind, later, later + 1)
    } else {
      leaves_room(places, way, kind, at, later + 1)
    }
  }
}
