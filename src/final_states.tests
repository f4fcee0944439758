import /notation { parse_event }

// Returns the root's final states that have these names, as `=>` finds them.
fn states_of(event: Event, names: Str, allows_extras: Bool = false) -> List<List<ParticleId>> {
  daughters = names.words().map(name => Pattern { name })
  name = event.particles[events.root].name
  pattern = Pattern { name, daughters, allows_extras, may_pass_through: true }

  reached = reachable(event, events.root, pattern, Stops {})
  candidates = daughters.map(place => reached.filter(id => event.particles[id].name == place.name))
  states = list_all(event, events.root, pattern, Stops {}, candidates)
  expect has_any(event, events.root, pattern, Stops {}, candidates) == not states.is_empty()
  states.map(state => state.sorted()).sorted()
}

test "a final state goes through resonances, and leaves nothing over unless that's allowed" {
  event = parse_event("D0 -> [rho+ -> [pi0 -> gamma gamma] pi+] K-")
  expect states_of(event, "K- pi+ pi0") == [[2, 5, 6]]
  expect states_of(event, "K- pi+ gamma").is_empty()
  expect states_of(event, "K- pi+ gamma", allows_extras: true) == [[3, 5, 6], [4, 5, 6]]
}

test "a copy of the parent can fill a place or be an extra, but isn't passed through" {
  event = parse_event("B0 -> [r -> [B0 -> g] g]")
  expect states_of(event, "B0 g") == [[2, 4]]
  expect states_of(event, "g", allows_extras: true) == [[4]]
  expect states_of(event, "g g").is_empty()
}

test "an event that's built in code may add its particles in any order" {
  var event = Event.new("X")
  first = event.add_daughter(events.root, "rho0")
  second = event.add_daughter(events.root, "rho0")
  for name in ["pi+", "pi-"] {
    for rho in [second, first] { event.add_daughter(rho, name) }
  }

  expect states_of(event, "rho0 pi+ pi-") == [[1, 3, 5], [2, 4, 6]]
}
