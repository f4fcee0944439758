import random

fn place(kind: Size, options: [ParticleId]) -> Place { Place { options, kind } }

fn first_ids(count: Size) -> List<ParticleId> { List.filled_by(count, id => id) }

test "places of different kinds are filled in every order, and places of one kind in just one" {
  expect list_all([place(0, [7, 8]), place(1, [7, 8])]) == [[0, 1], [1, 0]]
  expect list_all([place(0, [7, 8]), place(0, [7, 8])]) == [[0, 1]]
  expect list_all([place(0, [7, 8]), place(1, [9]), place(0, [7, 8])]) == [[0, 0, 1]]
}

test "two options that take the same daughter are never chosen together" {
  expect list_all([place(0, [7, 7, 8]), place(0, [7, 7, 8])]) == [[0, 2], [1, 2]]
  expect list_all([place(0, [7]), place(1, [7])]).is_empty()
}

test "each option of a run is chosen with each of another, even if a daughter has two runs" {
  expect list_all([place(0, [7, 7, 8]), place(1, [8, 8, 9])]).sorted()
    == [[0, 0], [0, 1], [0, 2], [1, 0], [1, 1], [1, 2], [2, 2]]
  expect list_all(List.filled(2, place(0, [7, 7, 8, 7]))) == [[0, 2], [1, 2], [2, 3]]
}

test "an early place leaves the daughter that a later one needs" {
  expect list_all([place(0, [7, 8]), place(1, [7])]) == [[1, 0]]
}

test "many identical places take no search" {
  expect list_all(List.filled(200, place(0, first_ids(200)))) == [first_ids(200)]
}

test "dead ends are dropped early" {
  // The first 20 places can be filled in 10^11 ways, of which just one leaves room for the rest.
  places = List.filled(20, place(0, first_ids(40))) + List.filled(20, place(1, first_ids(20)))
  expect list_all(places).size == 1
}

// Returns the rising ways, by trying every option in every place.
fn ways_by_trial(places: [Place], choices: Choices = []) -> List<Choices> {
  next = places.get(choices.size) else return [choices]
  first_ids(next.options.size).flat_map(option => {
    is_allowed = every at, choice in choices {
      places[at].options[choice] != next.options[option]
        and (places[at].kind != next.kind or choice < option)
    }

    if is_allowed { ways_by_trial(places, choices + [option]) } else { [] }
  })
}

test "the ways are those that trial finds, whether or not the kinds compete" {
  var rng = random.new(3), total = 0
  for _ in 0..3000 {
    options = List.filled_by(3, kind => {
      List.filled_by(rng.between(1, 5), _ => ParticleId(4 * kind + rng.below(6))).sorted()
    })

    kinds = List.filled_by(rng.between(1, 5), _ => Size(rng.below(3)))
    places = kinds.map(kind => place(kind, options[kind]))
    ways = ways_by_trial(places)
    expect list_all(places).sorted() == ways
    total += ways.size
  }

  expect total > 10_000
}
