// Compares the search and its counts with the model, which only meets the real code through the
// notation.
import random
import ./counts { Counts }
import ./generators
import ./model { Fillings, Node, Run, Species }
import /notation
import ./searches { Search }

// Returns how many matches there are.
fn check_search(pattern: [Node], event: [Node], run: Run) -> ignorable Size {
  fillings = Fillings.of(pattern, event, run)
  Fillings { direct, mirrored } = fillings
  expected = model.particle_sets(direct + mirrored)
  var first_fillings = Map<List<Int>, List<Int>>()
  for filling in direct + mirrored { _ = first_fillings.get_or_insert(filling.sorted(), filling) }

  parsed = notation.parse_pattern(model.written(pattern))
  stable = run.stable.map(species => "{species.text}")
  search = if run.wants_conjugate {
    Search.with_conjugate(parsed, notation.parse_table(model.table_text), stable)
  } else {
    Search.new(parsed, stable)
  }

  var counted = Counts {}, actual = List<List<Int>>()
  parsed_event = notation.parse_event(model.written(event))
  matches = counted.find_and_add(search, parsed_event)
  expect counted == fillings.counts(event)
  expect matches.map(found => found.placement.particle).is_sorted()

  for found in matches {
    particles = found.placement.particles().map(id => Int(id))
    expect if found.is_conjugate { mirrored.has(particles) } else { direct.has(particles) }
    expect found.is_conjugate == direct.all(filling => filling.sorted() != particles.sorted())
    actual.push(particles.sorted())

    // Of the ways to place those particles, it's the one that has the earliest ones first.
    expect first_fillings.get(particles.sorted()) == particles

    var passed = List<Int>()
    for place in 0..pattern.size {
      passed.append(model.passed_by(pattern, event, particles, place))
    }

    expect found.placement.passed_through(parsed_event).map(id => Int(id)) == passed.sorted()
  }

  expect actual.sorted() == expected
  expected.size
}

test "every small pattern agrees with the model on every small event" {
  set_time_limit(120s)
  wants_conjugate = each(false, true)
  events = generators.small_trees(5)
  for pattern in generators.small_trees(4).flat_map(tree => generators.with_any_extras(tree)) {
    for event in events { check_search(pattern, event, Run { wants_conjugate }) }
  }
}

test "every small pattern with `=>` or `only` agrees with the model on every small event" {
  set_time_limit(120s)
  run = Run { wants_conjugate: each(false, true), stable: List.filled(each(0, 1), Species.minus) }
  events = generators.small_trees(5)
  for pattern in generators.small_trees(3).flat_map(tree => generators.with_any_rules(tree)) {
    for event in events { check_search(pattern, event, run) }
  }
}

test "larger patterns, with their daughters shuffled, agree with the model" {
  set_time_limit(120s)
  var rng = random.new(1), counts = List<Size>()
  for _ in 0..3000 {
    event = generators.random_event(edit rng)
    pattern = generators.random_pattern(event, edit rng)
    counts.push(check_search(pattern, event, Run { wants_conjugate: rng.chance(0.5) }))
  }

  // The cases would show little if they all came out one way.
  expect counts.count(count => count == 0) > 100
  expect counts.count(count => count == 1) > 500
  expect counts.count(count => count > 1) > 500
}

test "larger patterns with `=>` or `only` agree with the model" {
  set_time_limit(120s)
  var rng = random.new(2), counts = List<Size>()
  for _ in 0..10_000 {
    event = if rng.chance(0.8) {
      generators.random_cascade(edit rng)
    } else {
      generators.random_event(edit rng)
    }

    pattern = generators.random_deep_pattern(event, edit rng)
    run = Run { wants_conjugate: rng.chance(0.5), stable: generators.some_species(0.1, edit rng) }
    counts.push(check_search(pattern, event, run))
  }

  // The cases would show little if they all came out one way.
  expect counts.count(count => count == 0) > 1000
  expect counts.count(count => count == 1) > 1000
  expect counts.count(count => count > 1) > 1000
}
