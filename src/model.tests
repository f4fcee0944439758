// Compares the search and its counts with a model that tries every particle in every place. The
// model has its own trees and its own conjugation, and only meets the real code through the
// notation.
import random
import ./counts { Counts }
import /notation
import ./searches { Search }

pub table Species | text: Str {
  plus            | "a+"
  minus           | "a-"
  neutral         | "n"
}

table opposite(species: Species) -> Species {
  :plus    => :minus
  :minus   => :plus
  :neutral => :neutral
}

// An event or a pattern is a list of these, in the order that they're written.
pub data Node {
  species: Species,
  parent: Int?,
  allows_extras: Bool = false,
  is_deep: Bool = false,
  only: List<Species> = [],
}

pub data Run { wants_conjugate: Bool, stable: List<Species> = [] }

fn daughter_count(tree: [Node], at: Int) -> Int { tree.count(node => node.parent == at) }

fn is_below(event: [Node], particle: Int, top: Int) -> Bool {
  event[particle].parent is some(parent) and (parent == top or is_below(event, parent, top))
}

// Returns whether a particle may fill the place that follows those that are filled.
fn may_fill(pattern: [Node], event: [Node], filled: [Int], particle: Int) -> Bool {
  place = pattern[filled.size]
  if place.species != event[particle].species or filled.has(particle) { return false }
  parent = place.parent else return true
  if pattern[parent].is_deep {
    is_below(event, particle, filled[parent])
  } else {
    event[particle].parent == filled[parent]
  }
}

// Returns the particles between the one that fills a place and those that fill its daughters.
fn passed_by(pattern: [Node], event: [Node], filled: [Int], place: Int) -> List<Int> {
  var passed = List<Int>()
  for index, node in pattern {
    if node.parent != place { continue }
    for particle in 0..event.size {
      if is_below(event, filled[index], particle) and is_below(event, particle, filled[place]) {
        passed.push_unique(particle)
      }
    }
  }

  passed
}

// Returns whether a place's decay only passes through, and only leaves over, what it may.
fn obeys_rules(pattern: [Node], event: [Node], run: Run, filled: [Int], place: Int) -> Bool {
  if daughter_count(pattern, place) == 0 { return true }

  decay = pattern[place]
  passed = passed_by(pattern, event, filled, place)
  stops = run.stable + [decay.species]
  for particle in passed {
    if filled.has(particle) { return false }  // One daughter lies below another.
    if stops.has(event[particle].species) { return false }
    if run.wants_conjugate and stops.has(opposite(event[particle].species)) { return false }
  }

  for particle, node in event {
    parent = node.parent else continue
    if parent != filled[place] and not passed.has(parent) { continue }
    if filled.has(particle) or passed.has(particle) { continue }
    if not decay.allows_extras { return false }
    if not decay.only.is_empty() and not decay.only.has(node.species) { return false }
  }

  true
}

fn every_filling(
  pattern: [Node],
  event: [Node],
  run: Run,
  filled: List<Int> = [],
) -> List<List<Int>> {
  if filled.size == pattern.size {
    is_match = every place in 0..pattern.size { obeys_rules(pattern, event, run, filled, place) }
    return if is_match { [filled] } else { [] }
  }

  var fillings = List<List<Int>>()
  for particle in 0..event.size {
    if may_fill(pattern, event, filled, particle) {
      fillings.append(every_filling(pattern, event, run, filled + [particle]))
    }
  }

  fillings
}

pub fn written(tree: [Node], at: Int = 0) -> Text {
  if daughter_count(tree, at) == 0 { return tree[at].species.text }

  var text = "{tree[at].species.text} {if tree[at].is_deep { "=>" } else { "->" }}"
  for index, node in tree {
    if node.parent == at { text.add(" {written(tree, index)}") }
  }

  if tree[at].allows_extras { text.add(" ...") }
  if not tree[at].only.is_empty() { text.add(" only") }
  for species in tree[at].only { text.add(" {species.text}") }
  if at == 0 { text } else { "[{text}]" }
}

// Every way in which one event fills a pattern, and its conjugate if that's wanted.
data Fillings { direct: List<List<Int>>, mirrored: List<List<Int>> }

fn Fillings.of(pattern: [Node], event: [Node], run: Run) -> Fillings {
  mirror = pattern.map(node => Node {
    ..node,
    species: opposite(node.species),
    only: node.only.map(opposite),
  })

  Fillings {
    direct: every_filling(pattern, event, run),
    mirrored: if run.wants_conjugate { every_filling(mirror, event, run) } else { [] },
  }
}

fn particle_sets(fillings: [List<Int>]) -> List<List<Int>> {
  Set.of(fillings.map(filling => filling.sorted())).keys().sorted()
}

fn Fillings.counts(self, event: [Node]) -> Counts {
  all = @direct + @mirrored
  matches = particle_sets(all).size
  tops = List.filled_by(event.size, id => all.any(filling => filling[0] == id))
  Counts {
    matches,
    conjugates: matches - particle_sets(@direct).size,
    decays: tops.count(is_top => is_top),
    events: if all.is_empty() { 0 } else { 1 },
  }
}

pub fn expected_counts(pattern: [Node], events: [List<Node>], run: Run) -> Counts {
  expected_total([pattern], events, run)
}

// Counts the fillings of all the patterns as if they were one pattern's.
pub fn expected_total(patterns: [List<Node>], events: [List<Node>], run: Run) -> Counts {
  by_event = events.map(event => {
    by_pattern = patterns.map(pattern => Fillings.of(pattern, event, run))
    Fillings {
      direct: by_pattern.flat_map(fillings => fillings.direct),
      mirrored: by_pattern.flat_map(fillings => fillings.mirrored),
    }.counts(event)
  })

  Counts {
    matches: by_event.sum(counted => counted.matches),
    conjugates: by_event.sum(counted => counted.conjugates),
    decays: by_event.sum(counted => counted.decays),
    events: by_event.sum(counted => counted.events),
  }
}

// Returns the names in the order that they're written, with those after `only`.
pub fn written_names(pattern: [Node], at: Int = 0) -> List<Species> {
  var names: List<Species> = [pattern[at].species]
  if daughter_count(pattern, at) == 0 { return names }

  for index, node in pattern {
    if node.parent == at { names.append(written_names(pattern, index)) }
  }

  names + pattern[at].only
}

// Returns the warnings for one pattern's names, or for the stable ones.
pub fn warnings(names: [Species], events: [List<Node>], wants_conjugate: Bool) -> List<Text> {
  present = events.flat_map(event => event.map(node => node.species))
  var lines = List<Text>()
  for name in names {
    pair = [name, opposite(name)]
    if wants_conjugate and pair.count(species => present.has(species)) == 1 {
      (there, absent) = if present.has(name) { (pair[0], pair[1]) } else { (pair[1], pair[0]) }
      lines.push_unique("{absent.text} is in no event, though its antiparticle {there.text} is")
    } else if not present.has(name) {
      lines.push_unique("{name.text} is in no event")
    }
  }

  lines
}

pub const table_text = "a+ a-\nn n"

// Returns how many matches there are.
fn check_search(pattern: [Node], event: [Node], run: Run) -> ignorable Size {
  fillings = Fillings.of(pattern, event, run)
  Fillings { direct, mirrored } = fillings
  expected = particle_sets(direct + mirrored)
  var first_fillings = Map<List<Int>, List<Int>>()
  for filling in direct + mirrored { _ = first_fillings.get_or_insert(filling.sorted(), filling) }

  parsed = notation.parse_pattern(written(pattern))
  stable = run.stable.map(species => "{species.text}")
  search = if run.wants_conjugate {
    Search.with_conjugate(parsed, notation.parse_table(table_text), stable)
  } else {
    Search.new(parsed, stable)
  }

  var counted = Counts {}, actual = List<List<Int>>()
  parsed_event = notation.parse_event(written(event))
  matches = counted.find_and_add(search, parsed_event)
  expect counted == fillings.counts(event)
  expect matches.map(found => found.placement.particle).is_sorted()

  for found in matches {
    particles = found.placement.particles().map(id => Int(id))
    expect if found.is_conjugate { mirrored.has(particles) } else { direct.has(particles) }
    expect found.is_conjugate == direct.all(filling => filling.sorted() != particles.sorted())
    actual.push(particles.sorted())

    // Of the ways to place those particles, it's the one that has the earliest ones first.
    expect first_fillings.get(particles.sorted()) == particles

    var passed = List<Int>()
    for place in 0..pattern.size { passed.append(passed_by(pattern, event, particles, place)) }
    expect found.placement.passed_through(parsed_event).map(id => Int(id)) == passed.sorted()
  }

  expect actual.sorted() == expected
  expected.size
}

// Returns the nodes that the next one to be written could be a daughter of.
fn open_parents(tree: [Node]) -> List<Int> {
  var parents: List<Int> = [tree.size - 1]
  while tree[parents[parents.size - 1]].parent is some(parent) { parents.push(parent) }
  parents
}

// Returns every tree of up to this size that has a neutral root and charged particles below it.
fn small_trees(max_size: Size) -> List<List<Node>> {
  var trees: List<List<Node>> = [[Node { species: :neutral, parent: none }]], next = 0
  while trees[next].size < max_size {
    tree = trees[next]
    for parent in open_parents(tree) {
      for species in [Species.plus, Species.minus] { trees.push(tree + [Node { species, parent }]) }
    }

    next += 1
  }

  trees
}

// Returns the tree with each choice of which decays allow extra daughters.
fn with_any_extras(tree: List<Node>) -> List<List<Node>> {
  var patterns: List<List<Node>> = [tree]
  for at in 0..tree.size {
    if daughter_count(tree, at) == 0 { continue }
    var loose = copy patterns
    for edit pattern in loose { pattern[at].allows_extras = true }
    patterns.append(loose)
  }

  patterns
}

test "every small pattern agrees with the model on every small event" {
  set_time_limit(120s)
  wants_conjugate = each(false, true)
  events = small_trees(5)
  for pattern in small_trees(4).flat_map(tree => with_any_extras(tree)) {
    for event in events { check_search(pattern, event, Run { wants_conjugate }) }
  }
}

pub fn random_event(edit rng: random.Rng) -> List<Node> {
  // Few species and short chains make for many daughters that are alike.
  first_species = rng.below(3)
  var event: List<Node> = [Node { species: Species.all[rng.between(1, 2)], parent: none }]
  for _ in 0..rng.below(13) {
    parents = open_parents(event).reversed()
    parent = parents[min(rng.below(parents.size), rng.between(1, 3))]
    event.push(Node { species: Species.all[rng.between(first_species, 2)], parent })
  }

  event
}

// Adds a shuffled part of the event's decay at `at` to the pattern, so that it often fits.
fn add_part(edit pattern: List<Node>, parent: Int?, event: [Node], at: Int, edit rng: random.Rng) {
  place = pattern.size
  pattern.push(Node { species: event[at].species, parent, allows_extras: rng.chance(0.7) })

  var order = List.filled_by(event.size, index => index)
  rng.shuffle(edit order)
  for index in order {
    if event[index].parent == at and pattern.size < 8 and rng.chance(0.7) {
      add_part(edit pattern, place, event, index, edit rng)
    }
  }
}

pub fn random_pattern(event: [Node], edit rng: random.Rng) -> List<Node> {
  var pattern = List<Node>()
  add_part(edit pattern, none, event, 0, edit rng)
  pattern
}

test "larger patterns, with their daughters shuffled, agree with the model" {
  set_time_limit(120s)
  var rng = random.new(1), counts = List<Size>()
  for _ in 0..3000 {
    event = random_event(edit rng)
    pattern = random_pattern(event, edit rng)
    counts.push(check_search(pattern, event, Run { wants_conjugate: rng.chance(0.5) }))
  }

  // The cases would show little if they all came out one way.
  expect counts.count(count => count == 0) > 100
  expect counts.count(count => count == 1) > 500
  expect counts.count(count => count > 1) > 500
}

// Returns the tree with each choice of arrow and extras for each of its decays.
fn with_any_rules(tree: List<Node>) -> List<List<Node>> {
  var patterns = with_any_extras(tree)
  for at in 0..tree.size {
    if daughter_count(tree, at) == 0 { continue }
    var limited = patterns.filter(pattern => pattern[at].allows_extras)
    for edit pattern in limited { pattern[at].only = [Species.plus] }
    patterns.append(limited)

    var deep = copy patterns
    for edit pattern in deep { pattern[at].is_deep = true }
    patterns.append(deep)
  }

  patterns
}

test "every small pattern with `=>` or `only` agrees with the model on every small event" {
  set_time_limit(120s)
  run = Run { wants_conjugate: each(false, true), stable: List.filled(each(0, 1), Species.minus) }
  events = small_trees(5)
  for pattern in small_trees(3).flat_map(tree => with_any_rules(tree)) {
    for event in events { check_search(pattern, event, run) }
  }
}

pub fn some_species(chance: F64, edit rng: random.Rng) -> List<Species> {
  var chosen = List<Species>()
  for species in Species.all {
    if rng.chance(chance) { chosen.push(species) }
  }

  chosen
}

// Returns some particles below `at`, none of which is below another.
fn random_final_state(event: [Node], at: Int, edit rng: random.Rng) -> List<Int> {
  var state = List<Int>()
  for index, node in event {
    if node.parent != at or rng.chance(0.2) { continue }
    if daughter_count(event, index) > 0 and rng.chance(0.6) {
      state.append(random_final_state(event, index, edit rng))
    } else {
      state.push(index)
    }
  }

  rng.shuffle(edit state)
  state
}

fn add_final_state(
  edit pattern: List<Node>,
  parent: Int?,
  event: [Node],
  at: Int,
  edit rng: random.Rng,
) {
  place = pattern.size
  allows_extras = rng.chance(0.7)
  only = some_species(if allows_extras { 0.4 } else { 0.0 }, edit rng)
  pattern.push(Node {
    species: event[at].species,
    parent,
    allows_extras,
    is_deep: rng.chance(0.8),
    only,
  })

  for index in random_final_state(event, at, edit rng) {
    if pattern.size < 7 { add_final_state(edit pattern, place, event, index, edit rng) }
  }
}

pub fn random_deep_pattern(event: [Node], edit rng: random.Rng) -> List<Node> {
  var pattern = List<Node>()
  add_final_state(edit pattern, none, event, 0, edit rng)
  pattern
}

// Few of its particles are like its root, since `=>` would stop at them.
pub fn random_cascade(edit rng: random.Rng) -> List<Node> {
  var event = random_event(edit rng)
  for at, edit node in event {
    node.species = if at == 0 or rng.chance(0.15) { :neutral } else { Species.all[rng.below(2)] }
  }

  event
}

test "larger patterns with `=>` or `only` agree with the model" {
  set_time_limit(120s)
  var rng = random.new(2), counts = List<Size>()
  for _ in 0..10_000 {
    event = if rng.chance(0.8) { random_cascade(edit rng) } else { random_event(edit rng) }
    pattern = random_deep_pattern(event, edit rng)
    run = Run { wants_conjugate: rng.chance(0.5), stable: some_species(0.1, edit rng) }
    counts.push(check_search(pattern, event, run))
  }

  // The cases would show little if they all came out one way.
  expect counts.count(count => count == 0) > 1000
  expect counts.count(count => count == 1) > 1000
  expect counts.count(count => count > 1) > 1000
}
