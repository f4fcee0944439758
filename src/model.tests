// Compares the search and its counts with a model that tries every particle in every place. The
// model has its own trees and its own conjugation, and only meets the real code through the
// notation.
import random
import ./counts { Counts }
import /notation
import ./searches { Search }

pub table Species | text: Str {
  plus            | "a+"
  minus           | "a-"
  neutral         | "n"
}

table opposite(species: Species) -> Species {
  :plus    => :minus
  :minus   => :plus
  :neutral => :neutral
}

// An event or a pattern is a list of these, in the order that they're written.
pub data Node { species: Species, parent: Int?, allows_extras: Bool = false }

fn daughter_count(tree: [Node], at: Int) -> Int { tree.count(node => node.parent == at) }

// Returns whether a particle may fill the place that follows those that are filled.
fn may_fill(pattern: [Node], event: [Node], filled: [Int], particle: Int) -> Bool {
  place = pattern[filled.size]
  if place.species != event[particle].species or filled.has(particle) { return false }
  if place.parent is some(parent) and event[particle].parent != filled[parent] { return false }

  declared = daughter_count(pattern, filled.size)
  declared == 0 or place.allows_extras or declared == daughter_count(event, particle)
}

fn every_filling(pattern: [Node], event: [Node], filled: List<Int> = []) -> List<List<Int>> {
  if filled.size == pattern.size { return [filled] }

  var fillings = List<List<Int>>()
  for particle in 0..event.size {
    if may_fill(pattern, event, filled, particle) {
      fillings.append(every_filling(pattern, event, filled + [particle]))
    }
  }

  fillings
}

pub fn written(tree: [Node], at: Int = 0) -> Text {
  if daughter_count(tree, at) == 0 { return tree[at].species.text }

  var text = "{tree[at].species.text} ->"
  for index, node in tree {
    if node.parent == at { text.add(" {written(tree, index)}") }
  }

  if tree[at].allows_extras { text.add(" ...") }
  if at == 0 { text } else { "[{text}]" }
}

// Every way in which one event fills a pattern, and its conjugate if that's wanted.
data Fillings { direct: List<List<Int>>, mirrored: List<List<Int>> }

fn Fillings.of(pattern: [Node], event: [Node], wants_conjugate: Bool) -> Fillings {
  mirror = pattern.map(node => Node { ..node, species: opposite(node.species) })
  Fillings {
    direct: every_filling(pattern, event),
    mirrored: if wants_conjugate { every_filling(mirror, event) } else { [] },
  }
}

fn particle_sets(fillings: [List<Int>]) -> List<List<Int>> {
  Set.of(fillings.map(filling => filling.sorted())).keys().sorted()
}

fn Fillings.counts(self, event: [Node]) -> Counts {
  all = @direct + @mirrored
  matches = particle_sets(all).size
  tops = List.filled_by(event.size, id => all.any(filling => filling[0] == id))
  Counts {
    matches,
    conjugates: matches - particle_sets(@direct).size,
    decays: tops.count(is_top => is_top),
    events: if all.is_empty() { 0 } else { 1 },
  }
}

pub fn expected_counts(pattern: [Node], events: [List<Node>], wants_conjugate: Bool) -> Counts {
  by_event = events.map(event => Fillings.of(pattern, event, wants_conjugate).counts(event))
  Counts {
    matches: by_event.sum(counted => counted.matches),
    conjugates: by_event.sum(counted => counted.conjugates),
    decays: by_event.sum(counted => counted.decays),
    events: by_event.sum(counted => counted.events),
  }
}

pub fn missing_names(pattern: [Node], events: [List<Node>], wants_conjugate: Bool) -> List<Text> {
  present = events.flat_map(event => event.map(node => node.species))
  var missing = List<Text>()
  for node in pattern {
    if present.has(node.species) { continue }
    if wants_conjugate and present.has(opposite(node.species)) { continue }
    missing.push_unique(node.species.text)
  }

  missing
}

pub const table_text = "a+ a-\nn n"

// Returns how many matches there are.
fn check_search(pattern: [Node], event: [Node], wants_conjugate: Bool) -> ignorable Size {
  fillings = Fillings.of(pattern, event, wants_conjugate)
  Fillings { direct, mirrored } = fillings
  expected = particle_sets(direct + mirrored)

  parsed = notation.parse_pattern(written(pattern))
  search = if wants_conjugate {
    Search.with_conjugate(parsed, notation.parse_table(table_text))
  } else {
    Search.new(parsed)
  }

  var counted = Counts {}, actual = List<List<Int>>()
  matches = counted.find_and_add(search, notation.parse_event(written(event)))
  expect counted == fillings.counts(event)
  expect matches.map(found => found.placement.particle).is_sorted()

  for found in matches {
    particles = found.placement.particles().map(id => Int(id))
    expect if found.is_conjugate { mirrored.has(particles) } else { direct.has(particles) }
    expect found.is_conjugate == direct.all(filling => filling.sorted() != particles.sorted())
    actual.push(particles.sorted())
  }

  expect actual.sorted() == expected
  expected.size
}

// Returns the nodes that the next one to be written could be a daughter of.
fn open_parents(tree: [Node]) -> List<Int> {
  var parents: List<Int> = [tree.size - 1]
  while tree[parents[parents.size - 1]].parent is some(parent) { parents.push(parent) }
  parents
}

// Returns every tree of up to this size that has a neutral root and charged particles below it.
fn small_trees(max_size: Size) -> List<List<Node>> {
  var trees: List<List<Node>> = [[Node { species: :neutral, parent: none }]], next = 0
  while trees[next].size < max_size {
    tree = trees[next]
    for parent in open_parents(tree) {
      for species in [Species.plus, Species.minus] { trees.push(tree + [Node { species, parent }]) }
    }

    next += 1
  }

  trees
}

// Returns the tree with each choice of which decays allow extra daughters.
fn with_any_extras(tree: List<Node>) -> List<List<Node>> {
  var patterns: List<List<Node>> = [tree]
  for at in 0..tree.size {
    if daughter_count(tree, at) == 0 { continue }
    var loose = copy patterns
    for edit pattern in loose { pattern[at].allows_extras = true }
    patterns.append(loose)
  }

  patterns
}

test "every small pattern agrees with the model on every small event" {
  set_time_limit(120s)
  wants_conjugate = each(false, true)
  events = small_trees(5)
  for pattern in small_trees(4).flat_map(tree => with_any_extras(tree)) {
    for event in events { check_search(pattern, event, wants_conjugate) }
  }
}

pub fn random_event(edit rng: random.Rng) -> List<Node> {
  // Few species and short chains make for many daughters that are alike.
  first_species = rng.below(3)
  var event: List<Node> = [Node { species: Species.all[rng.between(1, 2)], parent: none }]
  for _ in 0..rng.below(13) {
    parents = open_parents(event).reversed()
    parent = parents[min(rng.below(parents.size), rng.between(1, 3))]
    event.push(Node { species: Species.all[rng.between(first_species, 2)], parent })
  }

  event
}

// Adds a shuffled part of the event's decay at `at` to the pattern, so that it often fits.
fn add_part(edit pattern: List<Node>, parent: Int?, event: [Node], at: Int, edit rng: random.Rng) {
  place = pattern.size
  pattern.push(Node { species: event[at].species, parent, allows_extras: rng.chance(0.7) })

  var order = List.filled_by(event.size, index => index)
  rng.shuffle(edit order)
  for index in order {
    if event[index].parent == at and pattern.size < 8 and rng.chance(0.7) {
      add_part(edit pattern, place, event, index, edit rng)
    }
  }
}

pub fn random_pattern(event: [Node], edit rng: random.Rng) -> List<Node> {
  var pattern = List<Node>()
  add_part(edit pattern, none, event, 0, edit rng)
  pattern
}

test "larger patterns, with their daughters shuffled, agree with the model" {
  set_time_limit(120s)
  var rng = random.new(1), counts = List<Size>()
  for _ in 0..3000 {
    event = random_event(edit rng)
    pattern = random_pattern(event, edit rng)
    counts.push(check_search(pattern, event, rng.chance(0.5)))
  }

  // The cases would show little if they all came out one way.
  expect counts.count(count => count == 0) > 100
  expect counts.count(count => count == 1) > 500
  expect counts.count(count => count > 1) > 500
}
