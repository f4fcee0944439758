// Makes events and patterns for the comparisons with the model: all the small ones, and larger
// ones at random.
import random
import ./model { Node, Species, daughter_count }

// Returns the nodes that the next one to be written could be a daughter of.
fn open_parents(tree: [Node]) -> List<Int> {
  var parents: List<Int> = [tree.size - 1]
  while tree[parents[parents.size - 1]].parent is some(parent) { parents.push(parent) }
  parents
}

// Returns every tree of up to this size that has a neutral root and charged particles below it.
pub fn small_trees(max_size: Size) -> List<List<Node>> {
  var trees: List<List<Node>> = [[Node { species: :neutral, parent: none }]], next = 0
  while trees[next].size < max_size {
    tree = trees[next]
    for parent in open_parents(tree) {
      for species in [Species.plus, Species.minus] { trees.push(tree + [Node { species, parent }]) }
    }

    next += 1
  }

  trees
}

// Returns the tree with each choice of which decays allow extra daughters.
pub fn with_any_extras(tree: List<Node>) -> List<List<Node>> {
  var patterns: List<List<Node>> = [tree]
  for at in 0..tree.size {
    if daughter_count(tree, at) == 0 { continue }
    var loose = copy patterns
    for edit pattern in loose { pattern[at].allows_extras = true }
    patterns.append(loose)
  }

  patterns
}

// Returns the tree with each choice of arrow and extras for each of its decays.
pub fn with_any_rules(tree: List<Node>) -> List<List<Node>> {
  var patterns = with_any_extras(tree)
  for at in 0..tree.size {
    if daughter_count(tree, at) == 0 { continue }
    var limited = patterns.filter(pattern => pattern[at].allows_extras)
    for edit pattern in limited { pattern[at].only = [Species.plus] }
    patterns.append(limited)

    var deep = copy patterns
    for edit pattern in deep { pattern[at].is_deep = true }
    patterns.append(deep)
  }

  patterns
}

pub fn random_event(edit rng: random.Rng) -> List<Node> {
  // Few species and short chains make for many daughters that are alike.
  first_species = rng.below(3)
  var event: List<Node> = [Node { species: Species.all[rng.between(1, 2)], parent: none }]
  for _ in 0..rng.below(13) {
    parents = open_parents(event).reversed()
    parent = parents[min(rng.below(parents.size), rng.between(1, 3))]
    event.push(Node { species: Species.all[rng.between(first_species, 2)], parent })
  }

  event
}

// Few of its particles are like its root, since `=>` would stop at them.
pub fn random_cascade(edit rng: random.Rng) -> List<Node> {
  var event = random_event(edit rng)
  for at, edit node in event {
    node.species = if at == 0 or rng.chance(0.15) { :neutral } else { Species.all[rng.below(2)] }
  }

  event
}

// Adds a shuffled part of the event's decay at `at` to the pattern, so that it often fits.
fn add_part(edit pattern: List<Node>, parent: Int?, event: [Node], at: Int, edit rng: random.Rng) {
  place = pattern.size
  pattern.push(Node { species: event[at].species, parent, allows_extras: rng.chance(0.7) })

  var order = List.filled_by(event.size, index => index)
  rng.shuffle(edit order)
  for index in order {
    if event[index].parent == at and pattern.size < 8 and rng.chance(0.7) {
      add_part(edit pattern, place, event, index, edit rng)
    }
  }
}

pub fn random_pattern(event: [Node], edit rng: random.Rng) -> List<Node> {
  var pattern = List<Node>()
  add_part(edit pattern, none, event, 0, edit rng)
  pattern
}

pub fn some_species(chance: F64, edit rng: random.Rng) -> List<Species> {
  var chosen = List<Species>()
  for species in Species.all {
    if rng.chance(chance) { chosen.push(species) }
  }

  chosen
}

// Returns some particles below `at`, none of which is below another.
fn random_final_state(event: [Node], at: Int, edit rng: random.Rng) -> List<Int> {
  var state = List<Int>()
  for index, node in event {
    if node.parent != at or rng.chance(0.2) { continue }
    if daughter_count(event, index) > 0 and rng.chance(0.6) {
      state.append(random_final_state(event, index, edit rng))
    } else {
      state.push(index)
    }
  }

  rng.shuffle(edit state)
  state
}

fn add_final_state(
  edit pattern: List<Node>,
  parent: Int?,
  event: [Node],
  at: Int,
  edit rng: random.Rng,
) {
  place = pattern.size
  allows_extras = rng.chance(0.7)
  only = some_species(if allows_extras { 0.4 } else { 0.0 }, edit rng)
  pattern.push(Node {
    species: event[at].species,
    parent,
    allows_extras,
    is_deep: rng.chance(0.8),
    only,
  })

  for index in random_final_state(event, at, edit rng) {
    if pattern.size < 7 { add_final_state(edit pattern, place, event, index, edit rng) }
  }
}

pub fn random_deep_pattern(event: [Node], edit rng: random.Rng) -> List<Node> {
  var pattern = List<Node>()
  add_final_state(edit pattern, none, event, 0, edit rng)
  pattern
}
