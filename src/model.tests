// A model of the search, its counts and its warnings, which tries every particle in every place.
// It has its own trees and its own conjugation, and calls none of the code that it checks.
import ./counts { Counts }

pub table Species | text: Str {
  plus            | "a+"
  minus           | "a-"
  neutral         | "n"
}

table opposite(species: Species) -> Species {
  :plus    => :minus
  :minus   => :plus
  :neutral => :neutral
}

pub const table_text = "a+ a-\nn n"

// An event or a pattern is a list of these, in the order that they're written.
pub data Node {
  species: Species,
  parent: Int?,
  allows_extras: Bool = false,
  is_deep: Bool = false,
  only: List<Species> = [],
}

pub data Run { wants_conjugate: Bool, stable: List<Species> = [] }

pub fn daughter_count(tree: [Node], at: Int) -> Int { tree.count(node => node.parent == at) }

fn is_below(event: [Node], particle: Int, top: Int) -> Bool {
  event[particle].parent is some(parent) and (parent == top or is_below(event, parent, top))
}

// Returns whether a particle may fill the place that follows those that are filled.
fn may_fill(pattern: [Node], event: [Node], filled: [Int], particle: Int) -> Bool {
  place = pattern[filled.size]
  if place.species != event[particle].species or filled.has(particle) { return false }
  parent = place.parent else return true
  if pattern[parent].is_deep {
    is_below(event, particle, filled[parent])
  } else {
    event[particle].parent == filled[parent]
  }
}

// Returns the particles between the one that fills a place and those that fill its daughters.
pub fn passed_by(pattern: [Node], event: [Node], filled: [Int], place: Int) -> List<Int> {
  var passed = List<Int>()
  for index, node in pattern {
    if node.parent != place { continue }
    for particle in 0..event.size {
      if is_below(event, filled[index], particle) and is_below(event, particle, filled[place]) {
        passed.push_unique(particle)
      }
    }
  }

  passed
}

// Returns whether a place's decay only passes through, and only leaves over, what it may.
fn obeys_rules(pattern: [Node], event: [Node], run: Run, filled: [Int], place: Int) -> Bool {
  if daughter_count(pattern, place) == 0 { return true }

  decay = pattern[place]
  passed = passed_by(pattern, event, filled, place)
  stops = run.stable + [decay.species]
  for particle in passed {
    if filled.has(particle) { return false }  // One daughter lies below another.
    if stops.has(event[particle].species) { return false }
    if run.wants_conjugate and stops.has(opposite(event[particle].species)) { return false }
  }

  for particle, node in event {
    parent = node.parent else continue
    if parent != filled[place] and not passed.has(parent) { continue }
    if filled.has(particle) or passed.has(particle) { continue }
    if not decay.allows_extras { return false }
    if not decay.only.is_empty() and not decay.only.has(node.species) { return false }
  }

  true
}

fn every_filling(
  pattern: [Node],
  event: [Node],
  run: Run,
  filled: List<Int> = [],
) -> List<List<Int>> {
  if filled.size == pattern.size {
    is_match = every place in 0..pattern.size { obeys_rules(pattern, event, run, filled, place) }
    return if is_match { [filled] } else { [] }
  }

  var fillings = List<List<Int>>()
  for particle in 0..event.size {
    if may_fill(pattern, event, filled, particle) {
      fillings.append(every_filling(pattern, event, run, filled + [particle]))
    }
  }

  fillings
}

pub fn written(tree: [Node], at: Int = 0) -> Text {
  if daughter_count(tree, at) == 0 { return tree[at].species.text }

  var text = "{tree[at].species.text} {if tree[at].is_deep { "=>" } else { "->" }}"
  for index, node in tree {
    if node.parent == at { text.add(" {written(tree, index)}") }
  }

  if tree[at].allows_extras { text.add(" ...") }
  if not tree[at].only.is_empty() { text.add(" only") }
  for species in tree[at].only { text.add(" {species.text}") }
  if at == 0 { text } else { "[{text}]" }
}

// Every way in which one event fills a pattern, and its conjugate if that's wanted.
pub data Fillings { direct: List<List<Int>>, mirrored: List<List<Int>> }

pub fn Fillings.of(pattern: [Node], event: [Node], run: Run) -> Fillings {
  mirror = pattern.map(node => Node {
    ..node,
    species: opposite(node.species),
    only: node.only.map(opposite),
  })

  Fillings {
    direct: every_filling(pattern, event, run),
    mirrored: if run.wants_conjugate { every_filling(mirror, event, run) } else { [] },
  }
}

pub fn particle_sets(fillings: [List<Int>]) -> List<List<Int>> {
  Set.of(fillings.map(filling => filling.sorted())).keys().sorted()
}

pub fn Fillings.counts(self, event: [Node]) -> Counts {
  all = @direct + @mirrored
  matches = particle_sets(all).size
  tops = List.filled_by(event.size, id => all.any(filling => filling[0] == id))
  Counts {
    matches,
    conjugates: matches - particle_sets(@direct).size,
    decays: tops.count(is_top => is_top),
    events: if all.is_empty() { 0 } else { 1 },
  }
}

pub fn expected_counts(pattern: [Node], events: [List<Node>], run: Run) -> Counts {
  expected_total([pattern], events, run)
}

// Counts the fillings of all the patterns as if they were one pattern's.
pub fn expected_total(patterns: [List<Node>], events: [List<Node>], run: Run) -> Counts {
  by_event = events.map(event => {
    by_pattern = patterns.map(pattern => Fillings.of(pattern, event, run))
    Fillings {
      direct: by_pattern.flat_map(fillings => fillings.direct),
      mirrored: by_pattern.flat_map(fillings => fillings.mirrored),
    }.counts(event)
  })

  Counts {
    matches: by_event.sum(counted => counted.matches),
    conjugates: by_event.sum(counted => counted.conjugates),
    decays: by_event.sum(counted => counted.decays),
    events: by_event.sum(counted => counted.events),
  }
}

// Returns the names in the order that they're written, with those after `only`.
pub fn written_names(pattern: [Node], at: Int = 0) -> List<Species> {
  var names: List<Species> = [pattern[at].species]
  if daughter_count(pattern, at) == 0 { return names }

  for index, node in pattern {
    if node.parent == at { names.append(written_names(pattern, index)) }
  }

  names + pattern[at].only
}

// Returns the warnings for one pattern's names, or for the stable ones.
pub fn warnings(names: [Species], events: [List<Node>], wants_conjugate: Bool) -> List<Text> {
  present = events.flat_map(event => event.map(node => node.species))
  var lines = List<Text>()
  for name in names {
    pair = [name, opposite(name)]
    if wants_conjugate and pair.count(species => present.has(species)) == 1 {
      (there, absent) = if present.has(name) { (pair[0], pair[1]) } else { (pair[1], pair[0]) }
      lines.push_unique("{absent.text} is in no event, though its antiparticle {there.text} is")
    } else if not present.has(name) {
      lines.push_unique("{name.text} is in no event")
    }
  }

  lines
}
