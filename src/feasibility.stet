// Asks whether there's any way to give each of a decay's places a daughter of its own. Unlike
// assignments.stet, it never lists the ways, so it's quick even when there are a great many.
import graph
import ./events { ParticleId }

// Whether these picks give each place a daughter of its own, from those that suit it.
pub spec fn is_filling(candidates: [List<ParticleId>], picks: [ParticleId]) -> Bool {
  picks.size == candidates.size
    and picks.all_distinct(pick => pick)
    and every i in 0..picks.size { candidates[i].has(picks[i]) }
}

// Returns whether each place can have a daughter of its own, given the daughters that suit each.
// A wrong no would lose matches, so it only says no to a shortage that it has counted. A wrong yes
// would only cost time.
pub fn can_fill(candidates: [List<ParticleId>]) -> Bool {
  claim every picks: List<ParticleId> {
    if is_filling(candidates, picks) { result }
  }

  if candidates.any(daughters => daughters.is_empty()) { return false }
  rivals = find_rivals(candidates) else return true
  not has_shortage(candidates, rivals)
}

// Returns, for each place, the daughters that it can have while all the other places are filled.
// It may keep too many if the places can't be filled at all, so ask `can_fill` first.
pub fn usable_candidates(candidates: [List<ParticleId>]) -> List<List<ParticleId>> {
  claim result.size == candidates.size
  claim every place, daughters in result {
    every daughter in daughters { candidates[place].has(daughter) }
  }

  claim every picks: List<ParticleId> {
    if is_filling(candidates, picks) { is_filling(result, picks) }
  }

  // Most decays leave no choice.
  if candidates.all(daughters => daughters.size == 1) { return copy candidates }

  // Places with the same candidates can trade them freely. So a daughter only has to be tried if
  // it's in two different lists.
  var list_counts = Map<ParticleId, Int>()
  for daughters in Set.of(candidates) {
    for daughter in daughters { list_counts.increment(daughter) }
  }

  List.filled_by(candidates.size, place => candidates[place].filter(daughter => {
    list_counts.get(daughter) == 1 or can_fill_with(candidates, place, daughter)
  }))
}

// Returns whether every place can be filled when this one has this daughter.
fn can_fill_with(candidates: [List<ParticleId>], place: Size, daughter: ParticleId) -> Bool {
  require place < candidates.size
  claim every picks: List<ParticleId> {
    if is_filling(candidates, picks) and picks[place] == daughter { result }
  }

  var narrowed = copy candidates
  narrowed[place] = [daughter]
  can_fill(narrowed)
}

// Returns whether these places have too few daughters between them.
fn has_shortage(candidates: [List<ParticleId>], rivals: [Size]) -> Bool {
  require every place in rivals { place < candidates.size }
  claim every picks: List<ParticleId> {
    if is_filling(candidates, picks) { not result }
  }

  places = Set.of(rivals).keys()
  daughters = Set.of(places.flat_map(place => candidates[place])).keys()
  prove every picks: List<ParticleId> {
    if is_filling(candidates, picks) { places.size <= daughters.size }
  } by {
    prove places.all_distinct(place => place)
    prove every place in places { place < picks.size }
    prove places.all_distinct(place => picks[place])
    prove every place in places { candidates[place].has(picks[place]) }
    prove every place in places { daughters.has(picks[place]) }
    spec picked = places.map(place => picks[place])
    prove picked.all_distinct(pick => pick)
    prove every pick in picked { daughters.has(pick) }
    pigeonhole(picked, pick => pick, daughters)
  }

  daughters.size < places.size
}

// Fills as many places as it can. If one is left over, returns it and all that compete with it.
fn find_rivals(candidates: [List<ParticleId>]) -> List<Size>? {
  // The places are the graph's first nodes, and the daughters are numbered after them.
  var nodes = Map<ParticleId, Int>(), edges = List<(Int, Int)>()
  for place, daughters in candidates {
    for daughter in daughters {
      new_node = candidates.size + nodes.size
      edges.push((place, nodes.get_or_insert(daughter, new_node)))
    }
  }

  network = graph.Network.undirected(candidates.size + nodes.size, edges)
    else panic("one decay has more candidates than a graph can hold")
  partners = network.maximum_matching()
  left_over = try partners[..candidates.size].find_where(partner => partner is none)

  var rivals: List<Size> = [left_over], is_listed = List.filled(candidates.size, false), next = 0
  while next < rivals.size {
    for daughter in network.successors(rivals[next]) {
      if partners[daughter] is some(holder) and not is_listed[holder] {
        is_listed[holder] = true
        rivals.push(holder)
      }
    }

    next += 1
  }

  rivals
}
