// Picks a node of a tree for each place, so that no pick is below another, and nothing is left over
// that may not be. Such picks are a cut.
//
// The tree is walked once, from its last node to its first. Part-made cuts that leave the same
// places open go on as one, so twenty resonances that are alike don't make 2^20 cases.
import ./families { Family }

part proofs/cuts

// A tree is a list of these in preorder, so a node's descendants come straight after it. The root
// is at 0, and is never picked.
pub data Node {
  parent: Size,
  end: Size,        // The position after its last descendant.
  may_leave: Bool,  // Whether it may be left over.
}

// Whether each of a tree's nodes suits one place.
pub type Suits = List<Bool>

pub spec fn is_tree(tree: [Node]) -> Bool {
  tree.size > 0
    and tree[0].end == tree.size
    and (every at in 0..tree.size { at < tree[at].end <= tree.size })
    and (every at in 1..tree.size { tree[at].parent < at and at < tree[tree[at].parent].end })
    and every at in 0..tree.size {
      every below in at + 1..tree[at].end {
        tree[below].parent >= at and tree[below].end <= tree[at].end
      }
    }
}

pub spec fn has_pick(picks: [Size], start: Int, end: Int) -> Bool {
  any pick in picks { start <= pick < end }
}

pub spec fn is_passed(tree: [Node], picks: [Size], at: Int) -> Bool {
  0 <= at < tree.size and has_pick(picks, at + 1, tree[at].end)
}

// Whether these picks are a cut of the nodes from `start` on. A cut of the whole tree starts at 1.
pub spec fn is_cut(tree: [Node], picks: [Size], start: Int) -> Bool {
  start >= 0
    and picks.all_distinct(pick => pick)
    and (every pick in picks {
      start <= pick < tree.size and not is_passed(tree, picks, pick)
    })
    and every at in start..tree.size {
      if tree[at].parent < start or is_passed(tree, picks, tree[at].parent) {
        picks.has(at) or is_passed(tree, picks, at) or tree[at].may_leave
      }
    }
}

// Whether these picks are a cut, and each suits its place.
pub spec fn is_answer(tree: [Node], places: [Suits], picks: [Size]) -> Bool {
  is_cut(tree, picks, 1)
    and picks.size == places.size
    and every i in 0..picks.size { picks[i] < places[i].size and places[i][picks[i]] }
}

// Whether the family has these picks, in whichever order.
pub spec fn includes(family: Family, picks: [Size]) -> Bool {
  any cut: List<Size> {
    families.holds(family.value, cut) and every at: Size { cut.has(at) == picks.has(at) }
  }
}

// Places that the same nodes suit are of one kind.
data Kind { suits: Suits, place_count: Int }

// All that the rest of the walk needs to know of the picks from some node on.
data Progress {
  open: List<Int>,      // How many places of each kind are still to be filled.
  passes_parent: Bool,  // Whether one of the picks is below that node's parent.
}

// The ways to pick from some node on, by the progress that they make.
type Ways = Map<Progress, Family>

// Returns the cuts, each in rising order, or none if there are none.
pub fn find(tree: [Node], places: [Suits]) -> Family? {
  proved require is_tree(tree)
    and places.size > 0
    and every suits in places { suits.size == tree.size }
  claim every cut: List<Size> {
    if result is some(family) and families.holds(family.value, cut) {
      is_cut(tree, cut, 1) and cut.size == places.size
    }
  }

  claim every picks: List<Size> {
    if is_answer(tree, places, picks) { result is some(family) and includes(family, picks) }
  }

  // Each kind of place multiplies the work, so first ask whether there would be a cut if they were
  // all of one kind. That's enough to notice a node that can be neither picked nor left over.
  suits_any = List.filled_by(tree.size, at => places.any(suits => suits[at]))
  alike = List.filled(places.size, suits_any)

  if walk(tree, alike) is none { none } else { walk(tree, places) }
}

fn walk(tree: [Node], places: [Suits]) -> Family? {
  proved require is_tree(tree)
    and places.size > 0
    and every suits in places { suits.size == tree.size }
  claim every cut: List<Size> {
    if result is some(family) and families.holds(family.value, cut) {
      is_cut(tree, cut, 1) and cut.size == places.size
    }
  }

  claim every picks: List<Size> {
    if is_answer(tree, places, picks) { result is some(family) and includes(family, picks) }
  }

  kinds = to_kinds(places)
  var ways_from = List.filled(tree.size + 1, Ways())
  ways_from[tree.size] = first_ways(kinds)
  proof walk_starts(tree, places, kinds, ways_from[tree.size])

  // How many of the nodes that are yet to be walked suit each kind.
  var supply: List<Int> = kinds.map(kind => kind.suits.count(is_suited => is_suited))
  for at in reverse 1..tree.size {
    invariant is_supply(kinds, at, supply) and ways_from.size == tree.size + 1
    invariant every start in at..tree.size + 1 {
      are_ways(tree, places, kinds, start, ways_from[start])
    }

    supply = supply_before(kinds, at, supply)
    ways = extend_ways(tree, kinds, at, ways_from[at + 1], ways_from[tree[at].end])
    proof walk_goes_on(tree, places, kinds, at, ways_from[at + 1], ways_from[tree[at].end], ways)
    spec all = ways
    kept = without_dead_ends(ways, supply)
    proof dead_ends_lose_nothing(tree, places, kinds, at, supply, all, kept)
    ways_from[at] = kept
  }

  finished = Progress { open: List.filled(kinds.size, 0), passes_parent: true }
  proof walk_ends(tree, places, kinds, ways_from[1], finished)
  ways_from[1].get(finished)
}

fn to_kinds(places: [Suits]) -> List<Kind> {
  claim are_kinds(places, result)

  var counts = Map<Suits, Int>()
  for at, suits in places {
    invariant counts.values().sum() == at
    invariant every key: Suits {
      (counts.get(key) else 0) == places[..at].count(each => each == key)
    }

    invariant every key: Suits { counts.has(key) == places[..at].has(key) }

    counts.increment(suits)
  }

  counts.entry_list().map(entry => Kind { suits: entry.key, place_count: entry.value })
}

fn first_ways(kinds: [Kind]) -> Ways {
  claim are_first_ways(kinds, result)

  start = Progress { open: kinds.map(kind => kind.place_count), passes_parent: false }
  var ways = Ways()
  ways[start] = families.of_empty_list()
  ways
}

// Takes the node `at` out of the supply.
fn supply_before(kinds: [Kind], at: Size, supply: [Int]) -> List<Int> {
  proved require is_supply(kinds, at + 1, supply)
  claim is_supply(kinds, at, result)

  List.filled_by(kinds.size, kind => supply[kind] - Int(kinds[kind].suits[at]))
}

// Drops the ways that leave more places of some kind open than there are nodes for.
fn without_dead_ends(take ways: Ways, supply: [Int]) -> Ways {
  claim is_narrowed(old ways, supply, result)

  ways.retain((progress, _) => is_within(progress.open, supply))
  ways
}

fn is_within(open: [Int], supply: [Int]) -> Bool {
  claim result == has_enough(open, supply)

  open.size == supply.size and every kind in 0..open.size { open[kind] <= supply[kind] }
}

// Returns the ways from the node `at` on, given those from the next node, and those from after its
// descendants.
fn extend_ways(tree: [Node], kinds: [Kind], at: Size, next: Ways, after: Ways) -> Ways {
  claim is_extension(tree, kinds, at, next, after, result)

  node = tree[at]
  var ways = ways_by_picking(kinds, at, after)
  if node.end > at + 1 { add_passing(edit ways, next) }
  if node.may_leave {
    add_leaving(edit ways, after, has_next_sibling: tree.get(node.end)?.parent == node.parent)
  }

  ways
}

fn ways_by_picking(kinds: [Kind], at: Size, after: Ways) -> Ways {
  claim every made: Progress {
    every cut: List<Size> {
      has_way(result, made, cut) == picks_for_any(kinds, kinds.size, after, at, made, cut)
    }
  }

  var ways = Ways()
  for index, kind in kinds {
    if kind.suits[at] { add_picking(edit ways, after, at, index) }
  }

  ways
}

fn add_picking(edit ways: Ways, after: Ways, at: Size, kind: Size) {
  claim every made: Progress {
    every cut: List<Size> {
      has_way(ways, made, cut)
        == (has_way(old ways, made, cut) or picks_for(kind, after, at, made, cut))
    }
  }

  for progress, family in after {
    invariant every made: Progress {
      every cut: List<Size> {
        has_way(ways, made, cut)
          == (has_way(old ways, made, cut) or any earlier: Progress {
            not _rest.has(earlier) and picks_after(earlier, kind, after, at, made, cut)
          })
      }
    }

    if progress.open[kind] == 0 { continue }
    var open = copy progress.open
    open[kind] -= 1
    picked = Progress { open, passes_parent: true }
    add(edit ways, picked, families.with_first(at, family))
  }
}

// A node is only passed through on the way to a pick.
fn add_passing(edit ways: Ways, next: Ways) {
  claim every made: Progress {
    every cut: List<Size> {
      has_way(ways, made, cut)
        == (has_way(old ways, made, cut) or (made.passes_parent and has_way(next, made, cut)))
    }
  }

  for progress, family in next {
    invariant every made: Progress {
      every cut: List<Size> {
        has_way(ways, made, cut)
          == (has_way(old ways, made, cut)
            or (not _rest.has(made) and made.passes_parent and has_way(next, made, cut)))
      }
    }

    if progress.passes_parent { add(edit ways, progress, family) }
  }
}

fn add_leaving(edit ways: Ways, after: Ways, has_next_sibling: Bool) {
  claim every made: Progress {
    every cut: List<Size> {
      has_way(ways, made, cut)
        == (has_way(old ways, made, cut) or leaves(after, has_next_sibling, made, cut))
    }
  }

  for progress, family in after {
    invariant every made: Progress {
      every cut: List<Size> {
        has_way(ways, made, cut)
          == (has_way(old ways, made, cut) or any earlier: Progress {
            not _rest.has(earlier) and leaves_after(earlier, after, has_next_sibling, made, cut)
          })
      }
    }

    passes_parent = has_next_sibling and progress.passes_parent
    add(edit ways, Progress { open: progress.open, passes_parent }, family)
  }
}

fn add(edit ways: Ways, take progress: Progress, take family: Family) {
  claim every made: Progress {
    every cut: List<Size> {
      has_way(ways, made, cut)
        == (has_way(old ways, made, cut)
          or (made == old progress and families.holds((old family).value, cut)))
    }
  }

  joined = if ways.get(progress) is some(others) { families.union(others, family) } else { family }
  ways[progress] = joined
}
