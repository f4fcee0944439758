// Picks a node of a tree for each place, so that no pick is below another, and nothing is left over
// that may not be. Such picks are a cut.
//
// The tree is walked once, from its last node to its first. Part-made cuts that leave the same
// places open go on as one, so twenty resonances that are alike don't make 2^20 cases.
import ./families { Family }

// A tree is a list of these in preorder, so a node's descendants come straight after it. The root
// is at 0, and is never picked.
pub data Node {
  parent: Size,
  end: Size,        // The position after its last descendant.
  may_leave: Bool,  // Whether it may be left over.
}

// Whether each of a tree's nodes suits one place.
pub type Suits = List<Bool>

// Places that the same nodes suit are of one kind.
data Kind { suits: Suits, place_count: Int }

// All that the rest of the walk needs to know of the picks from some node on.
data Progress {
  open: List<Int>,      // How many places of each kind are still to be filled.
  passes_parent: Bool,  // Whether one of the picks is below that node's parent.
}

// The ways to pick from some node on, by the progress that they make.
type Ways = Map<Progress, Family>

// Returns the cuts, each in rising order, or none if there are none.
pub fn find(tree: [Node], places: [Suits]) -> Family? {
  kinds = Set.of(places)
    .keys()
    .map(suits => Kind { suits, place_count: places.count(each => each == suits) })
  start = Progress { open: kinds.map(kind => kind.place_count), passes_parent: false }
  var ways_from = List.filled(tree.size + 1, Ways())
  ways_from[tree.size][start] = families.of_empty_list()

  // How many of the nodes that are yet to be walked suit each kind.
  var supply: List<Int> = kinds.map(kind => kind.suits.count(is_suited => is_suited))
  for at in reverse 1..tree.size {
    for index, kind in kinds {
      if kind.suits[at] { supply[index] -= 1 }
    }

    var ways = extend_ways(tree, kinds, at, ways_from[at + 1], ways_from[tree[at].end])
    ways.retain((progress, _) => is_within(progress.open, supply))
    ways_from[at] = ways
  }

  ways_from[1].get(Progress { open: List.filled(kinds.size, 0), passes_parent: true })
}

fn is_within(open: [Int], supply: [Int]) -> Bool {
  every kind, count in open { count <= supply[kind] }
}

// Returns the ways from the node `at` on, given those from the next node, and those from after its
// descendants.
fn extend_ways(tree: [Node], kinds: [Kind], at: Size, next: Ways, after: Ways) -> Ways {
  node = tree[at]
  var ways = Ways()
  for index, kind in kinds {
    if kind.suits[at] { add_picking(edit ways, after, at, index) }
  }

  if node.end > at + 1 { add_passing(edit ways, next) }
  if node.may_leave {
    add_leaving(edit ways, after, has_next_sibling: tree.get(node.end)?.parent == node.parent)
  }

  ways
}

fn add_picking(edit ways: Ways, after: Ways, at: Size, kind: Size) {
  for progress, family in after {
    if progress.open[kind] == 0 { continue }
    var open = copy progress.open
    open[kind] -= 1
    add(edit ways, Progress { open, passes_parent: true }, families.with_first(at, family))
  }
}

// A node is only passed through on the way to a pick.
fn add_passing(edit ways: Ways, next: Ways) {
  for progress, family in next {
    if progress.passes_parent { add(edit ways, progress, family) }
  }
}

fn add_leaving(edit ways: Ways, after: Ways, has_next_sibling: Bool) {
  for progress, family in after {
    passes_parent = has_next_sibling and progress.passes_parent
    add(edit ways, Progress { open: progress.open, passes_parent }, family)
  }
}

fn add(edit ways: Ways, take progress: Progress, take family: Family) {
  joined = if ways.get(progress) is some(others) { families.union(others, family) } else { family }
  ways[progress] = joined
}
