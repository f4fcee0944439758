// Why the walk finds just the cuts: each of its three moves makes a cut into a longer one, and what
// an answer picks from any node on is made by one of those moves.
part of cuts

spec fn has_way(ways: Ways, progress: Progress, cut: [Size]) -> Bool {
  ways.get(progress) is some(family) and families.holds(family.value, cut)
}

spec fn are_kinds(places: [Suits], kinds: [Kind]) -> Bool {
  kinds.sum(kind => kind.place_count) == places.size
    and kinds.all_distinct(kind => kind.suits)
    and (every kind in kinds {
      places.has(kind.suits) and kind.place_count == places.count(each => each == kind.suits)
    })
    and every suits in places {
      any kind in kinds { kind.suits == suits }
    }
}

spec fn suited_before(suits: [Bool], at: Int) -> Int {
  if 0 <= at <= suits.size { suits[..at].count(is_suited => is_suited) } else { 0 }
}

spec fn is_supply(kinds: [Kind], at: Int, supply: [Int]) -> Bool {
  supply.size == kinds.size and every i in 0..kinds.size {
    at <= kinds[i].suits.size and supply[i] == suited_before(kinds[i].suits, at)
  }
}

spec fn has_enough(open: [Int], supply: [Int]) -> Bool {
  open.size == supply.size and every kind in 0..open.size { open[kind] <= supply[kind] }
}

spec fn is_narrowed(ways: Ways, supply: [Int], kept: Ways) -> Bool {
  every made: Progress {
    every cut: List<Size> {
      has_way(kept, made, cut) == (has_way(ways, made, cut) and has_enough(made.open, supply))
    }
  }
}

spec fn is_start(kinds: [Kind], progress: Progress) -> Bool {
  progress.open == kinds.map(kind => kind.place_count) and not progress.passes_parent
}

spec fn are_first_ways(kinds: [Kind], ways: Ways) -> Bool {
  (any made: Progress { is_start(kinds, made) and has_way(ways, made, []) })
    and every made: Progress {
      every cut: List<Size> {
        if has_way(ways, made, cut) { is_start(kinds, made) and cut.size == 0 }
      }
    }
}

spec fn fills_one(earlier: Progress, kind: Int, made: Progress) -> Bool {
  0 <= kind < earlier.open.size
    and earlier.open[kind] != 0
    and made.passes_parent
    and made.open == earlier.open.with_item_at(kind, earlier.open[kind] - 1)
}

spec fn picks_after(
  earlier: Progress,
  kind: Int,
  after: Ways,
  at: Int,
  made: Progress,
  cut: [Size],
) -> Bool {
  fills_one(earlier, kind, made)
    and cut.size > 0
    and cut[0] == at
    and has_way(after, earlier, cut[1..])
}

spec fn picks_for(kind: Int, after: Ways, at: Int, made: Progress, cut: [Size]) -> Bool {
  any earlier: Progress { picks_after(earlier, kind, after, at, made, cut) }
}

spec fn picks_for_any(
  kinds: [Kind],
  end: Int,
  after: Ways,
  at: Int,
  made: Progress,
  cut: [Size],
) -> Bool {
  any kind in 0..min(end, kinds.size) {
    0 <= at < kinds[kind].suits.size
      and kinds[kind].suits[at]
      and picks_for(kind, after, at, made, cut)
  }
}

spec fn leaves_after(
  earlier: Progress,
  after: Ways,
  has_next_sibling: Bool,
  made: Progress,
  cut: [Size],
) -> Bool {
  has_way(after, earlier, cut)
    and made.open == earlier.open
    and made.passes_parent == (has_next_sibling and earlier.passes_parent)
}

spec fn leaves(after: Ways, has_next_sibling: Bool, made: Progress, cut: [Size]) -> Bool {
  any earlier: Progress { leaves_after(earlier, after, has_next_sibling, made, cut) }
}

spec fn is_followed(tree: [Node], at: Int) -> Bool {
  0 <= at < tree.size and tree[at].end < tree.size and tree[tree[at].end].parent == tree[at].parent
}

spec fn is_extension(
  tree: [Node],
  kinds: [Kind],
  at: Int,
  next: Ways,
  after: Ways,
  ways: Ways,
) -> Bool {
  0 <= at < tree.size and every made: Progress {
    every cut: List<Size> {
      has_way(ways, made, cut)
        == (picks_for_any(kinds, kinds.size, after, at, made, cut)
          or (tree[at].end > at + 1 and made.passes_parent and has_way(next, made, cut))
          or (tree[at].may_leave and leaves(after, is_followed(tree, at), made, cut)))
    }
  }
}

spec fn passes_parent_of(tree: [Node], picks: [Size], at: Int) -> Bool {
  0 <= at < tree.size
    and tree[at].parent < tree.size
    and has_pick(picks, at, tree[tree[at].parent].end)
}

spec fn is_sound(tree: [Node], place_count: Int, at: Int, made: Progress, cut: [Size]) -> Bool {
  is_cut(tree, cut, at)
    and made.open.sum() + cut.size == place_count
    and made.passes_parent == passes_parent_of(tree, cut, at)
}

spec fn are_sound(tree: [Node], place_count: Int, at: Int, ways: Ways) -> Bool {
  every made: Progress {
    every cut: List<Size> {
      if has_way(ways, made, cut) { is_sound(tree, place_count, at, made, cut) }
    }
  }
}

// The picks from `start` to `end`, in rising order.
spec fn picked_in(picks: [Size], start: Size, end: Size) -> [Size] {
  decreases end - start
  claim result.size <= max(end - start, 0)

  if start >= end { return [] }
  if picks.has(start) {
    [start] + picked_in(picks, start + 1, end)
  } else {
    picked_in(picks, start + 1, end)
  }
}

proof fn picked_in_has_picks(picks: [Size], start: Size, end: Size, at: Size) {
  decreases end - start
  claim picked_in(picks, start, end).has(at) == (picks.has(at) and start <= at < end)

  if start < end { picked_in_has_picks(picks, start + 1, end, at) }
}

// How many of the first `count` places are of this kind, and have their picks before `at`.
spec fn open_before(places: [Suits], picks: [Size], count: Int, suits: Suits, at: Int) -> Int {
  decreases count
  claim 0 <= result <= max(count, 0)

  if count <= 0 or count > places.size or count > picks.size { return 0 }
  open_before(places, picks, count - 1, suits, at)
    + if places[count - 1] == suits and picks[count - 1] < at { 1 } else { 0 }
}

proof fn no_pick_keeps_open(
  places: [Suits],
  picks: [Size],
  count: Int,
  suits: Suits,
  start: Int,
  end: Int,
) {
  require start <= end, not has_pick(picks, start, end)
  decreases count
  claim open_before(places, picks, count, suits, start)
    == open_before(places, picks, count, suits, end)

  if count > 0 {
    no_pick_keeps_open(places, picks, count - 1, suits, start, end)
  }
}

proof fn pick_fills_one(places: [Suits], picks: [Size], count: Int, suits: Suits, place: Int) {
  require picks.all_distinct(pick => pick),
    0 <= place < picks.size,
    picks.size == places.size,
    count <= picks.size
  decreases count
  claim open_before(places, picks, count, suits, picks[place] + 1)
    == open_before(places, picks, count, suits, picks[place])
      + if place < count and places[place] == suits { 1 } else { 0 }

  if count > 0 { pick_fills_one(places, picks, count - 1, suits, place) }
}

proof fn open_at_ends(places: [Suits], picks: [Size], count: Int, suits: Suits, end: Int) {
  require picks.size == places.size,
    0 <= count <= picks.size,
    every pick in picks { 1 <= pick < end }
  decreases count
  claim open_before(places, picks, count, suits, 1) == 0
  claim open_before(places, picks, count, suits, end)
    == places[..count].count(each => each == suits)

  if count > 0 { open_at_ends(places, picks, count - 1, suits, end) }
}

proof fn answer_has_supply(tree: [Node], places: [Suits], picks: [Size], suits: Suits, at: Int) {
  require is_answer(tree, places, picks), 1 <= at <= suits.size
  decreases at
  claim open_before(places, picks, places.size, suits, at) <= suited_before(suits, at)

  if at == 1 {
    open_at_ends(places, picks, places.size, suits, tree.size)
  } else {
    answer_has_supply(tree, places, picks, suits, at - 1)
    prove suited_before(suits, at) == suited_before(suits, at - 1) + Int(suits[at - 1])
    if picks.find_where(pick => pick == at - 1) is some(place) {
      pick_fills_one(places, picks, places.size, suits, place)
    } else {
      no_pick_keeps_open(places, picks, places.size, suits, at - 1, at)
    }
  }
}

proof fn no_pick_keeps_list(picks: [Size], start: Size, later: Size, end: Size) {
  require start <= later <= end, not has_pick(picks, start, later)
  decreases later - start
  claim picked_in(picks, start, end) == picked_in(picks, later, end)

  if start < later { no_pick_keeps_list(picks, start + 1, later, end) }
}

// Whether an answer has to pick this node, pass through it or leave it over, or else has ended.
spec fn is_met(tree: [Node], picks: [Size], at: Int) -> Bool {
  at == tree.size
    or (0 <= at < tree.size and (tree[at].parent == 0 or is_passed(tree, picks, tree[at].parent)))
}

spec fn are_open(places: [Suits], kinds: [Kind], picks: [Size], at: Int, open: [Int]) -> Bool {
  open.size == kinds.size and every i in 0..kinds.size {
    open[i] == open_before(places, picks, places.size, kinds[i].suits, at)
  }
}

// Whether the ways have what this answer picks from `at` on, under the progress that it makes.
spec fn is_filed(
  tree: [Node],
  places: [Suits],
  kinds: [Kind],
  picks: [Size],
  at: Size,
  ways: Ways,
  made: Progress,
) -> Bool {
  tree.size > 0
    and are_open(places, kinds, picks, at, made.open)
    and made.passes_parent == passes_parent_of(tree, picks, at)
    and has_way(ways, made, picked_in(picks, at, tree[0].end))
}

spec fn is_kept(
  tree: [Node],
  places: [Suits],
  kinds: [Kind],
  picks: [Size],
  at: Size,
  ways: Ways,
) -> Bool {
  any made: Progress { is_filed(tree, places, kinds, picks, at, ways, made) }
}

spec fn are_ways(tree: [Node], places: [Suits], kinds: [Kind], at: Size, ways: Ways) -> Bool {
  opaque
  are_sound(tree, places.size, at, ways) and every picks: List<Size> {
    if is_answer(tree, places, picks) and is_met(tree, picks, at) {
      is_kept(tree, places, kinds, picks, at, ways)
    }
  }
}

proof fn walk_starts(tree: [Node], places: [Suits], kinds: [Kind], ways: Ways) {
  require is_tree(tree), are_kinds(places, kinds), are_first_ways(kinds, ways)
  claim are_ways(tree, places, kinds, tree.size, ways)
}

proof fn extension_is_sound(
  tree: [Node],
  count: Int,
  kinds: [Kind],
  at: Int,
  next: Ways,
  after: Ways,
  ways: Ways,
) {
  require is_tree(tree), 1 <= at < tree.size, is_extension(tree, kinds, at, next, after, ways)
  require are_sound(tree, count, at + 1, next), are_sound(tree, count, tree[at].end, after)
  claim are_sound(tree, count, at, ways)

  prove every made: Progress {
    every cut: List<Size> {
      if has_way(ways, made, cut) { is_sound(tree, count, at, made, cut) }
    }
  } by {
    if picks_for_any(kinds, kinds.size, after, at, made, cut) {
      prove every kind in 0..kinds.size {
        every earlier: Progress {
          if picks_after(earlier, kind, after, at, made, cut) {
            is_sound(tree, count, at, made, cut)
          }
        }
      } by {
        prove is_sound(tree, count, tree[at].end, earlier, cut[1..])
      }
    } else if tree[at].end > at + 1 and made.passes_parent and has_way(next, made, cut) {
      // The node is passed through. The third move, leaving it over, needs no step.
      prove is_sound(tree, count, at + 1, made, cut)
    }
  }
}

proof fn picking_is_kept(
  tree: [Node],
  places: [Suits],
  kinds: [Kind],
  picks: [Size],
  at: Size,
  next: Ways,
  after: Ways,
  ways: Ways,
  earlier: Progress,
) {
  require is_tree(tree), 1 <= at < tree.size, is_extension(tree, kinds, at, next, after, ways)
  require are_kinds(places, kinds), is_answer(tree, places, picks), picks.has(at)
  require is_filed(tree, places, kinds, picks, tree[at].end, after, earlier)
  claim is_kept(tree, places, kinds, picks, at, ways)

  if picks.find_where(pick => pick == at) is some(place)
      and kinds.find_where(each => each.suits == places[place]) is some(kind) {
    prove every i in 0..kinds.size {
      earlier.open[i]
        == open_before(places, picks, places.size, kinds[i].suits, at)
          + if i == kind { 1 } else { 0 }
    } by {
      no_pick_keeps_open(places, picks, places.size, kinds[i].suits, at + 1, tree[at].end)
      pick_fills_one(places, picks, places.size, kinds[i].suits, place)
    }

    spec made = Progress {
      open: earlier.open.with_item_at(kind, earlier.open[kind] - 1),
      passes_parent: true,
    }

    spec cut = picked_in(picks, at, tree.size)
    no_pick_keeps_list(picks, at + 1, tree[at].end, tree.size)
    prove picks_for_any(kinds, kinds.size, after, at, made, cut)
    prove is_filed(tree, places, kinds, picks, at, ways, made)
  }
}

proof fn passing_is_kept(
  tree: [Node],
  places: [Suits],
  kinds: [Kind],
  picks: [Size],
  at: Size,
  next: Ways,
  after: Ways,
  ways: Ways,
  made: Progress,
) {
  require is_tree(tree), 1 <= at < tree.size, is_extension(tree, kinds, at, next, after, ways)
  require not picks.has(at), is_passed(tree, picks, at)
  require is_filed(tree, places, kinds, picks, at + 1, next, made)
  claim is_filed(tree, places, kinds, picks, at, ways, made)
}

proof fn leaving_is_kept(
  tree: [Node],
  places: [Suits],
  kinds: [Kind],
  picks: [Size],
  at: Size,
  next: Ways,
  after: Ways,
  ways: Ways,
  earlier: Progress,
) {
  require is_tree(tree), 1 <= at < tree.size, is_extension(tree, kinds, at, next, after, ways)
  require not has_pick(picks, at, tree[at].end), tree[at].may_leave
  require is_filed(tree, places, kinds, picks, tree[at].end, after, earlier)
  claim is_kept(tree, places, kinds, picks, at, ways)

  spec made = Progress {
    open: earlier.open,
    passes_parent: is_followed(tree, at) and earlier.passes_parent,
  }

  prove every i in 0..kinds.size {
    made.open[i] == open_before(places, picks, places.size, kinds[i].suits, at)
  }

  no_pick_keeps_list(picks, at, tree[at].end, tree.size)
}

proof fn walk_goes_on(
  tree: [Node],
  places: [Suits],
  kinds: [Kind],
  at: Size,
  next: Ways,
  after: Ways,
  ways: Ways,
) {
  require is_tree(tree), 1 <= at < tree.size, is_extension(tree, kinds, at, next, after, ways)
  require are_kinds(places, kinds)
  require are_ways(tree, places, kinds, at + 1, next),
    are_ways(tree, places, kinds, tree[at].end, after)
  claim are_ways(tree, places, kinds, at, ways)

  extension_is_sound(tree, places.size, kinds, at, next, after, ways)
  prove every picks: List<Size> {
    if is_answer(tree, places, picks) and is_met(tree, picks, at) {
      is_kept(tree, places, kinds, picks, at, ways)
    }
  } by {
    if is_passed(tree, picks, at) {
      prove every made: Progress {
        if is_filed(tree, places, kinds, picks, at + 1, next, made) {
          is_kept(tree, places, kinds, picks, at, ways)
        }
      } by {
        passing_is_kept(tree, places, kinds, picks, at, next, after, ways, made)
      }
    } else {
      prove every earlier: Progress {
        if is_filed(tree, places, kinds, picks, tree[at].end, after, earlier) {
          is_kept(tree, places, kinds, picks, at, ways)
        }
      } by {
        if picks.has(at) {
          picking_is_kept(tree, places, kinds, picks, at, next, after, ways, earlier)
        } else {
          leaving_is_kept(tree, places, kinds, picks, at, next, after, ways, earlier)
        }
      }
    }
  }
}

proof fn dead_ends_lose_nothing(
  tree: [Node],
  places: [Suits],
  kinds: [Kind],
  at: Size,
  supply: [Int],
  ways: Ways,
  kept: Ways,
) {
  require is_tree(tree), 1 <= at < tree.size, is_supply(kinds, at, supply)
  require are_ways(tree, places, kinds, at, ways), is_narrowed(ways, supply, kept)
  claim are_ways(tree, places, kinds, at, kept)

  prove every picks: List<Size> {
    every made: Progress {
      if is_answer(tree, places, picks) and is_filed(tree, places, kinds, picks, at, ways, made) {
        is_filed(tree, places, kinds, picks, at, kept, made)
      }
    }
  } by {
    prove every i in 0..kinds.size { made.open[i] <= supply[i] } by {
      answer_has_supply(tree, places, picks, kinds[i].suits, at)
    }
  }
}

proof fn walk_ends(tree: [Node], places: [Suits], kinds: [Kind], ways: Ways, finished: Progress) {
  require is_tree(tree), places.size > 0, are_ways(tree, places, kinds, 1, ways)
  require finished.passes_parent,
    finished.open.size == kinds.size,
    every count in finished.open { count == 0 }
  claim every cut: List<Size> {
    if has_way(ways, finished, cut) { is_cut(tree, cut, 1) and cut.size == places.size }
  }

  claim every picks: List<Size> {
    if is_answer(tree, places, picks) {
      ways.get(finished) is some(family) and includes(family, picks)
    }
  }

  prove every picks: List<Size> {
    if is_answer(tree, places, picks) {
      ways.get(finished) is some(family) and includes(family, picks)
    }
  } by {
    prove every made: Progress {
      if is_filed(tree, places, kinds, picks, 1, ways, made) { made == finished }
    }

    prove every at: Size { picked_in(picks, 1, tree.size).has(at) == picks.has(at) } by {
      picked_in_has_picks(picks, 1, tree.size, at)
    }
  }
}
