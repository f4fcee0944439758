// Makes a tree from each node's depth, which is a digit.
fn tree_of(depths: Text, names: Text, may_leave: Text) -> List<Node> {
  List.filled_by(depths.size, at => {
    later = depths.bytes[at + 1..]
    Node {
      parent: depths.bytes[..at].find_last_where(depth => depth < depths[at]) else 0,
      end: at + 1 + (later.find_where(depth => depth <= depths[at]) else later.size),
      may_leave: may_leave.has(names[at]),
    }
  })
}

// Each node and each place is a letter. `stet test` also tries damaged copies of a Str argument.
fn cuts_of(depths: Str, names: Str, wanted: Str, may_leave: Str = "") -> List<List<Size>> {
  // As in any outline and decay, there's a root, a name for each node, and at least one place.
  require depths.size > 0, names.size == depths.size, wanted.size > 0

  cuts_undamaged(depths, names, wanted, may_leave)
}

// A Text isn't damaged. This is for the cases that a little damage turns into a vast search, which
// `stet test` would report as one that may not terminate.
fn cuts_undamaged(
  depths: Text,
  names: Text,
  wanted: Text,
  may_leave: Text = "",
) -> List<List<Size>> {
  places = wanted.bytes.map(place => names.bytes.map(name => name == place))
  family = find(tree_of(depths, names, may_leave), places) else return []
  families.list_all(family).sorted()
}

test "a cut has a node for each place, at any depth" {
  expect cuts_of("01221", "Xrabc", each("abc", "cba")) == [[2, 3, 4]]
  expect cuts_of("01221", "Xrabc", "rc") == [[1, 4]]
  expect cuts_of("0123", "aaaa", "a") == [[1], [2], [3]]
  expect cuts_of("0", "a", "a").is_empty()
}

test "no pick is below another" {
  expect cuts_of("01221", "Xraba", "ra", may_leave: "rab") == [[1, 4]]
}

test "what's left over is judged as a whole, and not by what's below it" {
  expect cuts_of("01122", "XKpgg", "K", may_leave: "p") == [[1]]
  expect cuts_of("01122", "XKpgg", "K", may_leave: "g").is_empty()
  expect cuts_of("01221", "XpggK", "K", may_leave: "g").is_empty()
  expect cuts_of("01221", "XpggK", "Kg", may_leave: "g") == [[2, 4], [3, 4]]
}

test "resonances that are alike can each be picked, passed through or left over" {
  (depths, names) = ("0122122122", "Xrabrabrab")
  expect cuts_of(depths, names, "ababab") == [[2, 3, 5, 6, 8, 9]]
  expect cuts_of(depths, names, "rab", may_leave: "r").size == 6
  expect cuts_of("011111", "X?abab", "ab", may_leave: "ab").is_empty()
}

test "places that all differ aren't tried in every combination" {
  names = "abcdefghijklmnopqrstuvwxyzABCDEFGHIJKLMNOPQRSTUVW"
  expect cuts_of("0{"1".repeat(names.size)}", "X{names}", names, may_leave: names).size == 1
}

test "resonances that are alike aren't tried in every combination" {
  depths = "0{"122".repeat(60)}"
  names = "X{"rab".repeat(60)}"
  expect cuts_undamaged(depths, names, "ab".repeat(60)).size == 1
  expect cuts_undamaged(depths, names, "a{"ab".repeat(30)}", may_leave: "r").is_empty()
  expect cuts_undamaged(depths, names, "a{"ra".repeat(30)}", may_leave: "rab").is_empty()
}

test "a node that can't be left over ends the search, however many ways there are to pick" {
  wanted = "abcdefghijklmnopqrstuvwxyzABCDEFGHIJKLMNOPQRSTUVW"
  names = each("X?{wanted}{wanted}", "X{wanted}{wanted}?")
  expect cuts_undamaged("0{"1".repeat(names.size - 1)}", names, wanted, may_leave: wanted)
    .is_empty()
}
