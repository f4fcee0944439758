import decays/notation

test "a name is missing until some event has it, at any depth" {
  texts: List<Text> = ["A -> [b -> d c d] e b", "c -> A ..."]
  var watchlist = Watchlist.new(texts.map(text => notation.parse_pattern(text)), none)
  expect watchlist.missing(:pattern(0)) == ["A", "b", "d", "c", "e"]
  expect watchlist.missing(:pattern(1)) == ["c", "A"]

  watchlist.cross_off(notation.parse_event("X -> [y -> [z -> A]]"))
  expect watchlist.missing(:pattern(0)) == ["b", "d", "c", "e"]
  expect watchlist.missing(:pattern(1)) == ["c"]

  watchlist.cross_off(notation.parse_event("c"))
  expect watchlist.missing(:pattern(0)) == ["b", "d", "e"]
  expect watchlist.missing(:pattern(1)).is_empty()
}

test "with a table, a name is missing until some event has it, even if another has its partner" {
  table = notation.parse_table("n n\na+ a-\nb+ b-")
  var watchlist = Watchlist.new([notation.parse_pattern("n -> a+ a- b-")], table)
  (a, other_a) = each(("a+", "a-"), ("a-", "a+"))
  watchlist.cross_off(notation.parse_event("X -> {a}"))
  expect watchlist.missing(:pattern(0)) == ["n", other_a, "b-"]
  expect watchlist.missing(:pattern(0)).map(name => watchlist.seen_partner(name)) == [none, a, none]

  (b, other_b) = each(("b+", "b-"), ("b-", "b+"))
  watchlist.cross_off(notation.parse_event("n -> {b}"))
  expect watchlist.missing(:pattern(0)) == [other_a, other_b]

  watchlist.cross_off(notation.parse_event("{other_a} -> {other_b}"))
  expect watchlist.missing(:pattern(0)).is_empty()
}

test "the names after `only` are watched too, in the order that they're written" {
  watchlist =
    Watchlist.new([notation.parse_pattern("A => [b -> c ... only e] d ... only f c")], none)
  expect watchlist.missing(:pattern(0)) == ["A", "b", "c", "e", "d", "f"]
}
