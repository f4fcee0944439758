import decays/notation

test "a name is missing until some event has it, at any depth" {
  texts: List<Text> = ["A -> [b -> d c d] e b", "c -> A ..."]
  var watchlist = Watchlist.new(texts.map(text => notation.parse_pattern(text)), none)
  expect watchlist.missing(0) == ["A", "b", "d", "c", "e"] and watchlist.missing(1) == ["c", "A"]

  watchlist.cross_off(notation.parse_event("X -> [y -> [z -> A]]"))
  expect watchlist.missing(0) == ["b", "d", "c", "e"] and watchlist.missing(1) == ["c"]

  watchlist.cross_off(notation.parse_event("c"))
  expect watchlist.missing(0) == ["b", "d", "e"] and watchlist.missing(1).is_empty()
}

test "with a table, either a particle or its antiparticle is enough" {
  table = notation.parse_table("n n\na+ a-\nb+ b-")
  var watchlist = Watchlist.new([notation.parse_pattern("n -> a+ a- b-")], table)
  watchlist.cross_off(notation.parse_event(each("X -> a+", "X -> a-")))
  expect watchlist.missing(0) == ["n", "b-"]

  watchlist.cross_off(notation.parse_event(each("n -> b+", "n -> b-")))
  expect watchlist.missing(0).is_empty()
}

test "the names after `only` are watched too, in the order that they're written" {
  watchlist =
    Watchlist.new([notation.parse_pattern("A => [b -> c ... only e] d ... only f c")], none)
  expect watchlist.missing(0) == ["A", "b", "c", "e", "d", "f"]
}
