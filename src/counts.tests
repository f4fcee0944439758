import /notation { parse_event, parse_pattern, parse_table }
import ./searches { Search }

test "a decay or an event counts once, however many matches it holds" {
  table = parse_table("tau+ tau-\npi+ pi-")
  search = Search.with_conjugate(parse_pattern("tau+ -> pi+ ..."), table)
  var counts = Counts {}
  for event in ["Z -> [tau+ -> pi+ pi+ pi-] [tau- -> pi-]", "Z -> e+ e-", "tau+ -> pi+"] {
    counts.add_event(search.find(parse_event(event)))
  }

  expect counts == Counts { matches: 4, conjugates: 1, decays: 3, events: 2 }
}
