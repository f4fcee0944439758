import /notation { parse_event, parse_pattern, parse_table }

// Returns each match's particles, and whether it's a conjugate.
fn both_ways(pattern: Str, event: Str) -> List<(List<ParticleId>, Bool)> {
  table = parse_table("D*+ D*-\nD0 anti-D0\nK+ K-\npi+ pi-\ntau+ tau-\nZ Z\nK_S0 K_S0\npi0 pi0")
  search = Search.with_conjugate(parse_pattern(pattern), table)
  search.find(parse_event(event)).map(found => (found.placement.particles(), found.is_conjugate))
}

test "a pattern is found at any depth, even inside another match" {
  event = parse_event("Z -> [e- -> [e- -> e- gamma] gamma] [e+ -> e+ gamma]")
  matches = Search.new(parse_pattern("e- -> e- gamma")).find(event)
  expect matches.map(found => found.placement.particles()) == [[1, 2, 5], [2, 3, 4]]
}

test "the conjugate is of the whole pattern, and never of a part" {
  pattern = "D*+ -> [D0 -> K- pi+] pi+"
  expect both_ways(pattern, "D*+ -> pi+ [D0 -> K- pi+]") == [([0, 2, 3, 4, 1], false)]
  expect both_ways(pattern, "D*- -> pi- [anti-D0 -> K+ pi-]") == [([0, 2, 3, 4, 1], true)]
  expect both_ways(pattern, "D*- -> pi- [anti-D0 -> K- pi+]").is_empty()
  expect both_ways(pattern, "D*- -> pi- [D0 -> K- pi+]").is_empty()
}

test "a pattern that is its own mirror image matches once" {
  expect both_ways("K_S0 -> pi+ pi-", "K_S0 -> pi- pi+") == [([0, 2, 1], false)]

  taus = "Z -> [tau+ -> pi+ pi0] [tau- -> pi0 pi-]"
  expect both_ways(taus, taus) == [([0, 1, 2, 3, 4, 5, 6], false)]
}

test "particles that fit both a pattern and a different conjugate match once" {
  expect both_ways("Z -> [tau+ -> pi+] [tau- -> pi- ...]", "Z -> [tau+ -> pi+] [tau- -> pi-]")
    == [([0, 1, 2, 3, 4], false)]
}

test "a parent that is its own antiparticle can hold a match each way" {
  expect both_ways("Z -> K+ pi- ...", "Z -> K+ K- pi+ pi-")
    == [([0, 1, 4], false), ([0, 2, 3], true)]
}

test "a decay that's built in code passes through its antiparticle, unless conjugates are wanted" {
  pattern = Pattern { name: "B0", daughters: [Pattern { name: "g" }], may_pass_through: true }
  event = parse_event("B0 -> [anti-B0 -> [r -> g]]")
  expect Search.new(pattern).find(event).map(found => found.placement.particles()) == [[0, 3]]

  search = Search.with_conjugate(pattern, parse_table("B0 anti-B0\ng g"))
  expect search.find(event).map(found => found.placement.particles()) == [[1, 3]]
}

test "identical daughters are given in the event's order, at whatever depth they lie" {
  pattern = Pattern { ..parse_pattern("X -> g g g"), may_pass_through: true }
  matches = Search.new(pattern).find(parse_event("X -> g [r -> g] g"))
  expect matches.map(found => found.placement.particles()) == [[0, 1, 3, 4]]
}

test "a stable particle has to be in the table, if conjugates are wanted" {
  expect Search.with_conjugate(parse_pattern("g"), parse_table("g g"), ["eta"]) fails NotInTable {
    name: "eta",
  }
}
