import /notation { parse_event, parse_pattern, parse_table }

// Returns the four counts of a total with conjugates, which have to be the same in reverse order.
fn total_of(patterns: [Text], lines: [Text]) -> Text {
  table = parse_table("D*+ D*-\nD0 anti-D0\nK+ K-\npi+ pi-")
  modes = patterns.map(text => Search.with_conjugate(parse_pattern(text), table))
  var total = Counts {}
  for event in lines.map(line => parse_event(line)) {
    counted = Pool.of(modes, event).counts()
    expect Pool.of(modes.reversed(), event).counts() == counted
    total.add(counted)
  }

  "{total.matches} {total.conjugates} {total.decays} {total.events}"
}

test "particles that fit two patterns are one match" {
  other: Text = each("D0 -> K- pi+", "D0 -> pi+ K-", "D0 -> K- pi+ ...", "D0 => pi+ K-")
  expect total_of(["D0 -> K- pi+", other], ["D0 -> K- pi+", "anti-D0 -> K+ pi-"]) == "2 1 2 2"
}

test "different matches with one top particle are one decay" {
  expect total_of(["D0 -> K- ...", "D0 -> pi+ ...", "D0"], ["D0 -> K- pi+"]) == "3 0 1 1"
}

test "a match inside another pattern's match is a decay of its own" {
  chain: Text = "D*+ -> [D0 -> K- pi+] pi+"
  expect total_of([chain, "D0 -> K- pi+"], [chain]) == "2 0 2 1"
}

test "two parents with one final state are two decays" {
  expect total_of(["D*+ => K- pi+", "D0 -> K- pi+"], ["D*+ -> [D0 -> K- pi+]"]) == "2 0 2 1"
}

test "a match is only a conjugate if it fits no pattern as written" {
  expect total_of(["D0 -> K- pi+", "anti-D0 -> K+ pi-"], ["anti-D0 -> K+ pi-"]) == "1 0 1 1"
  expect total_of(["D0 -> K- pi+", "anti-D0 -> K+ ..."], ["anti-D0 -> K+ pi-"]) == "2 1 1 1"
}

test "events that are alike each count" {
  expect total_of(["D0", "D0"], ["D0", "K+", "D0"]) == "2 0 2 2"
}

test "the total of no searches is zero" { expect total_of([], ["D0"]) == "0 0 0 0" }
