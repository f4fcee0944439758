fn names(event: Event) -> List<Text> { event.particles.map(particle => particle.name) }

fn event_error(text: Str) -> Text {
  _ = parse_event(text) catch e { return "{e.column}: {e.message}" }
  "accepted"
}

test "an event's particles are numbered as they're written" {
  var expected = Event.new("D*+")
  d0 = expected.add_daughter(events.root, "D0")
  expected.add_daughter(d0, "K-")
  expected.add_daughter(d0, "pi+")
  expected.add_daughter(events.root, "pi+")

  event = parse_event(each("D*+ -> [D0 -> K- pi+] pi+", "\tD*+->[ D0->K- pi+ ]pi+ # slow pion"))
  expect event == expected
  expect event.particles.map(particle => particle.daughters) == [[1, 4], [2, 3], [], [], []]
}

test "names are spelled as physicists spell them" {
  expect names(parse_event("psi(2S) -> J/psi K*(892)0 π⁺ eta' -211"))
    == ["psi(2S)", "J/psi", "K*(892)0", "π⁺", "eta'", "-211"]
  expect names(parse_event("tau-->pi- nu_tau")) == ["tau-", "pi-", "nu_tau"]
  expect names(parse_event("gamma")) == ["gamma"]
}

test "a malformed event is refused, with the column of the mistake" {
  expect event_error("") == "1: expected a particle's name"
  expect event_error("A ->") == "5: expected a particle's name"
  expect event_error("A -> [b -> ]") == "12: expected a particle's name"
  expect event_error("A -> b -> c") == "8: expected a particle's name"
  expect event_error("A -> b ...") == "8: expected a particle's name"
  expect event_error("A -> b\u{a0}c") == "7: expected a particle's name"
  expect event_error("A -> b\u{1b}") == "7: expected a particle's name"
  expect event_error("A b") == "3: expected `->`"
  expect event_error("A -> [b]") == "8: expected `->`"
  expect event_error("A -> [b -> c") == "13: expected `]`"
  expect event_error("A -> b]") == "7: expected the end"
}

test "text that would silently be misread is refused" {
  expect event_error("D0#1 -> K-#2")
    == "3: a name can't have a #, and a comment needs a space first"
  expect event_error("\u{feff}A -> b") == "1: expected a particle's name"
  expect event_error("A -> b\u{200b}") == "7: expected a particle's name"
}

test "a name can't have a character that is invisible" {
  invisible = each("\u{ad}", "\u{200c}", "\u{200d}", "\u{2060}", "\u{fe0f}", "\u{feff}")
  expect event_error("A -> b{invisible}") == "7: expected a particle's name"
}

test "a foreign line end can't hide or join what follows it" {
  end = each(
    "\r",
    "\0",
    "\u{b}",
    "\u{c}",
    "\u{1c}",
    "\u{1d}",
    "\u{1e}",
    "\u{85}",
    "\u{2028}",
    "\u{2029}",
  )
  refusal = "7: a line has to end with LF or CR LF"
  expect not is_blank("# run7{end}A -> b")
  expect event_error("# run7{end}A -> b") == refusal
  expect event_error("A -> b{end}C") == refusal
  expect event_error("A # π {end}C") == refusal
  expect pattern_error("A -> b{end}c") == refusal
  expect parse_table("g g\n# pion{end}pi+ pi-") fails scan.ParseError { line: 2, column: 7, .. }
  expect parse_table("g g\npi+   {end}pi-") fails scan.ParseError { line: 2, column: 7, .. }
}

test "a pattern may run over several lines, and end with any space" {
  expect parse_pattern(each("A -> b # first\n c\n", "A -> b # first\r\n c\r\r\n", "A -> b c\r"))
    == parse_pattern("A -> b c")
}

test "an event can be very deep" {
  depth = 100_000
  event = parse_event("e- -> {"[e- -> ".repeat(depth)}e-{"]".repeat(depth)}")
  expect event.particles.last()?.parent == depth
}

expect is_blank("") and is_blank("  # A -> b") and not is_blank("A # b")

fn pattern_error(text: Str) -> Text {
  _ = parse_pattern(text) catch e { return "{e.column}: {e.message}" }
  "accepted"
}

test "an ellipsis allows extra daughters in its own decay only" {
  d0 = Pattern { name: "D0", daughters: [Pattern { name: "K-" }], allows_extras: true }
  expect parse_pattern(each("D*+ -> [D0 -> K- ...] pi+", "D*+->[D0->K-...]pi+"))
    == Pattern { name: "D*+", daughters: [d0, Pattern { name: "pi+" }] }
}

test "a pattern is written as it's read" {
  text = each("A", "A -> b", "A -> b ...", "A -> [b -> [c -> d e ...] f] [b -> c] ...")
  expect format_pattern(parse_pattern(text)) == text
}

test "a malformed pattern is refused, with the column of the mistake" {
  expect pattern_error("") == "1: expected a particle's name"
  expect pattern_error("A -> ...") == "6: expected a particle's name"
  expect pattern_error("A -> b ... c") == "12: expected the end"
  expect pattern_error("A -> [b -> c ... d]") == "18: expected `]`"
  expect pattern_error("A -> [b]") == "8: expected `->`"
  expect pattern_error("A -> b]") == "7: expected the end"
}

fn chain(decays: Size) -> Text {
  "a -> {"[a -> ".repeat(decays - 1)}a{"]".repeat(decays - 1)}"
}

test "a pattern may nest 1000 decays, and no more" {
  expect pattern_error(chain(1000)) == "accepted"
  expect pattern_error(chain(1001)) == "6002: decays are nested more than 1000 deep"
}

table Token | text: Str {
  word      | "a "
  wide_word | "π"
  dash      | "-"
  decays    | "->"
  opening   | "[b -> c "
  closing   | "]"
  extras    | "..."
}

test "the two readers accept the same text, apart from an ellipsis" (tokens: List<Token>) {
  text = "A -> {tokens.map(token => token.text).join("")}"
  if text.contains("...") {
    expect parse_event(text) fails scan.ParseError { .. }
  } else {
    expect event_error(text) == pattern_error(text)
  }

  pattern = parse_pattern(text) catch _ { return }
  expect parse_pattern(format_pattern(pattern)) == pattern
}

test "a table has a pair on each line" {
  expect parse_table("\u{feff}pi+ pi-  # charged\r\n\n# neutral\npi0\tpi0").partners
    == Map<Text, Text>.of_pairs([("pi+", "pi-"), ("pi-", "pi+"), ("pi0", "pi0")])
}

test "a table is refused for a missing name, a third name or a contradiction" {
  line = each("pi0", "K+ K- K0", "K+ pi-")
  expect parse_table("pi+ pi-\n\n{line}\ng g") fails scan.ParseError { line: 3, .. }
}

test "a placement is written with its ids, and without the particles that it leaves out" {
  event = parse_event("D*+ -> pi+ [D0 -> pi+ K-]")
  d0 = Placement { particle: 2, daughters: [Placement { particle: 4 }] }
  placement = Placement { particle: 0, daughters: [d0, Placement { particle: 1 }] }
  expect format_placement(event, placement) == "D*+#0 -> [D0#2 -> K-#4] pi+#1"
}
