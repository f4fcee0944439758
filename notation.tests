fn names(event: Event) -> List<Text> { event.particles.map(particle => particle.name) }

// Returns where and why a reader refuses this text.
fn refusal_by<T>(reader: fn(Str) -> T fails scan.ParseError, text: Str) -> Text {
  _ = reader(text) catch e { return "{e.line}:{e.column}: {e.message}" }
  "accepted"
}

test "an event's particles are numbered as they're written" {
  var expected = Event.new("D*+")
  d0 = expected.add_daughter(decays.root, "D0")
  expected.add_daughter(d0, "K-")
  expected.add_daughter(d0, "pi+")
  expected.add_daughter(decays.root, "pi+")

  event = parse_event(each("D*+ -> [D0 -> K- pi+] pi+", "\tD*+->[ D0->K- pi+ ]pi+ # slow pion"))
  expect event == expected
  expect event.particles.map(particle => particle.daughters) == [[1, 4], [2, 3], [], [], []]
}

test "names are spelled as physicists spell them" {
  expect names(parse_event("psi(2S) -> J/psi K*(892)0 π⁺ eta' -211"))
    == ["psi(2S)", "J/psi", "K*(892)0", "π⁺", "eta'", "-211"]
  expect names(parse_event("tau-->pi- nu_tau")) == ["tau-", "pi-", "nu_tau"]
  expect names(parse_event("Λ↑ -> p↓ π⁻")) == ["Λ↑", "p↓", "π⁻"]
  expect names(parse_event("gamma")) == ["gamma"]
}

test "a malformed event is refused, with the column of the mistake" {
  expect refusal_by(parse_event, "") == "1:1: expected a particle's name"
  expect refusal_by(parse_event, "A ->") == "1:5: expected a particle's name"
  expect refusal_by(parse_event, "A -> [b -> ]") == "1:12: expected a particle's name"
  expect refusal_by(parse_event, "A -> b -> c") == "1:8: expected a particle's name"
  expect refusal_by(parse_event, "A -> b ...") == "1:8: expected a particle's name"
  expect refusal_by(parse_event, "A -> b\u{a0}c") == "1:7: expected a particle's name"
  expect refusal_by(parse_event, "A -> b\u{1b}") == "1:7: expected a particle's name"
  expect refusal_by(parse_event, "A b") == "1:3: expected `->`"
  expect refusal_by(parse_event, "A -> [b]") == "1:8: expected `->`"
  expect refusal_by(parse_event, "A -> [b -> c") == "1:13: expected `]`"
  expect refusal_by(parse_event, "A -> b]") == "1:7: expected the end"
}

test "text that would silently be misread is refused" {
  expect refusal_by(parse_event, "D0#1 -> K-#2")
    == "1:3: a name can't have a #, and a comment needs a space first"
  expect refusal_by(parse_event, "\u{feff}A -> b") == "1:1: expected a particle's name"
  expect refusal_by(parse_event, "A -> b\u{200b}") == "1:7: expected a particle's name"
}

fn every_char() -> List<Char> {
  var chars = List<Char>()
  for code in 0..=0x10ffff {
    if Char.of(u32(code)) is some(c) { chars.push(c) }
  }

  chars
}

// Returns how many daughters each reader finds, if it accepts the line.
fn daughter_counts(line: Str) -> List<Size> {
  var counts = List<Size>()
  {
    counts.push(parse_event(line).particles[decays.root].daughters.size)
  } catch _ {}

  { counts.push(parse_pattern(line).daughters.size) } catch _ {}
  counts
}

test "letters and digits make a particle, and no other character does" {
  set_time_limit(120s)
  for c in every_char() {
    counts = daughter_counts("A -> b {c}{c}")
    if not (unicode.is_letter(c) or unicode.is_digit(c)) {
      expect (c, counts.has(2)) == (c, false)
    } else if not unicode.is_default_ignorable(c) {
      expect (c, counts) == (c, [2, 2])
    }
  }
}

test "a mark that is written in another way is refused, however it's spaced" {
  mark = each("→", "⟶", "⇒", "⟹", "↦", "↳", "⇾", "➔", "➝", "…", "⋯")
  spaced = "{each("", " ")}{mark}{each("", " ")}"
  line = each("A{spaced}b", "A -> b{spaced}c", "A -> [b -> c{spaced}] d", "A -> b{spaced}")
  expect daughter_counts(line).is_empty()
  expect parse_table("a{spaced} b") fails scan.ParseError { .. }
}

test "a name can't have a character that is invisible" {
  invisible = each("\u{ad}", "\u{200c}", "\u{200d}", "\u{2060}", "\u{fe0f}", "\u{feff}")
  expect refusal_by(parse_event, "A -> b{invisible}") == "1:7: expected a particle's name"
}

test "a blank that Unicode doesn't call a space can't join two names into one" {
  blank = each("\u{2800}", "\u{fff9}", "\u{fffc}", "\u{1d159}")
  expect refusal_by(parse_event, "D0 -> K-{blank}pi+") == "1:9: expected a particle's name"
}

test "every character that a name can have is one that can be seen" {
  set_time_limit(120s)

  // Unicode has no property for the symbols that are drawn as nothing.
  blank_symbols = ['\u{2800}', '\u{fffc}', '\u{1d159}']
  for c in every_char() {
    event = parse_event("a{c}b") catch _ { continue }
    is_seen =
      unicode.is_printable(c) and not unicode.is_default_ignorable(c) and not blank_symbols.has(c)
    expect (c, is_seen, names(event)) == (c, true, ["a{c}b"])
  }
}

test "a foreign line end can't hide or join what follows it" {
  end = each(
    "\r",
    "\0",
    "\u{b}",
    "\u{c}",
    "\u{1c}",
    "\u{1d}",
    "\u{1e}",
    "\u{85}",
    "\u{2028}",
    "\u{2029}",
  )
  refusal = "1:7: a line has to end with LF or CR LF"
  expect not is_blank("# run7{end}A -> b")
  expect refusal_by(parse_event, "# run7{end}A -> b") == refusal
  expect refusal_by(parse_event, "A -> b{end}C") == refusal
  expect refusal_by(parse_event, "A # π {end}C") == refusal
  expect refusal_by(parse_pattern, "A -> b{end}c") == refusal
  expect parse_table("g g\n# pion{end}pi+ pi-") fails scan.ParseError { line: 2, column: 7, .. }
  expect parse_table("g g\npi+   {end}pi-") fails scan.ParseError { line: 2, column: 7, .. }
}

test "a pattern may run over several lines, and end with any space" {
  expect parse_pattern(each("A -> b # first\n c\n", "A -> b # first\r\n c\r\r\n", "A -> b c\r"))
    == parse_pattern("A -> b c")
}

const unspaced_comment = "a name can't have a #, and a comment needs a space after it"

test "a particle that is written with a # is refused" {
  (text, place) = each(("D0 -> K- pi+\n  #pi0", "2:3"), ("B0 -> [D0 -> K- pi+]#pi0", "1:21"))
  expect refusal_by(parse_pattern, text) == "{place}: {unspaced_comment}"
  expect refusal_by(parse_event, text) == "{place}: {unspaced_comment}"
  expect refusal_by(parse_table, "pi+ pi- #pions") == "1:9: {unspaced_comment}"
}

test "a # in front of any word but the first is refused at that #, whatever is between the words" {
  words = "B0 -> [ D*- -> [ anti-D0 -> K+ pi- ] pi- ] π⁺ -211".words().list()
  heading = each("", "#run 7\n\n  #B0 -> #pi0\n")
  gap = each(" ", "\t", "\n", "\r\n  ", " # was #pi0\n", " #\n#\r\n")
  at = each(1..words.size)

  before = "{heading}{words[..at].join(gap)}{gap}"
  text = "{before}#{words[at..].join(gap)}"
  place = scan.position(text, before.size)
  expected = "{place.line}:{place.column}: {unspaced_comment}"
  expect refusal_by(parse_event, text) == expected
  expect refusal_by(parse_pattern, text) == expected
  expect parse_event("{heading}{words.join(gap)}{gap}") == parse_event(words.join(" "))
  expect parse_pattern("{heading}{words.join(gap)}{gap}") == parse_pattern(words.join(" "))
}

test "after a name has been read, only a space, a tab or a line end lets a # start a comment" {
  set_time_limit(120s)
  expect every_char().filter(c => not daughter_counts("A->b #{c}c").is_empty()) == ['\t', '\n', ' ']
}

test "an event can be very deep" {
  depth = 100_000
  event = parse_event("e- -> {"[e- -> ".repeat(depth)}e-{"]".repeat(depth)}")
  expect event.particles.last()?.parent == depth
}

expect is_blank("") and is_blank("  # A -> b") and not is_blank("A # b")

test "an ellipsis allows extra daughters in its own decay only" {
  d0 = Pattern { name: "D0", daughters: [Pattern { name: "K-" }], allows_extras: true }
  expect parse_pattern(each("D*+ -> [D0 -> K- ...] pi+", "D*+->[D0->K-...]pi+"))
    == Pattern { name: "D*+", daughters: [d0, Pattern { name: "pi+" }] }
}

test "any decay of a pattern may have `=>`, which needs no spaces" {
  d0 = Pattern { name: "D0", daughters: [Pattern { name: "K-" }], may_pass_through: true }
  expect parse_pattern(each("D*+ -> [D0 => K-] pi+", "D*+->[D0=>K-]pi+"))
    == Pattern { name: "D*+", daughters: [d0, Pattern { name: "pi+" }] }
  expect refusal_by(parse_pattern, "D0 => ...") == "1:7: expected a particle's name"
}

test "`only` limits the extras straight after an ellipsis, and is a name anywhere else" {
  expect parse_pattern(each("only -> only ... only only", "only->only...only # which\n only"))
    == Pattern {
      name: "only",
      daughters: [Pattern { name: "only" }],
      allows_extras: true,
      only: ["only"],
    }

  expect refusal_by(parse_pattern, "A -> b ... only") == "1:16: expected a particle's name"
  expect refusal_by(parse_pattern, "A -> b ... onlyg") == "1:12: expected the end"
  expect refusal_by(parse_pattern, "A -> b ... only g ...") == "1:19: expected a particle's name"
  expect refusal_by(parse_pattern, "A -> b ... only [c -> d]") == "1:17: expected a particle's name"
  expect refusal_by(parse_pattern, "A -> b ... #only g") == "1:12: {unspaced_comment}"
  expect refusal_by(parse_pattern, "A -> b ... only g #pi0") == "1:19: {unspaced_comment}"
}

test "neither an event nor a name can have `=>`" {
  expect refusal_by(parse_event, "D0 => K- pi+") == "1:4: expected `->`"
  expect refusal_by(parse_event, "D0=>K-") == "1:3: expected `->`"
  expect refusal_by(parse_event, "A -> b=>c") == "1:7: expected a particle's name"
  expect parse_table(each("a=>b c", "a b=>c")) fails scan.ParseError { .. }
  expect names(parse_event("a= -> >b c=d")) == ["a=", ">b", "c=d"]
}

test "a pattern is written as it's read" {
  text = each(
    "A",
    "A -> b",
    "A -> b ...",
    "A -> [b -> [c -> d e ...] f] [b -> c] ...",
    "A => [b -> [c => d ...]] e",
    "A => [b -> c ... only g] ... only z g z",
  )
  expect format_pattern(parse_pattern(text)) == text
}

test "a malformed pattern is refused, with the column of the mistake" {
  expect refusal_by(parse_pattern, "") == "1:1: expected a particle's name"
  expect refusal_by(parse_pattern, "A -> ...") == "1:6: expected a particle's name"
  expect refusal_by(parse_pattern, "A -> b ... c") == "1:12: expected the end"
  expect refusal_by(parse_pattern, "A -> [b -> c ... d]") == "1:18: expected `]`"
  expect refusal_by(parse_pattern, "A -> [b]") == "1:8: expected `->`"
  expect refusal_by(parse_pattern, "A -> b]") == "1:7: expected the end"
}

fn chain(decays: Size) -> Text {
  "a -> {"[a -> ".repeat(decays - 1)}a{"]".repeat(decays - 1)}"
}

test "a pattern may nest 1000 decays, and no more" {
  expect refusal_by(parse_pattern, chain(1000)) == "accepted"
  expect refusal_by(parse_pattern, chain(1001)) == "1:6002: decays are nested more than 1000 deep"
}

table Token | text: Str {
  word      | "a "
  wide_word | "π"
  dash      | "-"
  decays    | "->"
  opening   | "[b -> c "
  closing   | "]"
  extras    | "..."
}

test "the two readers accept the same text, apart from an ellipsis" (tokens: List<Token>) {
  text = "A -> {tokens.map(token => token.text).join("")}"
  if text.contains("...") {
    expect parse_event(text) fails scan.ParseError { .. }
  } else {
    expect refusal_by(parse_event, text) == refusal_by(parse_pattern, text)
  }

  pattern = parse_pattern(text) catch _ { return }
  expect parse_pattern(format_pattern(pattern)) == pattern
}

test "a table has a pair on each line" {
  expect parse_table("\u{feff}pi+ pi-  # charged\r\n\n# neutral\npi0\tpi0").partners
    == Map<Text, Text>.of_pairs([("pi+", "pi-"), ("pi-", "pi+"), ("pi0", "pi0")])
}

test "a table is refused for a missing name, a third name or a contradiction" {
  line = each("pi0", "K+ K- K0", "K+ pi-")
  expect parse_table("pi+ pi-\n\n{line}\ng g") fails scan.ParseError { line: 3, .. }
}

test "a placement is written with its ids, and without the particles that it leaves out" {
  event = parse_event("D*+ -> pi+ [D0 -> pi+ K-]")
  d0 = Placement { particle: 2, daughters: [Placement { particle: 4 }] }
  placement = Placement { particle: 0, daughters: [d0, Placement { particle: 1 }] }
  expect format_placement(event, placement) == "D*+#0 -> [D0#2 -> K-#4] pi+#1"
}

test "a placement is written with its arrows, and then all that it passes through, by position" {
  event = parse_event("B -> [D* -> [D -> [r -> [w -> a b]]]] [s -> c]")
  d = Placement {
    particle: 2,
    daughters: [Placement { particle: 6 }, Placement { particle: 5 }],
    may_pass_through: true,
  }

  placement = Placement {
    particle: 0,
    daughters: [Placement { particle: 8 }, d],
    may_pass_through: true,
  }

  expect placement.passed_through(event) == [1, 3, 4, 7]
  expect format_placement(event, placement) == "B#0 => c#8 [D#2 => b#6 a#5] via D*#1 r#3 w#4 s#7"
}

// The rest compares the readers with a model that splits a line into words, and checks their shape
// by rewriting. Whatever is accepted has to be written back with every word in its place.

const marks: List<Text> = ["->", "=>", "...", "[", "]"]

fn words_of(text: Str) -> List<Text> {
  var spaced: Text = text
  for mark in marks { spaced = spaced.replace(mark, " {mark} ") }
  spaced.words().map(word => "{word}")
}

// Returns the words that aren't in comments, or none if the text can't be split for certain.
fn model_words(text: Str) -> List<Text>? {
  if text.trim_end().replace("\r\n", "\n").has('\r') { return none }

  var words = List<Text>()
  for line in text.split('\n') {
    (code, after_hash) = line.cut('#')
    words.append(words_of(code))
    comment = after_hash else continue
    last = words.last() else continue
    if code.ends_with(last) and not marks.has(last) { return none }
    if comment != "" and not [" ", "\t", "\r"].any(gap => comment.starts_with(gap)) { return none }
  }

  words
}

fn is_name(word: Str) -> Bool { word.bytes.any(byte => byte.is_letter() or byte.is_digit()) }

fn is_well_formed(words: [Text], is_pattern: Bool) -> Bool {
  var shape = words
    .map(word => match word {
      "->" => ">"
      "=>" => if is_pattern { ">" } else { "?" }
      "..." => if is_pattern { "." } else { "?" }
      "only" => "o"
      "[" => "["
      "]" => "]"
      else => if is_name(word) { "n" } else { "?" }
    })
    .join("")

  // `only` is a name, unless it's between an ellipsis and a name. The three then make one mark.
  shape = shape.replace(".on", ":").replace(".oo", ":").replace("o", "n")
  for _ in words { shape = shape.replace(":n", ":") }
  shape = shape.replace(":", ".")
  if shape == "n" { return true }

  // A run of daughters shrinks to one, and so does a whole decay in brackets.
  shape = "[{shape}]".replace("[n>", "(")
  if not shape.starts_with("(") { return false }
  shape = shape[1..shape.size - 1]
  for _ in words {
    shape = shape.replace("nn", "n").replace("(n]", "n").replace("(n.]", "n")
  }

  shape == "n" or shape == "n."
}

fn as_pattern(event: Event, id: ParticleId = decays.root) -> Pattern {
  particle = event.particles[id]
  Pattern {
    name: particle.name,
    daughters: particle.daughters.map(each => as_pattern(event, each)),
  }
}

fn event_words(line: Str) -> List<Text>? {
  event = parse_event(line) catch _ { return none }
  words_of(format_pattern(as_pattern(event)))
}

fn pattern_words(line: Str) -> List<Text>? {
  pattern = parse_pattern(line) catch _ { return none }
  words_of(format_pattern(pattern))
}

fn check_line(line: Str) {
  words = model_words(line)
  (is_empty, is_event, is_pattern) = match words {
    some(all) => (all.is_empty(), is_well_formed(all, false), is_well_formed(all, true))
    none => (false, false, false)
  }

  expect (line, is_blank(line)) == (line, is_empty)
  expect (line, is_one_name(line)) == (line, is_event and words?.first() == line)
  expect (line, event_words(line)) == (line, if is_event { words } else { none })
  expect (line, pattern_words(line)) == (line, if is_pattern { words } else { none })
}

const pieces: List<Text> = ["a", "-", " ", "->", "=>", "[b->", "[", "]", "...", "#", "\r", "\n"]

fn check_every_ending(start: Str, max_pieces: Size) {
  check_line(start)
  if max_pieces == 0 { return }
  for piece in pieces { check_every_ending("{start}{piece}", max_pieces - 1) }
}

test "every short line is understood in full, or refused" {
  set_time_limit(120s)
  check_every_ending(each("", "A->", "A -> [b -> c"), 5)
}

test "a line with any part cut out or replaced is understood in full, or refused" {
  set_time_limit(120s)
  line = each(
    "B0 -> [D*- -> [anti-D0 -> K+ pi-] pi-] [a1+->pi+ pi0]g # run 7",
    "B0 -> [D*- -> [anti-D0 -> K+ ...] pi-...] pi+ ... # any",
    "B0 => [D*- => only pi-...only pi0 g] pi+ ... only only g",
  )
  for end in 0..=line.size {
    for start in 0..=end {
      for piece in pieces + [""] { check_line("{line[..start]}{piece}{line[end..]}") }
    }
  }
}

fn model_table(text: Str) -> Map<Text, Text>? {
  var pairs = List<(Text, Text)>()
  for line in text.split('\n') {
    words = try model_words(line)
    if words.is_empty() { continue }
    [first, second] = words else return none
    if not (is_name(first) and is_name(second)) { return none }
    pairs.append([(first, second), (second, first)])
  }

  if pairs.any(a => pairs.any(b => a.0 == b.0 and a.1 != b.1)) { return none }
  Map.of_pairs(pairs)
}

fn table_pairs(text: Str) -> Map<Text, Text>? {
  table = parse_table(text) catch _ { return none }
  table.partners
}

fn check_every_table(start: Str, max_pieces: Size) {
  expect (start, table_pairs(start)) == (start, model_table(start))
  if max_pieces == 0 { return }
  for piece in ["a", "b", " ", "->", "=>", "#", "\r", "\n"] {
    check_every_table("{start}{piece}", max_pieces - 1)
  }
}

test "every short table is understood in full, or refused" {
  set_time_limit(120s)
  check_every_table(each("", "a b", "a a\nb"), 5)
}
