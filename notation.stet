// Reads and writes decays as physicists do, as in `D*+ -> [D0 -> K- pi+] pi+`.
//
// Square brackets do the grouping, because names such as psi(2S) have round ones.

pub module

import scan { Scanner }
import unicode
import ./decays { Event, ParticleId, Pattern, Placement, Table }

const arrow = "->"
const deep_arrow = "=>"
const ellipsis = "..."
const only_word = "only"

// Patterns are read and matched by recursion, which has to fit on the stack.
pub const max_pattern_depth = 1000

// Returns a scanner at the first token, before which any # starts a comment. It has no comment
// syntax of its own, so a later # is only passed by this module's `skip_to_token`.
//
// Fails if the text has a foreign line end, since that would let a comment swallow the lines after
// it, or join two events into one.
fn new_scanner(text: Str) -> Scanner {
  var input = scan.new(text)
  if find_foreign_line_end(text.trim_end()) is some(at) {
    fail input.error_at(at, "a line has to end with LF or CR LF")
  }

  while input.skip_to_token() == '#' { _ = input.eat_until('\n') }
  input
}

// Returns the offset of the first thing, other than LF or CR LF, that some programs end lines with.
fn find_foreign_line_end(text: Str) -> Size? {
  // Nearly every line is printable ASCII, which is quicker to rule out than to decode.
  if text.bytes.count(byte => byte is not ' '..='~') == 0 { return none }

  for (at, c) in unicode.char_indices(text) {
    if c == '\r' and text.get(at + 1) != '\n' { return at }
    if c is '\0' | '\u{b}' | '\u{c}' | '\u{1c}'..='\u{1e}' | '\u{85}' | '\u{2028}' | '\u{2029}' {
      return at
    }
  }

  none
}

// Returns whether a line has nothing but spaces and a comment.
pub fn is_blank(line: Str) -> Bool {
  input = new_scanner(line) catch _ { return false }
  input.is_at_end()
}

// Skips spaces and comments, and returns the next byte. Physicists write Greek letters as `#gamma`,
// so taking that for a comment would silently drop a particle.
fn skip_to_token(edit input: Scanner) -> u8? {
  while input.skip_to_token() == '#' {
    // `new_scanner` has refused any CR that isn't at the end of a line.
    if input.rest.get(1) is some(next) and next is not ' ' | '\t' | '\r' | '\n' {
      fail input.error("a name can't have a #, and a comment needs a space after it")
    }

    _ = input.eat_until('\n')
  }

  input.peek_byte()
}

fn eat_token(edit input: Scanner, token: Str) -> Bool {
  _ = skip_to_token(edit input)
  input.eat(token)
}

fn expect_token(edit input: Scanner, token: Str) {
  _ = skip_to_token(edit input)
  input.expect_token(token)
}

fn expect_end(edit input: Scanner) {
  _ = skip_to_token(edit input)
  input.expect_end()
}

// What can't be seen is refused, since a name with it would silently match nothing.
fn is_name_char(c: Char) -> Bool {
  if c is '!'..='~' { return c is not '[' | ']' | '#' }
  if c is '\u{2800}' | '\u{fffc}' | '\u{1d159}' { return false }  // These symbols are drawn blank.
  unicode.is_printable(c) and not (c.is_space() or unicode.is_default_ignorable(c))
}

// Editors and papers put these in place of `->` and `...`. In a name, they'd silently change what a
// line means. The upright arrows are left out, since they may stand for a spin.
fn is_typeset_mark(c: Char) -> Bool {
  c is '…' | '⋯' | '←' | '→' | '↔'..='⇿' | '➔'..='➾' | '⟰'..='⟿'
}

fn is_at(input: Scanner, token: Str) -> Bool {
  var ahead = copy input
  ahead.eat(token)
}

fn read_name(edit input: Scanner) -> Str {
  _ = skip_to_token(edit input)
  start = input.offset()
  while input.peek() is some(c) and is_name_char(c) {
    if is_at(input, arrow) or is_at(input, deep_arrow) or is_at(input, ellipsis) { break }
    if is_typeset_mark(c) {
      fail input.error("write an arrow as `->`, and an ellipsis as `...`")
    }

    _ = input.next()
  }

  if input.offset() == start { fail input.error("expected a particle's name") }

  // Otherwise a printed match, such as `D0#1 -> K-#2`, would be read back as just `D0`.
  if is_at(input, "#") {
    fail input.error("a name can't have a #, and a comment needs a space first")
  }

  // Otherwise the + in `D0 -> K- + pi+` would be a third daughter.
  name = input.text_since(start)
  if not name.chars.any(c => unicode.is_letter(c) or unicode.is_digit(c)) {
    fail input.error_at(start, "a name needs a letter or a digit")
  }

  name
}

// Returns whether the text is one name and nothing else, not even a space or a comment.
pub fn is_one_name(text: Str) -> Bool {
  var input = scan.new(text)
  name = read_name(edit input) catch _ { return false }
  name == text
}

// Reads an event, whose particles get their ids in the order that they're written.
pub fn parse_event(text: Str) -> Event fails scan.ParseError {
  var input = new_scanner(text)
  var event = Event.new(read_name(edit input))
  if skip_to_token(edit input) is none { return event }
  expect_token(edit input, arrow)

  // The particles whose brackets are open. A list in place of recursion allows any depth.
  var open = List<ParticleId>()
  loop {
    has_decay = eat_token(edit input, "[")
    id = event.add_daughter(open.last() else decays.root, read_name(edit input))
    if has_decay {
      expect_token(edit input, arrow)
      open.push(id)
      continue
    }

    while is_at_decay_end(edit input) {
      if open.pop() is none {
        expect_end(edit input)
        return event
      }

      expect_token(edit input, "]")
    }
  }
}

fn is_at_decay_end(edit input: Scanner) -> Bool { skip_to_token(edit input) is none | some(']') }

// Reads a pattern. It's written like an event, but an arrow may be `=>`, and a list of daughters
// may end with `...`, or with `... only` and some names.
pub fn parse_pattern(text: Str) -> Pattern fails scan.ParseError {
  var input = new_scanner(text)
  name = read_name(edit input)
  if skip_to_token(edit input) is none { return Pattern { name } }

  pattern = read_decay(edit input, name) catch TooDeep(_) {
    fail input.error("decays are nested more than {max_pattern_depth} deep")
  }

  expect_end(edit input)
  pattern
}

// Reads the arrow and the daughters that follow a parent's name.
fn read_decay(edit input: Scanner, name: Str) -> Pattern {
  max_depth max_pattern_depth

  may_pass_through = eat_token(edit input, deep_arrow)
  if not may_pass_through { expect_token(edit input, arrow) }
  var daughters = List<Pattern>()
  loop {
    if eat_token(edit input, "[") {
      daughter_name = read_name(edit input)
      daughters.push(read_decay(edit input, daughter_name))
      expect_token(edit input, "]")
    } else {
      daughters.push(Pattern { name: read_name(edit input) })
    }

    allows_extras = eat_token(edit input, ellipsis)
    if allows_extras or is_at_decay_end(edit input) {
      only = if allows_extras { read_only_names(edit input) } else { [] }
      return Pattern { name, daughters, allows_extras, may_pass_through, only }
    }
  }
}

// Reads `only` and the names that follow it, if that's the next word.
fn read_only_names(edit input: Scanner) -> List<Text> {
  var ahead = copy input
  word = read_name(edit ahead) catch _ { return [] }
  if word != only_word { return [] }

  expect_token(edit input, only_word)
  var names: List<Text> = [read_name(edit input)]
  while not is_at_decay_end(edit input) { names.push(read_name(edit input)) }
  names
}

fn arrow_for(may_pass_through: Bool) -> Str {
  if may_pass_through { deep_arrow } else { arrow }
}

// Writes a pattern as `parse_pattern` reads it.
pub fn format_pattern(pattern: Pattern) -> Text {
  if pattern.daughters.is_empty() { return pattern.name }

  var text = "{pattern.name} {arrow_for(pattern.may_pass_through)}"
  for daughter in pattern.daughters {
    inner = format_pattern(daughter)
    text.add(if daughter.daughters.is_empty() { " {inner}" } else { " [{inner}]" })
  }

  if pattern.allows_extras { text.add(" {ellipsis}") }
  if not pattern.only.is_empty() { text.add(" {only_word} {pattern.only.join(" ")}") }
  text
}

// Writes the matched particles with their ids, and then any that they pass through, as in
// `D0#0 => K-#4 pi+#2 pi0#3 via rho+#1`.
pub fn format_placement(event: Event, placement: Placement) -> Text {
  var text = format_places(event, placement)
  passed = placement.passed_through(event)
  if not passed.is_empty() { text.add(" via") }
  for id in passed { text.add(" {format_particle(event, id)}") }
  text
}

fn format_particle(event: Event, id: ParticleId) -> Text { "{event.particles[id].name}#{id}" }

fn format_places(event: Event, placement: Placement) -> Text {
  var text = format_particle(event, placement.particle)
  if not placement.daughters.is_empty() { text.add(" {arrow_for(placement.may_pass_through)}") }
  for daughter in placement.daughters {
    inner = format_places(event, daughter)
    text.add(if daughter.daughters.is_empty() { " {inner}" } else { " [{inner}]" })
  }

  text
}

// Reads a table of antiparticles, which has a line such as `pi+ pi-` or `pi0 pi0` for each pair.
pub fn parse_table(text: Str) -> Table fails scan.ParseError {
  var table = Table.new()
  for index, line in text.trim_prefix("\u{feff}").lines() {
    if is_blank(line) { continue }
    read_pair(edit table, line) catch e { fail scan.ParseError { ..e, line: index + 1 } }
  }

  table
}

fn read_pair(edit table: Table, line: Str) {
  var input = new_scanner(line)
  first = read_name(edit input)
  second = read_name(edit input)
  expect_end(edit input)
  table.pair(first, second) catch e { fail input.error_at(0, e.text()) }
}
