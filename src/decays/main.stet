// decays EVENTS PATTERN... [--conjugate TABLE] [--stable NAME]... [--counts] [--total]
import cli
import decays { Counts, Event, Pool, Search, Table }
import io
import system
import unicode
import decays/notation
import ./watchlists { Watchlist }

// Finds decay patterns, such as 'D*+ -> [D0 -> K- pi+ ...] pi+', in a file that has one event on
// each line. `...` allows extra daughters, and `... only gamma` just those named. `=>` in place of
// `->` lets the daughters lie at any depth.
data Options {
  events: cli.FileOrDash,
  patterns: Patterns,
  conjugate: cli.File?,  // also find charge conjugates, by this table of antiparticles
  stable: List<Text>,    // a particle that `=>` never passes through
  counts: Bool,          // print only the counts
  total: Bool,           // end the counts with a row for all the patterns together
}

type Patterns = List<Text> where it.size > 0

Options is cli.Cli {
  events as "EVENTS",
  patterns as "PATTERN",
  conjugate as "-c --conjugate TABLE",
  stable as "--stable NAME"
}

// Counts are only made once the whole file has been read, with no line, pattern, table or stable
// name refused.
claim before summary(_, _, _) {
  io.Reader.each_line returned _
    and read_event never failed
    and read_table never failed
    and check_stable returned _
    and read_queries returned _
    and notation.parse_pattern never failed
    and notation.parse_table never failed
    and Search.with_conjugate never failed
}

// A run that prints no counts gives no warnings.
claim before warn_of_missing_names(_) { summary called and io.with_stdout returned _ }

// A mistake in a pattern, the table, a stable name or an event.
type BadInput { message: Text }

type Query { search: Search, counts: Counts = Counts {} }

// The counts of all the patterns together. The current event's matches wait in `pool`.
type Total { counts: Counts = Counts {}, pool: Pool = Pool.new() }

fn Total.end_event(edit self) { @counts.add(replace(edit @pool, Pool.new()).counts()) }

fn not_utf8(file_name: Str, line_number: Int) -> BadInput {
  BadInput { message: "{file_name}:{line_number}: this isn't UTF-8" }
}

fn read_table(file: cli.File) -> Table {
  bytes = io.read(file.path())
  text = bytes.utf8() else {
    index = bytes.split('\n').list().find_where(line => line.utf8() is none)
      else panic("lines of UTF-8 join to make UTF-8")
    fail not_utf8(file.text(), index + 1)
  }

  notation.parse_table(text) catch e {
    fail BadInput { message: "{file.text()}:{e.line}:{e.column}: {e.message}" }
  }
}

fn check_stable(names: [Text], table: Table?) {
  for name in names {
    if not notation.is_one_name(name) {
      fail BadInput { message: "--stable: `{name}` isn't one particle's name" }
    }

    pairs = table else continue
    _ = pairs.partner_of(name) catch e { fail BadInput { message: "--stable: {e}" } }
  }
}

fn new_search(text: Str, table: Table?, stable: [Text]) -> Search {
  pattern = notation.parse_pattern(text)
  if table is some(pairs) {
    Search.with_conjugate(pattern, pairs, stable)
  } else {
    Search.new(pattern, stable)
  }
}

fn read_queries(patterns: [Text], table: Table?, stable: [Text]) -> List<Query> {
  var queries = List<Query>()
  for index, text in patterns {
    search = new_search(text, table, stable) catch e {
      fail BadInput { message: "pattern {index + 1}: {e}" }
    }

    queries.push(Query { search })
  }

  queries
}

// Returns none for a blank line or a comment.
fn read_event(line: [u8], file_name: Str, line_number: Int) -> Event? {
  claim if succeeds {
    line.utf8() is some(text) and match result {
      none => notation.is_blank(text)
      some(event) => notation.parse_event(text) == event
    }
  }

  text = line.utf8() else fail not_utf8(file_name, line_number)
  if notation.is_blank(text) { return none }
  notation.parse_event(text) catch e {
    fail BadInput { message: "{file_name}:{line_number}:{e.column}: {e.message}" }
  }
}

fn row(counts: Counts, label: Str) -> List<Text> {
  Counts { matches, conjugates, decays, events } = counts
  ["{matches}", "{conjugates}", "{decays}", "{events}", label]
}

fn summary(event_count: Int, queries: [Query], total: Total?) -> Text {
  var rows: List<List<Text>> = [["matches", "conjugates", "decays", "events", "pattern"]]
  for index, query in queries {
    pattern = notation.format_pattern(query.search.pattern)
    rows.push(row(query.counts, "{index + 1}: {pattern}"))
  }

  if total is some(all) { rows.push(row(all.counts, "total")) }

  "events read: {event_count}\n{unicode.format_table(rows, [:right, :right, :right, :right, :left])}"
}

// Searches each event in the file, and prints the matches and then the counts.
fn search_events(
  options: Options,
  edit queries: List<Query>,
  edit watchlist: Watchlist,
  print: fn([u8]) fails io.Error,
) {
  claim if succeeds { summary called }

  var line_number = 0, event_count = 0
  var total: Total? = if options.total { Total {} } else { none }
  io.reader_or_stdin(options.events.path()).each_line(line => {
    line_number += 1
    event = read_event(line, options.events.text(), line_number) else return
    event_count += 1
    watchlist.cross_off(event)
    for index, edit query in queries {
      matches = query.counts.find_and_add(query.search, event)
      if edit total is some(all) { all.pool.add(matches) }
      if options.counts { continue }

      for found in matches {
        particles = notation.format_placement(event, found.placement)
        mark = if found.is_conjugate { " (conjugate)" } else { "" }
        print("line {line_number}, pattern {index + 1}{mark}: {particles}\n")
      }
    }

    if edit total is some(all) { all.end_event() }
  })

  print(summary(event_count, queries, total))
}

fn warn_of_missing_names(watchlist: Watchlist) {
  for index in 0..watchlist.patterns.size {
    warn_of(watchlist, :pattern(index), "pattern {index + 1}")
  }

  warn_of(watchlist, :stable, "--stable")
}

fn warn_of(watchlist: Watchlist, source: watchlists.Source, label: Str) {
  for name in watchlist.missing(source) {
    var warning = "decays: warning: {label}: {name} is in no event"
    if watchlist.seen_partner(name) is some(partner) {
      warning.add(", though its antiparticle {partner} is")
    }

    Log.line(system.unquoted_line(warning))
  }
}

fn run(options: Options) {
  table = options.conjugate.map(file => read_table(file))
  check_stable(options.stable, table)
  var queries = read_queries(options.patterns, table, options.stable)
  var watchlist = Watchlist.new(queries.map(query => query.search.pattern), table, options.stable)
  io.with_stdout(print => search_events(options, edit queries, edit watchlist, print))
  warn_of_missing_names(watchlist)
}

fn main() -> u8 {
  claim if warn_of_missing_names called { result == 0 }

  options = cli.read<Options>("decays", reject_repeats: true) catch e { return cli.report(e) }
  run(options) catch e {
    return match e {
      BadInput(bad) => io.report(1, "decays: {system.unquoted_line(bad.message)}")
      io.Error(reason) => io.report(2, "decays: {reason}")
    }
  }

  0
}
