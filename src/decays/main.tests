// These tests run the real main on a simulated machine.
import random
import server/scenarios { CommandResult, run_command, write_file }
import /src/generators
import /src/model

const example_events: [u8] = embed "../../examples/events.txt"
const example_table: [u8] = embed "../../examples/antiparticles.txt"

fn with_tool(scene: fn()) {
  scenarios.run(main, autostart: false, () => {
    write_file("events", example_events)
    write_file("table", example_table)
    scene()
  })
}

fn refusal(message: Str, exit_code: u8 = 1) -> CommandResult {
  CommandResult { exit_code, stderr: "decays: {message}\n" }
}

fn warnings(pattern_number: Int, names: [Text]) -> Text {
  names.map(name => "decays: warning: pattern {pattern_number}: {name} is in no event\n").join("")
}

test "matches are printed, and then counts" with scenarios {
  expected = """
    line 2, pattern 1: D*+#1 -> [D0#2 -> K-#3 pi+#4] pi+#5
    line 3, pattern 1 (conjugate): D*-#1 -> [anti-D0#3 -> K+#5 pi-#4] pi-#2
    line 3, pattern 2: K_S0#7 -> pi+#9 pi-#8
    line 4, pattern 2: K_S0#6 -> pi+#7 pi-#8
    events read: 4
    matches  conjugates  decays  events  pattern
          2           1       2       2  1: D*+ -> [D0 -> K- pi+] pi+
          2           0       2       2  2: K_S0 -> pi+ pi-

    """
  with_tool(() => {
    expect run_command("events -c table 'D*+ -> [D0 -> K- pi+] pi+' 'K_S0->pi+ pi-'")
      == CommandResult { stdout: expected }
  })
}

test "--counts leaves out the matches, and conjugates are only found on request" with scenarios {
  expected = """
    events read: 4
    matches  conjugates  decays  events  pattern
          1           0       1       1  1: D0 -> K- pi+
          2           0       1       1  2: D- -> pi- ...
          5           0       5       3  3: pi+

    """
  with_tool(() => {
    expect run_command("--counts - 'D0 -> K- pi+' 'D- -> pi- ...' pi+", input: example_events)
      == CommandResult { stdout: expected }
  })
}

test "one decay can hold two matches, and counts once in the decays column" with scenarios {
  input = "K_S0 -> [pi0 -> gamma gamma] [pi0 -> gamma gamma]\n"
  expected = """
    events read: 1
    matches  conjugates  decays  events  pattern
          2           0       1       1  1: K_S0 -> pi0 [pi0 -> gamma gamma]

    """
  with_tool(() => {
    expect run_command("--counts - 'K_S0 -> pi0 [pi0 -> gamma gamma]'", input: input)
      == CommandResult { stdout: expected }
  })
}

test "an empty file has counts of zero" with scenarios {
  expected = """
    events read: 0
    matches  conjugates  decays  events  pattern
          0           0       0       0  1: Z

    """
  with_tool(() => {
    expect run_command("- Z") == CommandResult { stdout: expected, stderr: warnings(1, ["Z"]) }
  })
}

// Returns each row's four counts, from a run that has to have succeeded.
fn counts_in(outcome: CommandResult) -> List<Text> {
  expect outcome.exit_code == 0
  (_, rows) = outcome.stdout.cut_text("events  pattern\n")
  (rows else "").lines().map(row => row.words().list()[..4].join(" "))
}

test "names that are in no event are warned of by pattern, as they're written, once each"
    with scenarios {
  patterns = "'D0->K-pi+' 'D0 -> K- pi+' 'K_S0 -> pi0 [pi0 -> gamma gamma]' 'D0 -> pi0 ...'"
  with_tool(() => {
    outcome = run_command("--counts - {patterns}", input: "D0 -> K- pi+ # no pi0\n")
    expect counts_in(outcome) == ["0 0 0 0", "1 0 1 1", "0 0 0 0", "0 0 0 0"]
    expect outcome.stderr
      == warnings(1, ["K-pi+"]) + warnings(3, ["K_S0", "pi0", "gamma"]) + warnings(4, ["pi0"])
  })
}

test "with --conjugate, a warning says if the name's antiparticle is in some event" with scenarios {
  input = "B0 -> [anti-D0 -> K+ pi-] pi0\n"
  patterns = "'D0 -> K- pi+' 'D0 -> K- mu+ ...'"
  with_tool(() => {
    both = run_command("-c table - {patterns}", input: input)
    expect counts_in(both) == ["1 1 1 1", "0 0 0 0"]
    halves = ["pattern 1", "pattern 2"].map(source => {
      half_warning(source, "D0", "anti-D0") + half_warning(source, "K-", "K+")
    })

    expect both.stderr
      == halves[0] + half_warning("pattern 1", "pi+", "pi-") + halves[1] + warnings(2, ["mu+"])

    plain = run_command("- {patterns}", input: input)
    expect counts_in(plain) == ["0 0 0 0", "0 0 0 0"]
    expect plain.stderr == warnings(1, ["D0", "K-", "pi+"]) + warnings(2, ["D0", "K-", "mu+"])
  })
}

// The warning for a pair of which the events have just one.
fn half_warning(source: Str, absent: Str, present: Str) -> Text {
  "decays: warning: {source}: {absent} is in no event, though its antiparticle {present} is\n"
}

test "an antiparticle that the events spell differently is warned of, whichever is written"
    with scenarios {
  patterns = "'D0 -> K- pi+' 'anti-D0 -> K+ pi-'"
  input = "D0 -> K- pi+\nD0bar -> K+ pi-\n"
  with_tool(() => {
    both = run_command("-c table - {patterns}", input: input)
    expect counts_in(both) == ["1 0 1 1", "1 1 1 1"]
    expect both.stderr
      == half_warning("pattern 1", "anti-D0", "D0") + half_warning("pattern 2", "anti-D0", "D0")

    expect run_command("- {patterns}", input: input).stderr == warnings(2, ["anti-D0"])

    mended = run_command("-c table - {patterns}", input: input.replace("D0bar", "anti-D0"))
    expect counts_in(mended) == ["2 1 2 2", "2 1 2 2"] and mended.stderr == ""
  })
}

test "half of a pair is warned of once, where the first of the two is written" with scenarios {
  patterns = "'D0 -> K- mu+ ... only pi0' 'B0 => pi+ pi- pi0 mu+ mu- ...'"
  with_tool(() => {
    outcome = run_command("-c table - {patterns}", input: "B0 -> [anti-D0 -> K+ pi-] pi0\n")
    expect counts_in(outcome) == ["0 0 0 0", "0 0 0 0"]
    expect outcome.stderr
      == half_warning("pattern 1", "D0", "anti-D0")
        + half_warning("pattern 1", "K-", "K+")
        + warnings(1, ["mu+"])
        + half_warning("pattern 2", "anti-B0", "B0")
        + half_warning("pattern 2", "pi+", "pi-")
        + warnings(2, ["mu+", "mu-"])
  })
}

test "half of a stable pair is warned of once" with scenarios {
  input = "B0 -> [Dm -> K+ pi- pi-] pi+\nanti-B0 -> [D+ -> K- pi+ pi+] pi-\n"
  stable = each("--stable D+ --stable D-", "--stable D+", "--stable D-")
  with_tool(() => {
    outcome = run_command("-c table {stable} --stable K_S0 - 'B0 => K+ pi- pi- pi+'", input: input)
    expect counts_in(outcome) == ["1 0 1 1"]
    expect outcome.stderr == half_warning("--stable", "D-", "D+") + stable_warnings(["K_S0"])
  })
}

test "a pattern's names needn't be in the same event, and an empty file has none" with scenarios {
  with_tool(() => {
    apart = run_command("- 'D0 -> pi0 pi0'", input: "D0 -> K- pi+\npi0\n")
    expect counts_in(apart) == ["0 0 0 0"] and apart.stderr == ""

    empty = run_command("- 'D0 -> pi0 pi0'")
    expect counts_in(empty) == ["0 0 0 0"] and empty.stdout.starts_with("events read: 0\n")
    expect empty.stderr == warnings(1, ["D0", "pi0"])
  })
}

test "a warning gives the name just as the pattern has it" with scenarios {
  name: Text = each("K−", "π⁺", `\bar{K}`, `{"K"}`, "K".repeat(5000))
  with_tool(() => {
    expect run_command("events '{name}'").stderr == warnings(1, [name])
  })
}

fn matches_in(outcome: CommandResult) -> List<Text> {
  outcome.stdout.lines().filter(line => line.starts_with("line ")).map(line => "{line}")
}

test "a final state is found through resonances and radiated photons" with scenarios {
  input = """
    D0 -> K- pi+ pi0
    D0 -> [rho+ -> [pi0 -> gamma gamma] pi+] K-
    anti-D0 -> [K*+ -> K+ pi0 gamma] pi- gamma
    """
  expected = """
    line 1, pattern 1: D0#0 => K-#1 pi+#2 pi0#3
    line 2, pattern 1: D0#0 => K-#6 pi+#5 pi0#2 via rho+#1
    line 3, pattern 1 (conjugate): anti-D0#0 => K+#2 pi-#5 pi0#3 via K*+#1
    events read: 3
    matches  conjugates  decays  events  pattern
          3           1       3       3  1: D0 => K- pi+ pi0 ... only gamma

    """
  with_tool(() => {
    expect counts_in(run_command("-c table - 'D0 -> K- pi+ pi0' 'D0=>K- pi+ pi0'", input: input))
      == ["1 0 1 1", "2 0 2 2"]
    expect run_command("-c table - 'D0 => K- pi+ pi0 ... only gamma'", input: input)
      == CommandResult { stdout: expected }
  })
}

test "an extra pi0 is never two extra photons" with scenarios {
  input = "D0 -> K- pi+\nD0 -> gamma K- pi+ [gamma -> e+ e-]\nD0 -> K- pi+ [pi0 -> gamma gamma]\n"
  (pattern, counts, lines) = each(
    ("D0 -> K- pi+ ... only gamma", "2 0 2 2", "1 2"),
    ("D0 => K- pi+ ... only gamma", "2 0 2 2", "1 2"),
    ("D0 => K- pi+ ...", "3 0 3 3", "1 2 3"),
    ("D0 => K- pi+ gamma gamma", "2 0 2 2", "2 3"),
    ("D0 -> K- pi+ gamma ... only gamma", "2 0 1 1", "2 2"),
  )
  with_tool(() => {
    outcome = run_command("- '{pattern}'", input: input)
    expect counts_in(outcome) == [counts]
    expect matches_in(outcome).map(line => "{line[5..6]}").join(" ") == lines
  })
}

test "no daughter of a decay lies below another" with scenarios {
  input = "B0 -> [rho+ -> pi+ pi0] pi-\nB0 -> [rho+ -> pi+ pi0] [rho- -> pi- pi0]\n"
  patterns = "'B0 => rho+ pi0 ...' 'B0 => [rho+ -> pi+ pi0] pi+ ...' 'B0 => pi0 ...'"
  with_tool(() => {
    outcome = run_command("- {patterns}", input: input)
    expect counts_in(outcome) == ["1 0 1 1", "0 0 0 0", "3 0 2 2"]
    expect matches_in(outcome).has("line 2, pattern 1: B0#0 => rho+#1 pi0#6 via rho-#4")
  })
}

test "`=>` stops at a copy of the parent, and with --conjugate at its antiparticle" with scenarios {
  input = "B0 -> [B0 -> J/psi K_S0]\nB0 -> [anti-B0 -> J/psi K_S0]\n"
  copied: Text = "line 1, pattern 1: B0#1 => J/psi#2 K_S0#3"
  with_tool(() => {
    plain = run_command("- 'B0 => J/psi K_S0'", input: input)
    expect counts_in(plain) == ["2 0 2 2"]
    expect matches_in(plain) == [copied, "line 2, pattern 1: B0#0 => J/psi#2 K_S0#3 via anti-B0#1"]

    both = run_command("-c table - 'B0 => J/psi K_S0'", input: input)
    expect counts_in(both) == ["2 1 2 2"]
    expect matches_in(both)
      == [copied, "line 2, pattern 1 (conjugate): anti-B0#1 => J/psi#2 K_S0#3"]
  })
}

test "the names after `only` are conjugated and warned of" with scenarios {
  input = """
    D*- -> [anti-D0 -> [K*+ -> K+ pi0] pi-] pi-
    D*- -> [anti-D0 -> K+ pi- pi- pi+] pi-
    D*- -> [anti-D0 -> K+ pi-] pi- pi0
    """
  with_tool(() => {
    outcome = run_command("-c table - 'D*+ -> [D0 => K- ... only pi+ pi0 gamma] pi+'", input: input)
    expect counts_in(outcome) == ["1 1 1 1"]
    expect outcome.stderr
      == half_warning("pattern 1", "D*+", "D*-")
        + half_warning("pattern 1", "D0", "anti-D0")
        + half_warning("pattern 1", "K-", "K+")
        + warnings(1, ["gamma"])
    expect matches_in(outcome)
      == ["line 1, pattern 1 (conjugate): D*-#0 -> [anti-D0#1 => K+#3] pi-#6 via K*+#2"]
  })
}

test "a particle may be called `only`" with scenarios {
  with_tool(() => {
    expect counts_in(run_command("- 'only -> only ... only only'", input: "only -> only only\n"))
      == ["2 0 1 1"]
  })
}

test "a misplaced `=>` or `only` gives no counts" with scenarios {
  (arguments, input) = each(
    ("'D0 => ...'", ""),
    ("'D0 -> K- ... only'", ""),
    ("'D0 -> K- ... pi+'", ""),
    ("'D0 -> K- ... only gamma ...'", ""),
    ("'D0 -> K- ... only [pi0 -> gamma gamma]'", ""),
    ("-c table 'D0 -> K- ... only eta'", ""),
    ("D0", "D0 => K- pi+\n"),
    ("D0", "D0=>K-\n"),
  )
  with_tool(() => {
    outcome = run_command("- {arguments}", input: input)
    expect outcome.exit_code == 1 and outcome.stdout == ""
  })
}

test "a stable particle isn't passed through, but can fill a place or have its own decay"
    with scenarios {
  input = "D+ -> [K_S0 -> pi+ pi-] pi+\nD+ -> [rho0 -> pi+ pi-] pi+\n"
  patterns = "'D+ => pi+ pi+ pi-' 'D+ -> [K_S0 => pi+ pi-] pi+' 'D+ => pi+ ... only K_S0'"
  with_tool(() => {
    plain = run_command("- {patterns}", input: input)
    expect counts_in(plain) == ["2 0 2 2", "1 0 1 1", "1 0 1 1"]

    stable = run_command("--stable K_S0 - {patterns}", input: input)
    expect counts_in(stable) == ["1 0 1 1", "1 0 1 1", "1 0 1 1"] and stable.stderr == ""
    expect stable.stdout.contains("line 2, pattern 1: D+#0 => pi+#2 pi+#4 pi-#3 via rho0#1\n")

    expect run_command("--stable KS0 --stable KS0 - {patterns}", input: input)
      == CommandResult { ..plain, stderr: "decays: warning: --stable: KS0 is in no event\n" }
  })
}

fn stable_warnings(names: [Text]) -> Text {
  names.map(name => "decays: warning: --stable: {name} is in no event\n").join("")
}

test "with --conjugate, a stable particle's antiparticle is stable too" with scenarios {
  arguments = "--stable D+ - 'B0 => K+ pi- pi- pi+'"
  input = "B0 -> [D- -> K+ pi- pi-] pi+\n"
  with_tool(() => {
    plain = run_command(arguments, input: input)
    expect counts_in(plain) == ["1 0 1 1"] and plain.stderr == stable_warnings(["D+"])

    both = run_command("-c table {arguments}", input: input)
    expect counts_in(both) == ["0 0 0 0"]
    expect both.stderr
      == half_warning("pattern 1", "anti-B0", "B0")
        + half_warning("pattern 1", "K-", "K+")
        + half_warning("--stable", "D+", "D-")
  })
}

test "stable names are warned of after the patterns' names, in the order given" with scenarios {
  with_tool(() => {
    expect run_command(
      "--stable z --stable pi+ events a --stable -311 --stable a --stable z"
    ).stderr == warnings(1, ["a"]) + stable_warnings(["z", "-311", "a"])
  })
}

test "a stable value that isn't one name, or isn't in the table, is refused" with scenarios {
  value = each("K_S0 pi0", "", " K_S0", "K_S0 # long", "#pi0", "a=>b", "a->b", "+", "[a]")
  with_tool(() => {
    expect run_command("events pi+ --stable pi0 --stable '{value}'")
      == refusal("--stable: `{value}` isn't one particle's name")
    expect run_command("events pi+ -c table --stable eta")
      == refusal("--stable: eta isn't in the table of antiparticles")
  })
}

test "--total adds a row, in which an event with two modes is one event" with scenarios {
  input = """
    J/psi -> e+ e-
    J/psi -> mu- mu+
    X -> [J/psi -> mu+ mu-] [J/psi -> e- e+]
    J/psi -> pi+ pi- pi0
    """
  rows = """
    events read: 4
    matches  conjugates  decays  events  pattern
          2           0       2       2  1: J/psi -> e+ e-
          2           0       2       2  2: J/psi -> mu+ mu-

    """
  total = "      4           0       4       3  total\n"
  (electrons, muons) = ("'J/psi -> e+ e-'", "'J/psi -> mu+ mu-'")
  with_tool(() => {
    expect run_command("--total --counts - {electrons} {muons}", input: input)
      == CommandResult { stdout: rows + total }
    expect run_command("--counts - {electrons} {muons}", input: input)
      == CommandResult { stdout: rows }

    swapped = run_command("--total --counts - {muons} {electrons}", input: input)
    expect swapped.stdout.ends_with(total)
  })
}

test "the total follows all that's printed without it" with scenarios {
  arguments = "events -c table 'D*+ -> [D0 -> K- pi+] pi+' 'K_S0 -> pi+ pi-'"
  with_tool(() => {
    plain = run_command(arguments)
    expect run_command("{arguments} --total")
      == CommandResult { stdout: plain.stdout + "      4           1       4       3  total\n" }
  })
}

test "the total has each pattern's conjugates, from a file or standard input" with scenarios {
  events = """
    D0 -> K- pi+
    anti-D0 -> K+ [rho- -> pi- pi0] gamma
    X -> [D0 -> K- pi+ pi0] [anti-D0 -> pi- K+]
    """
  arguments = "--total -c table 'D0 -> K- pi+' 'D0 => K- pi+ pi0 ... only gamma'"
  with_tool(() => {
    write_file("events", events)
    from_file = run_command("events {arguments}")
    expect counts_in(from_file) == ["2 1 2 2", "2 1 2 2", "4 2 4 3"]
    expect run_command("- {arguments}", input: events) == from_file
  })
}

test "a decay with two matches is one decay in the total, even of one pattern" with scenarios {
  input = "B0 -> pi+ pi+ pi- pi-\nB0 -> K+ K-\n"
  with_tool(() => {
    expect counts_in(run_command("--total - 'B0 -> pi+ ...'", input: input))
      == ["2 0 1 1", "2 0 1 1"]
    expect counts_in(run_command("--total - 'B0 -> pi+ ...' 'B0 -> K+ K-'", input: input))
      == ["2 0 1 1", "1 0 1 1", "3 0 2 2"]
  })
}

test "the total leaves out what --stable does" with scenarios {
  input = "D+ -> [K_S0 -> pi+ pi-] pi+\nD+ -> [rho0 -> pi+ pi-] pi+\nD+ -> K- pi+ pi+\n"
  arguments = "--total - 'D+ => pi+ pi+ pi-' 'D+ => K- pi+ pi+'"
  with_tool(() => {
    expect counts_in(run_command(arguments, input: input)) == ["2 0 2 2", "1 0 1 1", "3 0 3 3"]
    expect counts_in(run_command("--stable K_S0 {arguments}", input: input))
      == ["1 0 1 1", "1 0 1 1", "2 0 2 2"]
  })
}

test "an empty file has a total, which a pattern called `total` can be told from" with scenarios {
  expected = """
    events read: 0
    matches  conjugates  decays  events  pattern
          0           0       0       0  1: total
          0           0       0       0  2: pi0
          0           0       0       0  total

    """
  with_tool(() => {
    expect run_command("- --total total pi0")
      == CommandResult { stdout: expected, stderr: warnings(1, ["total"]) + warnings(2, ["pi0"]) }
  })
}

test "a run that prints no counts prints no total" with scenarios {
  with_tool(() => {
    expect run_command("--total --counts - D0", input: "D0 -> K- pi+\nD0 -> [K- pi+\n")
      == refusal("-:2:11: expected `->`")

    with_value = run_command("--total=2 events D0")
    expect with_value.exit_code == 2 and with_value.stdout == ""
  })
}

test "a bad event stops the run, with no counts" with scenarios {
  with_tool(() => {
    expect run_command("- Z", input: "Z\r\n\r\nZ -> [a -> b\r\nZ")
      == CommandResult { ..refusal("-:3:13: expected `]`"), stdout: "line 1, pattern 1: Z#0\n" }
    expect run_command("- Z", input: [0xff]) == refusal("-:1: this isn't UTF-8")
  })
}

test "a file whose lines end with bare carriage returns is refused" with scenarios {
  with_tool(() => {
    expect run_command("- D0", input: "# run 7\rD0 -> K- pi+\rD0 -> K- pi+\r")
      == refusal("-:1:8: a line has to end with LF or CR LF")
    expect run_command("- D0", input: "D0 -> K- pi+\rD0\r")
      == refusal("-:1:13: a line has to end with LF or CR LF")
  })
}

test "a typeset mark or a plus sign isn't taken for a particle" with scenarios {
  typeset = "write an arrow as `->`, and an ellipsis as `...`"
  with_tool(() => {
    expect run_command("- 'B+ -> K- ...'", input: "B+ -> D0 → K- pi+\n")
      == refusal("-:1:10: {typeset}")
    expect run_command("events 'J/psi -> mu+ mu- …'")
      == refusal("pattern 1: {typeset}, on line 1, column 18")
    expect run_command("events 'D0 -> K- + pi+'")
      == refusal("pattern 1: a name needs a letter or a digit, on line 1, column 10")
  })
}

test "a particle that is written with a # isn't taken for a comment" with scenarios {
  unspaced = "a name can't have a #, and a comment needs a space after it"
  with_tool(() => {
    expect run_command("- 'J/psi -> mu+ mu- #gamma'", input: "J/psi -> mu+ mu-\n")
      == refusal("pattern 1: {unspaced}, on line 1, column 18")
    expect run_command("- 'D0 -> K- pi+' B0", input: "D0 -> K- pi+\nD0 -> K- pi+ #pi0\n")
      == CommandResult {
        ..refusal("-:2:14: {unspaced}"),
        stdout: "line 1, pattern 1: D0#0 -> K-#1 pi+#2\n",
      }
  })
}

test "a # starts a comment at the start of a line, or before a space or the line's end"
    with scenarios {
  lines = ["#run 7", "  #D0 -> K- pi+", "D0 -> K- pi+ # was #pi+", "D0 -> pi+ K- #", ""]
  input = lines.join(each("\n", "\r\n"))
  expected = """
    line 3, pattern 1: D0#0 -> K-#1 pi+#2
    line 4, pattern 1: D0#0 -> K-#2 pi+#1
    events read: 2
    matches  conjugates  decays  events  pattern
          2           0       2       2  1: D0 -> K- pi+

    """
  with_tool(() => {
    expect run_command("- 'D0 -> K- pi+ # signal'", input: input)
      == CommandResult { stdout: expected }
  })
}

test "a read that fails part of the way through a file gives no counts" with scenarios {
  set_time_limit(120s)
  with_tool(() => {
    write_file("events", "Z # {"padding ".repeat(5000)}\n".repeat(8))
    whole = run_command("events Z")
    expect whole.exit_code == 0 and whole.stdout.contains("events read: 8\n")

    var cut_short = 0
    for call in 0..16 {
      scenarios.main_host().edit_disk((edit disk) => disk.failing_calls = [call])
      outcome = run_command("events Z")
      if outcome == whole { continue }

      expect outcome.exit_code == 2 and not outcome.stdout.contains("events read")
      if not outcome.stdout.is_empty() { cut_short += 1 }
    }

    expect cut_short > 0
  })
}

test "a bad pattern or table is refused before any event is read" with scenarios {
  with_tool(() => {
    expect run_command("events pi+ 'Z ->'")
      == refusal("pattern 2: expected a particle's name, on line 1, column 5")
    expect run_command("events -c table pi+ 'J/psi -> e+ e-'")
      == refusal("pattern 2: e+ isn't in the table of antiparticles")

    write_file("table", "pi+ pi-\npi+ pi+")
    expect run_command("events -c table pi+")
      == refusal("table:2:1: pi+ is already paired with pi-")
  })
}

test "a table that isn't UTF-8 is refused as an event file is, with the line" with scenarios {
  with_tool(() => {
    write_file("table", concat(["pi+ pi-\n# 0.5 ", [0xb5], "m\n"]))
    expect run_command("events -c table pi+") == refusal("table:2: this isn't UTF-8")
  })
}

test "whatever is wrong with a line of either file, the run exits with 1 and names that line" (
  damage: List<u8>,
) with scenarios {
  (arguments, good_line) = each(("file g", "g -> g\n"), ("events -c file g", "g g\n"))
  with_tool(() => {
    write_file("file", concat([good_line, damage.replace("\n", " "), "\n", good_line]))
    outcome = run_command("--counts {arguments}")
    if outcome.exit_code != 0 or damage.utf8() is none {
      expect outcome.exit_code == 1 and outcome.stdout.is_empty()
      expect outcome.stderr.starts_with("decays: file:2:")
    }
  })
}

test "a missing file or argument exits with 2" with scenarios {
  with_tool(() => {
    expect run_command("x Z") == refusal("\"x\": no such file or folder", 2)
    expect run_command("events -c x Z") == refusal("\"x\": no such file or folder", 2)
    expect run_command("events").exit_code == 2
  })
}

test "a second table is refused, even if it's the same one or the first doesn't exist"
    with scenarios {
  tables = each(
    "--conjugate table --conjugate table",
    "-c table --conjugate=other",
    "--conjugate absent -c table",
    "-ctable -cother",
  )
  with_tool(() => {
    write_file("other", "D0 D0\nK+ K-\npi+ pi-\n")
    expect run_command("events 'D0 -> K- pi+' {tables}")
      == refusal("--conjugate was given twice (see --help)", 2)
  })
}

test "--counts and --total may be repeated" with scenarios {
  with_tool(() => {
    outcome = run_command("events 'D0 -> K- pi+' -c table --counts --counts --total --total")
    expect counts_in(outcome) == ["2 1 2 2", "2 1 2 2"] and outcome.stderr == ""
  })
}

// Writes each event on a line of its own, among comments and blank lines, with mixed line ends.
fn random_layout(events: [Text], edit rng: random.Rng) -> Text {
  fillers = ["", "", "\n", " \t\r\n", "# n -> a+ a-\n"]
  ends = ["\n", "\r\n", " # n -> n\n"]
  var text = if rng.chance(0.2) { "\u{feff}" } else { "" }
  for index, event in events {
    text.add("{fillers[rng.below(fillers.size)]}{event}")
    if index < events.size - 1 or rng.chance(0.5) { text.add(ends[rng.below(ends.size)]) }
  }

  text
}

test "the counts of a whole file agree with the model" (seed: u64, wants_conjugate: Bool)
    with scenarios {
  var rng = random.new(seed)
  trees = List.filled_by(6, _ => generators.random_event(edit rng))
  wanted = trees[..3].map(tree => generators.random_pattern(tree, edit rng))
  input = random_layout(trees.map(tree => model.written(tree)), edit rng)
  options = if wants_conjugate { "-c table" } else { "" }
  patterns = wanted.map(pattern => "'{model.written(pattern)}'").join(" ")

  var expected: List<Text> = ["events read: 6", "matches conjugates decays events pattern"]
  for index, pattern in wanted {
    Counts { matches, conjugates, decays, events } =
      model.expected_counts(pattern, trees, model.Run { wants_conjugate })
    expected.push("{matches} {conjugates} {decays} {events} {index + 1}: {model.written(pattern)}")
  }

  match_count = wanted.sum(
    pattern => model.expected_counts(pattern, trees, model.Run { wants_conjugate }).matches
  )
  with_tool(() => {
    write_file("table", model.table_text)
    full = run_command("{options} - {patterns}", input: input)
    brief = run_command("--counts {options} - {patterns}", input: input)
    expect full.exit_code == 0 and brief.exit_code == 0
    expect brief.stdout.lines().map(line => line.words().list().join(" ")) == expected
    expect full.stdout.ends_with(brief.stdout)
    expect full.stdout.lines().size == match_count + expected.size
  })
}

test "the warnings for a whole file agree with the model" (seed: u64, wants_conjugate: Bool)
    with scenarios {
  // With few events, and patterns that aren't taken from them, a name is often missing.
  var rng = random.new(seed)
  trees = List.filled_by(rng.below(3), _ => generators.random_event(edit rng))
  wanted = List.filled_by(3, _ => generators.random_event(edit rng))
    + [generators.random_deep_pattern(generators.random_cascade(edit rng), edit rng)]
  stable = List.filled_by(rng.below(4), _ => model.Species.all[rng.below(3)])
  input = random_layout(trees.map(tree => model.written(tree)), edit rng)
  var options = "{if wants_conjugate { "-c table" } else { "" }} {each("", "--counts")}"
  for species in stable { options.add(" --stable {species.text}") }
  patterns = wanted.map(pattern => "'{model.written(pattern)}'").join(" ")

  var expected_warnings = "", expected_counts = List<Text>()
  for index, pattern in wanted {
    for line in model.warnings(model.written_names(pattern), trees, wants_conjugate) {
      expected_warnings.add("decays: warning: pattern {index + 1}: {line}\n")
    }

    Counts { matches, conjugates, decays, events } =
      model.expected_counts(pattern, trees, model.Run { wants_conjugate, stable })
    expected_counts.push("{matches} {conjugates} {decays} {events}")
  }

  for line in model.warnings(stable, trees, wants_conjugate) {
    expected_warnings.add("decays: warning: --stable: {line}\n")
  }

  with_tool(() => {
    write_file("table", model.table_text)
    outcome = run_command("{options} - {patterns}", input: input)
    expect counts_in(outcome) == expected_counts and outcome.stderr == expected_warnings
  })
}

test "the counts of final states agree with the model" (seed: u64, wants_conjugate: Bool)
    with scenarios {
  var rng = random.new(seed)
  trees = List.filled_by(6, _ => generators.random_cascade(edit rng))
  wanted = trees[..3].map(tree => generators.random_deep_pattern(tree, edit rng))
  stable = generators.some_species(0.3, edit rng)
  input = random_layout(trees.map(tree => model.written(tree)), edit rng)

  var arguments = if wants_conjugate { "-c table -" } else { "-" }, expected = List<Text>()
  for species in stable { arguments.add(" --stable {species.text}") }
  for pattern in wanted {
    arguments.add(" '{model.written(pattern)}'")
    Counts { matches, conjugates, decays, events } =
      model.expected_counts(pattern, trees, model.Run { wants_conjugate, stable })
    expected.push("{matches} {conjugates} {decays} {events}")
  }

  with_tool(() => {
    write_file("table", model.table_text)
    expect counts_in(run_command(arguments, input: input)) == expected
  })
}

test "the total of overlapping patterns agrees with the model, and changes nothing else" (
  seed: u64,
  wants_conjugate: Bool,
) with scenarios {
  // The patterns are all taken from one event, so they often share particles.
  var rng = random.new(seed)
  trees = List.filled_by(6, _ => generators.random_cascade(edit rng))
  wanted =
    List.filled_by(rng.between(1, 6), _ => generators.random_deep_pattern(trees[0], edit rng))
  stable = generators.some_species(0.2, edit rng)
  input = random_layout(trees.map(tree => model.written(tree)), edit rng)
  Counts { matches, conjugates, decays, events } =
    model.expected_total(wanted, trees, model.Run { wants_conjugate, stable })

  var arguments = if wants_conjugate { "-c table -" } else { "-" }
  if rng.chance(0.5) { arguments.add(" --counts") }
  for species in stable { arguments.add(" --stable {species.text}") }
  for pattern in wanted { arguments.add(" '{model.written(pattern)}'") }

  with_tool(() => {
    write_file("table", model.table_text)
    plain = run_command(arguments, input: input)
    totaled = run_command("--total {arguments}", input: input)
    expect counts_in(totaled) == counts_in(plain) + ["{matches} {conjugates} {decays} {events}"]
    expect totaled.stdout.starts_with(plain.stdout) and totaled.stderr == plain.stderr
  })
}
