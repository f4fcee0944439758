// The row that --total adds.
import server/scenarios { CommandResult, run_command, write_file }
import ../main { with_tool }
import ./helpers { counts_in, refusal, warning }

test "--total adds a row, in which an event with two modes is one event" with scenarios {
  input = """
    J/psi -> e+ e-
    J/psi -> mu- mu+
    X -> [J/psi -> mu+ mu-] [J/psi -> e- e+]
    J/psi -> pi+ pi- pi0
    """
  rows = """
    events read: 4
    matches  conjugates  decays  events  pattern
          2           0       2       2  1: J/psi -> e+ e-
          2           0       2       2  2: J/psi -> mu+ mu-

    """
  total = "      4           0       4       3  total\n"
  (electrons, muons) = ("'J/psi -> e+ e-'", "'J/psi -> mu+ mu-'")
  with_tool(() => {
    expect run_command("--total --counts - {electrons} {muons}", input: input)
      == CommandResult { stdout: rows + total }
    expect run_command("--counts - {electrons} {muons}", input: input)
      == CommandResult { stdout: rows }

    swapped = run_command("--total --counts - {muons} {electrons}", input: input)
    expect swapped.stdout.ends_with(total)
  })
}

test "the total follows all that's printed without it" with scenarios {
  arguments = "events -c table 'D*+ -> [D0 -> K- pi+] pi+' 'K_S0 -> pi+ pi-'"
  with_tool(() => {
    plain = run_command(arguments)
    expect run_command("{arguments} --total")
      == CommandResult { stdout: plain.stdout + "      4           1       4       3  total\n" }
  })
}

test "the total has each pattern's conjugates, from a file or standard input" with scenarios {
  events = """
    D0 -> K- pi+
    anti-D0 -> K+ [rho- -> pi- pi0] gamma
    X -> [D0 -> K- pi+ pi0] [anti-D0 -> pi- K+]
    """
  arguments = "--total -c table 'D0 -> K- pi+' 'D0 => K- pi+ pi0 ... only gamma'"
  with_tool(() => {
    write_file("events", events)
    from_file = run_command("events {arguments}")
    expect counts_in(from_file) == ["2 1 2 2", "2 1 2 2", "4 2 4 3"]
    expect run_command("- {arguments}", input: events) == from_file
  })
}

test "a decay with two matches is one decay in the total, even of one pattern" with scenarios {
  input = "B0 -> pi+ pi+ pi- pi-\nB0 -> K+ K-\n"
  with_tool(() => {
    expect counts_in(run_command("--total - 'B0 -> pi+ ...'", input: input))
      == ["2 0 1 1", "2 0 1 1"]
    expect counts_in(run_command("--total - 'B0 -> pi+ ...' 'B0 -> K+ K-'", input: input))
      == ["2 0 1 1", "1 0 1 1", "3 0 2 2"]
  })
}

test "the total leaves out what --stable does" with scenarios {
  input = "D+ -> [K_S0 -> pi+ pi-] pi+\nD+ -> [rho0 -> pi+ pi-] pi+\nD+ -> K- pi+ pi+\n"
  arguments = "--total - 'D+ => pi+ pi+ pi-' 'D+ => K- pi+ pi+'"
  with_tool(() => {
    expect counts_in(run_command(arguments, input: input)) == ["2 0 2 2", "1 0 1 1", "3 0 3 3"]
    expect counts_in(run_command("--stable K_S0 {arguments}", input: input))
      == ["1 0 1 1", "1 0 1 1", "2 0 2 2"]
  })
}

test "an empty file has a total, which a pattern called `total` can be told from" with scenarios {
  expected = """
    events read: 0
    matches  conjugates  decays  events  pattern
          0           0       0       0  1: total
          0           0       0       0  2: pi0
          0           0       0       0  total

    """
  with_tool(() => {
    expect run_command("- --total total pi0") == CommandResult {
      stdout: expected,
      stderr: warning("pattern 1", "total") + warning("pattern 2", "pi0"),
    }
  })
}

test "a run that prints no counts prints no total" with scenarios {
  with_tool(() => {
    expect run_command("--total --counts - D0", input: "D0 -> K- pi+\nD0 -> [K- pi+\n")
      == refusal("-:2:11: expected `->`")

    with_value = run_command("--total=2 events D0")
    expect with_value.exit_code == 2 and with_value.stdout == ""
  })
}

test "one final state counts twice in a total if it's under two different parents" with scenarios {
  input = "Z -> [J/psi -> e+ e-]\n"
  with_tool(() => {
    expect counts_in(run_command("--total - 'Z => e+ e-' 'J/psi -> e+ e-'", input: input))
      == ["1 0 1 1", "1 0 1 1", "2 0 2 1"]
  })
}
