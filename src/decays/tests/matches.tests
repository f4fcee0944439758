// The matches and the counts that the command prints.
import server/scenarios { CommandResult, run_command }
import ../main { example_events, with_tool }
import ./helpers { counts_in, warning }

test "matches are printed, and then counts" with scenarios {
  expected = """
    line 2, pattern 1: D*+#1 -> [D0#2 -> K-#3 pi+#4] pi+#5
    line 3, pattern 1 (conjugate): D*-#1 -> [anti-D0#3 -> K+#5 pi-#4] pi-#2
    line 3, pattern 2: K_S0#7 -> pi+#9 pi-#8
    line 4, pattern 2: K_S0#6 -> pi+#7 pi-#8
    events read: 4
    matches  conjugates  decays  events  pattern
          2           1       2       2  1: D*+ -> [D0 -> K- pi+] pi+
          2           0       2       2  2: K_S0 -> pi+ pi-

    """
  with_tool(() => {
    expect run_command("events -c table 'D*+ -> [D0 -> K- pi+] pi+' 'K_S0->pi+ pi-'")
      == CommandResult { stdout: expected }
  })
}

test "--counts leaves out the matches, and conjugates are only found on request" with scenarios {
  expected = """
    events read: 4
    matches  conjugates  decays  events  pattern
          1           0       1       1  1: D0 -> K- pi+
          2           0       1       1  2: D- -> pi- ...
          5           0       5       3  3: pi+

    """
  with_tool(() => {
    expect run_command("--counts - 'D0 -> K- pi+' 'D- -> pi- ...' pi+", input: example_events)
      == CommandResult { stdout: expected }
  })
}

test "one decay can hold two matches, and counts once in the decays column" with scenarios {
  input = "K_S0 -> [pi0 -> gamma gamma] [pi0 -> gamma gamma]\n"
  expected = """
    events read: 1
    matches  conjugates  decays  events  pattern
          2           0       1       1  1: K_S0 -> pi0 [pi0 -> gamma gamma]

    """
  with_tool(() => {
    expect run_command("--counts - 'K_S0 -> pi0 [pi0 -> gamma gamma]'", input: input)
      == CommandResult { stdout: expected }
  })
}

test "an empty file has counts of zero" with scenarios {
  expected = """
    events read: 0
    matches  conjugates  decays  events  pattern
          0           0       0       0  1: Z

    """
  with_tool(() => {
    expect run_command("- Z")
      == CommandResult { stdout: expected, stderr: warning("pattern 1", "Z") }
  })
}

test "a # starts a comment at the start of a line, or before a space or the line's end"
    with scenarios {
  lines = ["#run 7", "  #D0 -> K- pi+", "D0 -> K- pi+ # was #pi+", "D0 -> pi+ K- #", ""]
  input = lines.join(each("\n", "\r\n"))
  expected = """
    line 3, pattern 1: D0#0 -> K-#1 pi+#2
    line 4, pattern 1: D0#0 -> K-#2 pi+#1
    events read: 2
    matches  conjugates  decays  events  pattern
          2           0       2       2  1: D0 -> K- pi+

    """
  with_tool(() => {
    expect run_command("- 'D0 -> K- pi+ # signal'", input: input)
      == CommandResult { stdout: expected }
  })
}

test "--counts and --total may be repeated" with scenarios {
  with_tool(() => {
    outcome = run_command("events 'D0 -> K- pi+' -c table --counts --counts --total --total")
    expect counts_in(outcome) == ["2 1 2 2", "2 1 2 2"] and outcome.stderr == ""
  })
}

test "an event that's wrapped onto a second line is read as two events" with scenarios {
  with_tool(() => {
    outcome = run_command("- 'D0 -> K- pi+' 'D0 -> K- pi+ pi0'", input: "D0 -> K- pi+\n  pi0\n")
    expect outcome.stdout.contains("events read: 2\n") and outcome.stderr == ""
    expect counts_in(outcome) == ["1 0 1 1", "0 0 0 0"]
  })
}
