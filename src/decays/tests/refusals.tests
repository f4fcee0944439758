// The mistakes that stop a run, with their messages and exit codes.
import server/scenarios { CommandResult, run_command, write_file }
import ../main { with_tool }
import ./helpers { refusal }

test "a missing file or argument exits with 2" with scenarios {
  with_tool(() => {
    expect run_command("x Z") == refusal("\"x\": no such file or folder", 2)
    expect run_command("events -c x Z") == refusal("\"x\": no such file or folder", 2)
    expect run_command("events").exit_code == 2
  })
}

test "a second table is refused, even if it's the same one or the first doesn't exist"
    with scenarios {
  tables = each(
    "--conjugate table --conjugate table",
    "-c table --conjugate=other",
    "--conjugate absent -c table",
    "-ctable -cother",
  )
  with_tool(() => {
    write_file("other", "D0 D0\nK+ K-\npi+ pi-\n")
    expect run_command("events 'D0 -> K- pi+' {tables}")
      == refusal("--conjugate was given twice (see --help)", 2)
  })
}

test "a bad pattern or table is refused before any event is read" with scenarios {
  with_tool(() => {
    expect run_command("events pi+ 'Z ->'")
      == refusal("pattern 2: expected a particle's name, on line 1, column 5")
    expect run_command("events -c table pi+ 'J/psi -> e+ e-'")
      == refusal("pattern 2: e+ isn't in the table of antiparticles")

    write_file("table", "pi+ pi-\npi+ pi+")
    expect run_command("events -c table pi+")
      == refusal("table:2:1: pi+ is already paired with pi-")
  })
}

test "a table that isn't UTF-8 is refused as an event file is, with the line" with scenarios {
  with_tool(() => {
    write_file("table", concat(["pi+ pi-\n# 0.5 ", [0xb5], "m\n"]))
    expect run_command("events -c table pi+") == refusal("table:2: this isn't UTF-8")
  })
}

test "a stable value that isn't one name, or isn't in the table, is refused" with scenarios {
  value = each("K_S0 pi0", "", " K_S0", "K_S0 # long", "#pi0", "a=>b", "a->b", "+", "[a]")
  with_tool(() => {
    expect run_command("events pi+ --stable pi0 --stable '{value}'")
      == refusal("--stable: `{value}` isn't one particle's name")
    expect run_command("events pi+ -c table --stable eta")
      == refusal("--stable: eta isn't in the table of antiparticles")
  })
}

test "the table is checked first, then the stable names, and then the patterns" with scenarios {
  with_tool(() => {
    write_file("bad", "pi+\n")
    expect run_command("events -c bad --stable 'a b' 'Z ->'")
      == refusal("bad:1:4: expected a particle's name")
    expect run_command("events -c table --stable 'a b' 'Z ->'")
      == refusal("--stable: `a b` isn't one particle's name")
    expect run_command("events -c table 'Z ->'")
      == refusal("pattern 1: expected a particle's name, on line 1, column 5")
  })
}

test "a misplaced `=>` or `only` gives no counts" with scenarios {
  (arguments, input) = each(
    ("'D0 => ...'", ""),
    ("'D0 -> K- ... only'", ""),
    ("'D0 -> K- ... pi+'", ""),
    ("'D0 -> K- ... only gamma ...'", ""),
    ("'D0 -> K- ... only [pi0 -> gamma gamma]'", ""),
    ("-c table 'D0 -> K- ... only eta'", ""),
    ("D0", "D0 => K- pi+\n"),
    ("D0", "D0=>K-\n"),
  )
  with_tool(() => {
    outcome = run_command("- {arguments}", input: input)
    expect outcome.exit_code == 1 and outcome.stdout == ""
  })
}

test "a bad event stops the run, with no counts" with scenarios {
  with_tool(() => {
    expect run_command("- Z", input: "Z\r\n\r\nZ -> [a -> b\r\nZ")
      == CommandResult { ..refusal("-:3:13: expected `]`"), stdout: "line 1, pattern 1: Z#0\n" }
    expect run_command("- Z", input: [0xff]) == refusal("-:1: this isn't UTF-8")
  })
}

test "a file whose lines end with bare carriage returns is refused" with scenarios {
  with_tool(() => {
    expect run_command("- D0", input: "# run 7\rD0 -> K- pi+\rD0 -> K- pi+\r")
      == refusal("-:1:8: a line has to end with LF or CR LF")
    expect run_command("- D0", input: "D0 -> K- pi+\rD0\r")
      == refusal("-:1:13: a line has to end with LF or CR LF")
  })
}

test "a typeset mark or a plus sign isn't taken for a particle" with scenarios {
  typeset = "write an arrow as `->`, and an ellipsis as `...`"
  with_tool(() => {
    expect run_command("- 'B+ -> K- ...'", input: "B+ -> D0 → K- pi+\n")
      == refusal("-:1:10: {typeset}")
    expect run_command("events 'J/psi -> mu+ mu- …'")
      == refusal("pattern 1: {typeset}, on line 1, column 18")
    expect run_command("events 'D0 -> K- + pi+'")
      == refusal("pattern 1: a name needs a letter or a digit, on line 1, column 10")
  })
}

test "a particle that is written with a # isn't taken for a comment" with scenarios {
  unspaced = "a name can't have a #, and a comment needs a space after it"
  with_tool(() => {
    expect run_command("- 'J/psi -> mu+ mu- #gamma'", input: "J/psi -> mu+ mu-\n")
      == refusal("pattern 1: {unspaced}, on line 1, column 18")
    expect run_command("- 'D0 -> K- pi+' B0", input: "D0 -> K- pi+\nD0 -> K- pi+ #pi0\n")
      == CommandResult {
        ..refusal("-:2:14: {unspaced}"),
        stdout: "line 1, pattern 1: D0#0 -> K-#1 pi+#2\n",
      }
  })
}

test "whatever is wrong with a line of either file, the run exits with 1 and names that line" (
  damage: List<u8>,
) with scenarios {
  (arguments, good_line) = each(("file g", "g -> g\n"), ("events -c file g", "g g\n"))
  with_tool(() => {
    write_file("file", concat([good_line, damage.replace("\n", " "), "\n", good_line]))
    outcome = run_command("--counts {arguments}")
    if outcome.exit_code != 0 or damage.utf8() is none {
      expect outcome.exit_code == 1 and outcome.stdout.is_empty()
      expect outcome.stderr.starts_with("decays: file:2:")
    }
  })
}

test "a read that fails part of the way through a file gives no counts" with scenarios {
  set_time_limit(120s)
  with_tool(() => {
    write_file("events", "Z # {"padding ".repeat(5000)}\n".repeat(8))
    whole = run_command("events Z")
    expect whole.exit_code == 0 and whole.stdout.contains("events read: 8\n")

    var cut_short = 0
    for call in 0..16 {
      scenarios.main_host().edit_disk((edit disk) => disk.failing_calls = [call])
      outcome = run_command("events Z")
      if outcome == whole { continue }

      expect outcome.exit_code == 2 and not outcome.stdout.contains("events read")
      if not outcome.stdout.is_empty() { cut_short += 1 }
    }

    expect cut_short > 0
  })
}
