// Patterns with `=>` or `only`, and where --stable stops them.
import server/scenarios { CommandResult, run_command }
import ../main { with_tool }
import ./helpers { counts_in, matches_in, warning }

test "a final state is found through resonances and radiated photons" with scenarios {
  input = """
    D0 -> K- pi+ pi0
    D0 -> [rho+ -> [pi0 -> gamma gamma] pi+] K-
    anti-D0 -> [K*+ -> K+ pi0 gamma] pi- gamma
    """
  expected = """
    line 1, pattern 1: D0#0 => K-#1 pi+#2 pi0#3
    line 2, pattern 1: D0#0 => K-#6 pi+#5 pi0#2 via rho+#1
    line 3, pattern 1 (conjugate): anti-D0#0 => K+#2 pi-#5 pi0#3 via K*+#1
    events read: 3
    matches  conjugates  decays  events  pattern
          3           1       3       3  1: D0 => K- pi+ pi0 ... only gamma

    """
  with_tool(() => {
    expect counts_in(run_command("-c table - 'D0 -> K- pi+ pi0' 'D0=>K- pi+ pi0'", input: input))
      == ["1 0 1 1", "2 0 2 2"]
    expect run_command("-c table - 'D0 => K- pi+ pi0 ... only gamma'", input: input)
      == CommandResult { stdout: expected }
  })
}

test "an extra pi0 is never two extra photons" with scenarios {
  input = "D0 -> K- pi+\nD0 -> gamma K- pi+ [gamma -> e+ e-]\nD0 -> K- pi+ [pi0 -> gamma gamma]\n"
  (pattern, counts, lines) = each(
    ("D0 -> K- pi+ ... only gamma", "2 0 2 2", "1 2"),
    ("D0 => K- pi+ ... only gamma", "2 0 2 2", "1 2"),
    ("D0 => K- pi+ ...", "3 0 3 3", "1 2 3"),
    ("D0 => K- pi+ gamma gamma", "2 0 2 2", "2 3"),
    ("D0 -> K- pi+ gamma ... only gamma", "2 0 1 1", "2 2"),
  )
  with_tool(() => {
    outcome = run_command("- '{pattern}'", input: input)
    expect counts_in(outcome) == [counts]
    expect matches_in(outcome).map(line => "{line[5..6]}").join(" ") == lines
  })
}

test "no daughter of a decay lies below another" with scenarios {
  input = "B0 -> [rho+ -> pi+ pi0] pi-\nB0 -> [rho+ -> pi+ pi0] [rho- -> pi- pi0]\n"
  patterns = "'B0 => rho+ pi0 ...' 'B0 => [rho+ -> pi+ pi0] pi+ ...' 'B0 => pi0 ...'"
  with_tool(() => {
    outcome = run_command("- {patterns}", input: input)
    expect counts_in(outcome) == ["1 0 1 1", "0 0 0 0", "3 0 2 2"]
    expect matches_in(outcome).has("line 2, pattern 1: B0#0 => rho+#1 pi0#6 via rho-#4")
  })
}

test "`=>` stops at a copy of the parent, and with --conjugate at its antiparticle" with scenarios {
  input = "B0 -> [B0 -> J/psi K_S0]\nB0 -> [anti-B0 -> J/psi K_S0]\n"
  copied: Text = "line 1, pattern 1: B0#1 => J/psi#2 K_S0#3"
  with_tool(() => {
    plain = run_command("- 'B0 => J/psi K_S0'", input: input)
    expect counts_in(plain) == ["2 0 2 2"]
    expect matches_in(plain) == [copied, "line 2, pattern 1: B0#0 => J/psi#2 K_S0#3 via anti-B0#1"]

    both = run_command("-c table - 'B0 => J/psi K_S0'", input: input)
    expect counts_in(both) == ["2 1 2 2"]
    expect matches_in(both)
      == [copied, "line 2, pattern 1 (conjugate): anti-B0#1 => J/psi#2 K_S0#3"]
  })
}

test "the names after `only` are conjugated and warned of" with scenarios {
  input = """
    D*- -> [anti-D0 -> [K*+ -> K+ pi0] pi-] pi-
    D*- -> [anti-D0 -> K+ pi- pi- pi+] pi-
    D*- -> [anti-D0 -> K+ pi-] pi- pi0
    """
  with_tool(() => {
    outcome = run_command("-c table - 'D*+ -> [D0 => K- ... only pi+ pi0 gamma] pi+'", input: input)
    expect counts_in(outcome) == ["1 1 1 1"]
    expect outcome.stderr
      == warning("pattern 1", "D*+", "D*-")
        + warning("pattern 1", "D0", "anti-D0")
        + warning("pattern 1", "K-", "K+")
        + warning("pattern 1", "gamma")
    expect matches_in(outcome)
      == ["line 1, pattern 1 (conjugate): D*-#0 -> [anti-D0#1 => K+#3] pi-#6 via K*+#2"]
  })
}

test "a particle may be called `only`" with scenarios {
  with_tool(() => {
    expect counts_in(run_command("- 'only -> only ... only only'", input: "only -> only only\n"))
      == ["2 0 1 1"]
  })
}

test "a stable particle isn't passed through, but can fill a place or have its own decay"
    with scenarios {
  input = "D+ -> [K_S0 -> pi+ pi-] pi+\nD+ -> [rho0 -> pi+ pi-] pi+\n"
  patterns = "'D+ => pi+ pi+ pi-' 'D+ -> [K_S0 => pi+ pi-] pi+' 'D+ => pi+ ... only K_S0'"
  with_tool(() => {
    plain = run_command("- {patterns}", input: input)
    expect counts_in(plain) == ["2 0 2 2", "1 0 1 1", "1 0 1 1"]

    stable = run_command("--stable K_S0 - {patterns}", input: input)
    expect counts_in(stable) == ["1 0 1 1", "1 0 1 1", "1 0 1 1"] and stable.stderr == ""
    expect stable.stdout.contains("line 2, pattern 1: D+#0 => pi+#2 pi+#4 pi-#3 via rho0#1\n")

    expect run_command("--stable KS0 --stable KS0 - {patterns}", input: input)
      == CommandResult { ..plain, stderr: warning("--stable", "KS0") }
  })
}

test "with --conjugate, a stable particle's antiparticle is stable too" with scenarios {
  arguments = "--stable D+ - 'B0 => K+ pi- pi- pi+'"
  input = "B0 -> [D- -> K+ pi- pi-] pi+\n"
  with_tool(() => {
    plain = run_command(arguments, input: input)
    expect counts_in(plain) == ["1 0 1 1"] and plain.stderr == warning("--stable", "D+")

    both = run_command("-c table {arguments}", input: input)
    expect counts_in(both) == ["0 0 0 0"]
    expect both.stderr
      == warning("pattern 1", "anti-B0", "B0")
        + warning("pattern 1", "K-", "K+")
        + warning("--stable", "D+", "D-")
  })
}

test "with --conjugate, a meson's mixing has to be written out" with scenarios {
  input = "D0 -> [anti-D0 -> K+ pi-]\n"
  patterns = "'D0 => K+ pi-' 'D0 -> [anti-D0 => K+ pi-]'"
  with_tool(() => {
    expect counts_in(run_command("- {patterns}", input: input)) == ["1 0 1 1", "1 0 1 1"]
    expect counts_in(run_command("-c table - {patterns}", input: input)) == ["0 0 0 0", "1 0 1 1"]
  })
}

test "a bare name counts each copy of a particle, and `=>` counts only the last" with scenarios {
  with_tool(() => {
    outcome = run_command("--total - Z 'Z => mu+ mu-'", input: "Z -> [Z -> [Z -> mu+ mu-]]\n")
    expect counts_in(outcome) == ["3 0 3 1", "1 0 1 1", "4 0 3 1"]
  })
}

test "a copied particle's sub-decay is only found if the decay above it has `=>`" with scenarios {
  input = "H -> [Z -> [Z -> mu+ mu-]] [Z -> e+ e-]\n"
  daughters = "[Z => mu+ mu-] [Z => e+ e-]"
  with_tool(() => {
    expect counts_in(run_command("- 'H -> {daughters}'", input: input)) == ["0 0 0 0"]
    expect matches_in(run_command("- 'H => {daughters}'", input: input))
      == ["line 1, pattern 1: H#0 => [Z#2 => mu+#3 mu-#4] [Z#5 => e+#6 e-#7] via Z#1"]
  })
}

test "`only gamma` lets in a resonance's photon, unless the resonance is stable" with scenarios {
  input = "B- -> [D*0 -> D0 gamma] pi-\n"
  arguments = "- 'B- => D0 pi- ... only gamma'"
  with_tool(() => {
    expect matches_in(run_command(arguments, input: input))
      == ["line 1, pattern 1: B-#0 => D0#2 pi-#4 via D*0#1"]
    expect counts_in(run_command("--stable 'D*0' {arguments}", input: input)) == ["0 0 0 0"]
  })
}

test "a bare name leaves its sibling sub-decays the particles that they need" with scenarios {
  input = "B0 -> [pi0 -> gamma gamma] [K_S0 -> [pi0 -> gamma e+ e-] [pi0 -> gamma gamma]]\n"
  pattern = "B0 => [pi0 -> gamma gamma] pi0 [pi0 -> gamma gamma]"
  found = "B0#0 => [pi0#1 -> gamma#2 gamma#3] pi0#5 [pi0#9 -> gamma#10 gamma#11] via K_S0#4"
  with_tool(() => {
    expect matches_in(run_command("- '{pattern}'", input: input)) == ["line 1, pattern 1: {found}"]
  })
}
