// The warnings for names that are in no event.
import server/scenarios { run_command }
import ../main { with_tool }
import ./helpers { counts_in, warning, warnings }

test "names that are in no event are warned of by pattern, as they're written, once each"
    with scenarios {
  patterns = "'D0->K-pi+' 'D0 -> K- pi+' 'K_S0 -> pi0 [pi0 -> gamma gamma]' 'D0 -> pi0 ...'"
  with_tool(() => {
    outcome = run_command("--counts - {patterns}", input: "D0 -> K- pi+ # no pi0\n")
    expect counts_in(outcome) == ["0 0 0 0", "1 0 1 1", "0 0 0 0", "0 0 0 0"]
    expect outcome.stderr
      == warning("pattern 1", "K-pi+")
        + warnings("pattern 3", ["K_S0", "pi0", "gamma"])
        + warning("pattern 4", "pi0")
  })
}

test "a pattern's names needn't be in the same event, and an empty file has none" with scenarios {
  with_tool(() => {
    apart = run_command("- 'D0 -> pi0 pi0'", input: "D0 -> K- pi+\npi0\n")
    expect counts_in(apart) == ["0 0 0 0"] and apart.stderr == ""

    empty = run_command("- 'D0 -> pi0 pi0'")
    expect counts_in(empty) == ["0 0 0 0"] and empty.stdout.starts_with("events read: 0\n")
    expect empty.stderr == warnings("pattern 1", ["D0", "pi0"])
  })
}

test "a warning gives the name just as the pattern has it" with scenarios {
  name: Text = each("K−", "π⁺", `\bar{K}`, `{"K"}`, "K".repeat(5000))
  with_tool(() => {
    expect run_command("events '{name}'").stderr == warning("pattern 1", name)
  })
}

test "stable names are warned of after the patterns' names, in the order given" with scenarios {
  with_tool(() => {
    expect run_command(
      "--stable z --stable pi+ events a --stable -311 --stable a --stable z"
    ).stderr == warning("pattern 1", "a") + warnings("--stable", ["z", "-311", "a"])
  })
}

test "with --conjugate, a warning says if the name's antiparticle is in some event" with scenarios {
  input = "B0 -> [anti-D0 -> K+ pi-] pi0\n"
  patterns = "'D0 -> K- pi+' 'D0 -> K- mu+ ...'"
  with_tool(() => {
    both = run_command("-c table - {patterns}", input: input)
    expect counts_in(both) == ["1 1 1 1", "0 0 0 0"]
    halves = ["pattern 1", "pattern 2"].map(source => {
      warning(source, "D0", "anti-D0") + warning(source, "K-", "K+")
    })

    expect both.stderr
      == halves[0] + warning("pattern 1", "pi+", "pi-") + halves[1] + warning("pattern 2", "mu+")

    plain = run_command("- {patterns}", input: input)
    expect counts_in(plain) == ["0 0 0 0", "0 0 0 0"]
    expect plain.stderr
      == warnings("pattern 1", ["D0", "K-", "pi+"]) + warnings("pattern 2", ["D0", "K-", "mu+"])
  })
}

test "an antiparticle that the events spell differently is warned of, whichever is written"
    with scenarios {
  patterns = "'D0 -> K- pi+' 'anti-D0 -> K+ pi-'"
  input = "D0 -> K- pi+\nD0bar -> K+ pi-\n"
  with_tool(() => {
    both = run_command("-c table - {patterns}", input: input)
    expect counts_in(both) == ["1 0 1 1", "1 1 1 1"]
    expect both.stderr
      == warning("pattern 1", "anti-D0", "D0") + warning("pattern 2", "anti-D0", "D0")

    expect run_command("- {patterns}", input: input).stderr == warning("pattern 2", "anti-D0")

    mended = run_command("-c table - {patterns}", input: input.replace("D0bar", "anti-D0"))
    expect counts_in(mended) == ["2 1 2 2", "2 1 2 2"] and mended.stderr == ""
  })
}

test "half of a pair is warned of once, where the first of the two is written" with scenarios {
  patterns = "'D0 -> K- mu+ ... only pi0' 'B0 => pi+ pi- pi0 mu+ mu- ...'"
  with_tool(() => {
    outcome = run_command("-c table - {patterns}", input: "B0 -> [anti-D0 -> K+ pi-] pi0\n")
    expect counts_in(outcome) == ["0 0 0 0", "0 0 0 0"]
    expect outcome.stderr
      == warning("pattern 1", "D0", "anti-D0")
        + warning("pattern 1", "K-", "K+")
        + warning("pattern 1", "mu+")
        + warning("pattern 2", "anti-B0", "B0")
        + warning("pattern 2", "pi+", "pi-")
        + warnings("pattern 2", ["mu+", "mu-"])
  })
}

test "half of a stable pair is warned of once" with scenarios {
  input = "B0 -> [Dm -> K+ pi- pi-] pi+\nanti-B0 -> [D+ -> K- pi+ pi+] pi-\n"
  stable = each("--stable D+ --stable D-", "--stable D+", "--stable D-")
  with_tool(() => {
    outcome = run_command("-c table {stable} --stable K_S0 - 'B0 => K+ pi- pi- pi+'", input: input)
    expect counts_in(outcome) == ["1 0 1 1"]
    expect outcome.stderr == warning("--stable", "D-", "D+") + warning("--stable", "K_S0")
  })
}
