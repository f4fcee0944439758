// Compares the command with the model, on generated files.
import decays { Counts }
import random
import server/scenarios { run_command, write_file }
import ../main { with_tool }
import ./helpers { counts_in }
import /src/generators
import /src/model

// Writes each event on a line of its own, among comments and blank lines, with mixed line ends.
fn random_layout(events: [Text], edit rng: random.Rng) -> Text {
  fillers = ["", "", "\n", " \t\r\n", "# n -> a+ a-\n"]
  ends = ["\n", "\r\n", " # n -> n\n"]
  var text = if rng.chance(0.2) { "\u{feff}" } else { "" }
  for index, event in events {
    text.add("{fillers[rng.below(fillers.size)]}{event}")
    if index < events.size - 1 or rng.chance(0.5) { text.add(ends[rng.below(ends.size)]) }
  }

  text
}

test "the counts of a whole file agree with the model" (seed: u64, wants_conjugate: Bool)
    with scenarios {
  var rng = random.new(seed)
  trees = List.filled_by(6, _ => generators.random_event(edit rng))
  wanted = trees[..3].map(tree => generators.random_pattern(tree, edit rng))
  input = random_layout(trees.map(tree => model.written(tree)), edit rng)
  options = if wants_conjugate { "-c table" } else { "" }
  patterns = wanted.map(pattern => "'{model.written(pattern)}'").join(" ")

  var expected: List<Text> = ["events read: 6", "matches conjugates decays events pattern"]
  for index, pattern in wanted {
    Counts { matches, conjugates, decays, events } =
      model.expected_counts(pattern, trees, model.Run { wants_conjugate })
    expected.push("{matches} {conjugates} {decays} {events} {index + 1}: {model.written(pattern)}")
  }

  match_count = wanted.sum(
    pattern => model.expected_counts(pattern, trees, model.Run { wants_conjugate }).matches
  )
  with_tool(() => {
    write_file("table", model.table_text)
    full = run_command("{options} - {patterns}", input: input)
    brief = run_command("--counts {options} - {patterns}", input: input)
    expect full.exit_code == 0 and brief.exit_code == 0
    expect brief.stdout.lines().map(line => line.words().list().join(" ")) == expected
    expect full.stdout.ends_with(brief.stdout)
    expect full.stdout.lines().size == match_count + expected.size
  })
}

test "the counts of final states agree with the model" (seed: u64, wants_conjugate: Bool)
    with scenarios {
  var rng = random.new(seed)
  trees = List.filled_by(6, _ => generators.random_cascade(edit rng))
  wanted = trees[..3].map(tree => generators.random_deep_pattern(tree, edit rng))
  stable = generators.some_species(0.3, edit rng)
  input = random_layout(trees.map(tree => model.written(tree)), edit rng)

  var arguments = if wants_conjugate { "-c table -" } else { "-" }, expected = List<Text>()
  for species in stable { arguments.add(" --stable {species.text}") }
  for pattern in wanted {
    arguments.add(" '{model.written(pattern)}'")
    Counts { matches, conjugates, decays, events } =
      model.expected_counts(pattern, trees, model.Run { wants_conjugate, stable })
    expected.push("{matches} {conjugates} {decays} {events}")
  }

  with_tool(() => {
    write_file("table", model.table_text)
    expect counts_in(run_command(arguments, input: input)) == expected
  })
}

test "the warnings for a whole file agree with the model" (seed: u64, wants_conjugate: Bool)
    with scenarios {
  // With few events, and patterns that aren't taken from them, a name is often missing.
  var rng = random.new(seed)
  trees = List.filled_by(rng.below(3), _ => generators.random_event(edit rng))
  wanted = List.filled_by(3, _ => generators.random_event(edit rng))
    + [generators.random_deep_pattern(generators.random_cascade(edit rng), edit rng)]
  stable = List.filled_by(rng.below(4), _ => model.Species.all[rng.below(3)])
  input = random_layout(trees.map(tree => model.written(tree)), edit rng)
  var options = "{if wants_conjugate { "-c table" } else { "" }} {each("", "--counts")}"
  for species in stable { options.add(" --stable {species.text}") }
  patterns = wanted.map(pattern => "'{model.written(pattern)}'").join(" ")

  var expected_warnings = "", expected_counts = List<Text>()
  for index, pattern in wanted {
    for line in model.warnings(model.written_names(pattern), trees, wants_conjugate) {
      expected_warnings.add("decays: warning: pattern {index + 1}: {line}\n")
    }

    Counts { matches, conjugates, decays, events } =
      model.expected_counts(pattern, trees, model.Run { wants_conjugate, stable })
    expected_counts.push("{matches} {conjugates} {decays} {events}")
  }

  for line in model.warnings(stable, trees, wants_conjugate) {
    expected_warnings.add("decays: warning: --stable: {line}\n")
  }

  with_tool(() => {
    write_file("table", model.table_text)
    outcome = run_command("{options} - {patterns}", input: input)
    expect counts_in(outcome) == expected_counts and outcome.stderr == expected_warnings
  })
}

test "the total of overlapping patterns agrees with the model, and changes nothing else" (
  seed: u64,
  wants_conjugate: Bool,
) with scenarios {
  // The patterns are all taken from one event, so they often share particles.
  var rng = random.new(seed)
  trees = List.filled_by(6, _ => generators.random_cascade(edit rng))
  wanted =
    List.filled_by(rng.between(1, 6), _ => generators.random_deep_pattern(trees[0], edit rng))
  stable = generators.some_species(0.2, edit rng)
  input = random_layout(trees.map(tree => model.written(tree)), edit rng)
  Counts { matches, conjugates, decays, events } =
    model.expected_total(wanted, trees, model.Run { wants_conjugate, stable })

  var arguments = if wants_conjugate { "-c table -" } else { "-" }
  if rng.chance(0.5) { arguments.add(" --counts") }
  for species in stable { arguments.add(" --stable {species.text}") }
  for pattern in wanted { arguments.add(" '{model.written(pattern)}'") }

  with_tool(() => {
    write_file("table", model.table_text)
    plain = run_command(arguments, input: input)
    totaled = run_command("--total {arguments}", input: input)
    expect counts_in(totaled) == counts_in(plain) + ["{matches} {conjugates} {decays} {events}"]
    expect totaled.stdout.starts_with(plain.stdout) and totaled.stderr == plain.stderr
  })
}
