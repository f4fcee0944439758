// Compares the command with the model, on generated files.
import decays { Counts }
import random
import server/scenarios { CommandResult, run_command, write_file }
import ../main { with_tool }
import ./helpers { counts_in }
import /src/generators
import /src/model { Node, Run, Species }

// Writes each event on a line of its own, among comments and blank lines, with mixed line ends.
fn random_layout(events: [Text], edit rng: random.Rng) -> Text {
  fillers = ["", "", "\n", " \t\r\n", "# n -> a+ a-\n"]
  ends = ["\n", "\r\n", " # n -> n\n"]
  var text = if rng.chance(0.2) { "\u{feff}" } else { "" }
  for index, event in events {
    text.add("{fillers[rng.below(fillers.size)]}{event}")
    if index < events.size - 1 or rng.chance(0.5) { text.add(ends[rng.below(ends.size)]) }
  }

  text
}

// One job for both the command and the model. `input` is the events as the command gets them.
data Job { patterns: List<List<Node>>, events: List<List<Node>>, run: Run, input: Text }

fn Job.new(patterns: [List<Node>], events: [List<Node>], run: Run, edit rng: random.Rng) -> Job {
  input = random_layout(events.map(event => model.written(event)), edit rng)
  Job { patterns, events, run, input }
}

// Gives the job to the command, with these options too.
fn Job.outcome(self, options: Str = "") -> CommandResult {
  var arguments = "{options} -"
  if @run.wants_conjugate { arguments.add(" -c table") }
  for species in @run.stable { arguments.add(" --stable {species.text}") }
  for pattern in @patterns { arguments.add(" '{model.written(pattern)}'") }

  write_file("table", model.table_text)
  run_command(arguments, input: @input)
}

// Returns the model's counts for each pattern.
fn Job.expected_counts(self) -> List<Counts> {
  @patterns.map(pattern => model.expected_counts(pattern, @events, @run))
}

// Writes counts as `counts_in` returns them.
fn columns(counts: Counts) -> Text {
  "{counts.matches} {counts.conjugates} {counts.decays} {counts.events}"
}

test "the counts of a whole file agree with the model" (seed: u64, wants_conjugate: Bool)
    with scenarios {
  var rng = random.new(seed)
  events = List.filled_by(6, _ => generators.random_event(edit rng))
  patterns = events[..3].map(event => generators.random_pattern(event, edit rng))
  job = Job.new(patterns, events, Run { wants_conjugate }, edit rng)

  rows = job.expected_counts()
  var expected: List<Text> = ["events read: 6", "matches conjugates decays events pattern"]
  for index, counts in rows {
    expected.push("{columns(counts)} {index + 1}: {model.written(patterns[index])}")
  }

  with_tool(() => {
    full = job.outcome()
    brief = job.outcome("--counts")
    expect full.exit_code == 0 and brief.exit_code == 0
    expect brief.stdout.lines().map(line => line.words().list().join(" ")) == expected
    expect full.stdout.ends_with(brief.stdout)
    expect full.stdout.lines().size == rows.sum(counts => counts.matches) + expected.size
  })
}

test "the counts of final states agree with the model" (seed: u64, wants_conjugate: Bool)
    with scenarios {
  var rng = random.new(seed)
  events = List.filled_by(6, _ => generators.random_cascade(edit rng))
  patterns = events[..3].map(event => generators.random_deep_pattern(event, edit rng))
  stable = generators.some_species(0.3, edit rng)
  job = Job.new(patterns, events, Run { wants_conjugate, stable }, edit rng)

  expected = job.expected_counts().map(columns)
  with_tool(() => { expect counts_in(job.outcome()) == expected })
}

test "the warnings for a whole file agree with the model" (seed: u64, wants_conjugate: Bool)
    with scenarios {
  // With few events, and patterns that aren't taken from them, a name is often missing.
  var rng = random.new(seed)
  events = List.filled_by(rng.below(3), _ => generators.random_event(edit rng))
  patterns = List.filled_by(3, _ => generators.random_event(edit rng))
    + [generators.random_deep_pattern(generators.random_cascade(edit rng), edit rng)]
  stable = List.filled_by(rng.below(4), _ => Species.all[rng.below(3)])
  job = Job.new(patterns, events, Run { wants_conjugate, stable }, edit rng)
  options = each("", "--counts")

  var expected_warnings = ""
  for index, pattern in patterns {
    for line in model.warnings(model.written_names(pattern), events, wants_conjugate) {
      expected_warnings.add("decays: warning: pattern {index + 1}: {line}\n")
    }
  }

  for line in model.warnings(stable, events, wants_conjugate) {
    expected_warnings.add("decays: warning: --stable: {line}\n")
  }

  expected_counts = job.expected_counts().map(columns)
  with_tool(() => {
    outcome = job.outcome(options)
    expect counts_in(outcome) == expected_counts and outcome.stderr == expected_warnings
  })
}

test "the total of overlapping patterns agrees with the model, and changes nothing else" (
  seed: u64,
  wants_conjugate: Bool,
) with scenarios {
  // The patterns are all taken from one event, so they often share particles.
  var rng = random.new(seed)
  events = List.filled_by(6, _ => generators.random_cascade(edit rng))
  patterns =
    List.filled_by(rng.between(1, 6), _ => generators.random_deep_pattern(events[0], edit rng))
  stable = generators.some_species(0.2, edit rng)
  job = Job.new(patterns, events, Run { wants_conjugate, stable }, edit rng)
  options = if rng.chance(0.5) { "--counts" } else { "" }

  total = columns(model.expected_total(patterns, events, job.run))
  with_tool(() => {
    plain = job.outcome(options)
    totaled = job.outcome("--total {options}")
    expect counts_in(totaled) == counts_in(plain) + [total]
    expect totaled.stdout.starts_with(plain.stdout) and totaled.stderr == plain.stderr
  })
}
