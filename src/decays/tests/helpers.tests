// Picks out parts of what the command printed, and words the messages that tests expect of it.
import server/scenarios { CommandResult }

// Returns each row's four counts, from a run that has to have succeeded.
pub fn counts_in(outcome: CommandResult) -> List<Text> {
  expect outcome.exit_code == 0
  (_, rows) = outcome.stdout.cut_text("events  pattern\n")
  (rows else "").lines().map(row => row.words().list()[..4].join(" "))
}

pub fn matches_in(outcome: CommandResult) -> List<Text> {
  outcome.stdout.lines().filter(line => line.starts_with("line ")).map(line => "{line}")
}

pub fn refusal(message: Str, exit_code: u8 = 1) -> CommandResult {
  CommandResult { exit_code, stderr: "decays: {message}\n" }
}

pub fn warnings(pattern_number: Int, names: [Text]) -> Text {
  names.map(name => "decays: warning: pattern {pattern_number}: {name} is in no event\n").join("")
}

// The warning for a pair of which the events have just one.
pub fn half_warning(source: Str, absent: Str, present: Str) -> Text {
  "decays: warning: {source}: {absent} is in no event, though its antiparticle {present} is\n"
}

pub fn stable_warnings(names: [Text]) -> Text {
  names.map(name => "decays: warning: --stable: {name} is in no event\n").join("")
}
