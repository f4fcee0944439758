// Picks out parts of what the command printed, and words the messages that tests expect of it.
import server/scenarios { CommandResult }

// Returns each row's four counts, from a run that has to have succeeded.
pub fn counts_in(outcome: CommandResult) -> List<Text> {
  expect outcome.exit_code == 0
  (_, rows) = outcome.stdout.cut_text("events  pattern\n")
  (rows else "").lines().map(row => row.words().list()[..4].join(" "))
}

pub fn matches_in(outcome: CommandResult) -> List<Text> {
  outcome.stdout.lines().filter(line => line.starts_with("line ")).map(line => "{line}")
}

pub fn refusal(message: Str, exit_code: u8 = 1) -> CommandResult {
  CommandResult { exit_code, stderr: "decays: {message}\n" }
}

// The warning for a name that no event has. `present` is its antiparticle, if some event has that.
pub fn warning(source: Str, absent: Str, present: Str? = none) -> Text {
  ending = if present is some(name) { ", though its antiparticle {name} is" } else { "" }
  "decays: warning: {source}: {absent} is in no event{ending}\n"
}

pub fn warnings(source: Str, absent: [Text]) -> Text {
  absent.map(name => warning(source, name)).join("")
}
