// Helpers for the tests in src/end_to_end, which run the real main on a simulated machine. Each
// command is given the folder `shoot`.
import server/scenarios { CommandResult, run_command }

pub fn with_tool(steps: fn()) { scenarios.run(main, autostart: false, steps) }

// Runs a command that has to succeed, and returns what it printed.
pub fn cuts(arguments: Str) -> Text {
  outcome = run_command("shoot {arguments}")
  expect outcome.exit_code == 0
  outcome.stdout
}

pub fn expect_failure(arguments: Str, exit_code: Int, message: Str) {
  expect run_command("shoot {arguments}")
    == CommandResult { exit_code, stderr: "cuts: {message}\n" }
}

pub fn log_the_same_cup(scene: Str) {
  for take_name in [1, 2] { _ = cuts("log '{scene}' {take_name} 1 cup=left") }
}

pub fn log_two_takes() {
  _ = cuts("log 12 1 1 cup=left key=right")
  _ = cuts("log 12 2 1 cup=right key=right")
  _ = cuts("correct 12 2 1 cup=left")
}

// Each kind of command, on this scene. They all succeed if they're run in order on an empty scene,
// and so does any one of them after `log_the_same_cup`.
pub fn every_command(scene: Str) -> List<Text> {
  [
    "log '{scene}' 1 1 cup=left key=left",
    "log '{scene}' 2 1 cup=left key=left",
    "show '{scene}'",
    "show '{scene}' 1",
    "compare '{scene}' 1 2",
    "route '{scene}' 1 1 2 5",
    "correct '{scene}' 1 1 cup=both",
    "shot '{scene}' 1 1 6",
    "retract '{scene}' 1 1 cup",
    "rename '{scene}' cup mug",
  ]
}

// Take 1 breaks off after line 6, take 3 picks up on line 15, and take 2 bridges them.
pub fn log_a_pickup() {
  _ = cuts("log 12 1 1 cup=left")
  _ = cuts("log 12 2 1 cup=left")
  _ = cuts("log 12 2 9 cup=right letter=both")
  _ = cuts("log 12 3 15 cup=right letter=both")
  expect cuts("shot 12 1 1 6") == "shot scene 12, take 1: 1-6\n"
}

pub fn expect_run_on(arguments: Str, entry: Str) {
  expect_failure(
    arguments,
    2,
    "in \"{entry}\", a surface can't have = or end in a comma. Separate entries with spaces",
  )
}

// The message for a name that has an invisible character.
pub fn invisible(kind: Str, code: Str) -> Text {
  "a {kind}'s name can't have the invisible character {code}. Type the name again, without pasting"
}
