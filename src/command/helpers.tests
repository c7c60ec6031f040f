// The tests in this folder run the real main on a simulated machine, and share these helpers. A
// test writes the files `club` and `scores`, or leaves them as the example's.
import server/scenarios { CommandResult, run_command, write_file }
import ../main

pub const example_club: [u8] = embed "../../example/club.json"
pub const example_scores: [u8] = embed "../../example/scores.csv"
pub const example_cup_club: [u8] = embed "../../example/cup-club.json"
pub const example_cup_scores: [u8] = embed "../../example/cup-scores.csv"

pub fn with_tool(scene: fn()) {
  files = [("club", example_club), ("scores", example_scores)]
  scenarios.run(main.main, autostart: false, files: files, scene)
}

// Runs a command that has to succeed, and returns what it prints.
pub fn output_of(command: Str) -> Text {
  run = run_command(command)
  expect run.stderr == "" and run.exit_code == 0
  run.stdout
}

pub fn failed(exit_code: u8, message: Str) -> CommandResult {
  CommandResult { exit_code, stderr: "handicap: {message}\n" }
}
