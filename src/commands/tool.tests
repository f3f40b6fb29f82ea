// Runs the real main on a simulated machine, for the tests that go through the command line.
import server/scenarios { CommandResult, run_command, write_file }
import ../helpers { paint_rules }
import ../main

// The machine starts with the example rules, in paint.rules.
pub fn with_tool(scene: fn()) {
  scenarios.run(main.main, autostart: false, files: [("paint.rules", paint_rules())], scene)
}

pub fn refused(message: Str) -> CommandResult {
  CommandResult { exit_code: 2, stderr: "shades: {message}\n" }
}

pub fn replayed(rules: Str, log: Str, options: Str = "") -> CommandResult {
  write_file("a.rules", rules)
  write_file("log.csv", log)
  run_command("replay a.rules log.csv {options}")
}

// These take the rules from paint.rules, and the log from log.csv.
pub const paint_commands: List<Text> = [
  "advise paint.rules batch=1500 surface=5 temperature=60",
  "gaps paint.rules",
  "replay paint.rules log.csv",
  "replay paint.rules log.csv --summary",
]
