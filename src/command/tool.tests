// Runs the real main on a simulated machine. The other files in this folder each test one subject
// of the whole command this way.
import server/scenarios { run_command }
import ../main

// The machine has this in a file named frame.
pub const frame = "diameter 50\ncue 0 0\nred 1000 0\nblue 500 50\n"

pub fn with_tool(scene: fn()) {
  scenarios.run(main.main, autostart: false, files: [("frame", frame)], scene)
}

// What's printed by a run that has to succeed. Semicolons separate the lines of the input.
pub fn report_on(lines: Str, arguments: Str) -> Text {
  outcome = run_command("- {arguments}".trim(), input: lines.replace(";", "\n"))
  expect outcome.exit_code == 0 and outcome.stderr == ""
  outcome.stdout
}
