// Runs the real main on a simulated machine, for main.tests and the tests in this folder.
import server/scenarios { CommandResult, run_command }
import ../main

// The machine starts with this in a file called "in".
pub const list = "people: Ana, Ben, Cai, Dev\n9:30 Ben, Cai\n9:00 Ana, Ben\n9:10 Cai, Dev\n"

pub fn with_tool(scene: fn()) {
  scenarios.run(main.main, autostart: false, files: [("in", list)], scene)
}

pub fn refusal(exit_code: u8, message: Str) -> CommandResult {
  CommandResult { exit_code, stderr: "handshake: {message}\n" }
}

// Checks the whole report for a list.
pub fn expect_report(options: Str, input: Str, stdout: Str) {
  with_tool(() => {
    expect run_command("- {options}", input: input) == CommandResult { stdout }
  })
}
