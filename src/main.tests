// Helpers for the tests in end_to_end/, which run the real main on a simulated machine. That folder
// has a file for each subject.
import server/scenarios { CommandResult, run_command }

pub const elm_street: Str = embed "../examples/elm-street.txt"

// A short history for the tests of an audit.
pub const may = """
  save s1 ann 200000-320000 Oakfield
  save s2 bo 250000-290000 Oakfield
  list L1 300000 14 Elm St, Oakfield
  reprice L1 290000
  reprice L1 310000
  reprice L1 295000

  """

// Runs a scene on a machine that has the program, and the example history in a file called elm.
pub fn with_tool(scene: fn()) {
  scenarios.run(main, autostart: false, files: [("elm", elm_street)], scene)
}

pub fn run_audit(history_text: Str, log: Str, options: Str = "") -> CommandResult {
  scenarios.write_file("history", history_text)
  scenarios.write_file("log", log)
  run_command("audit history log {options}")
}

pub fn refusal(message: Str) -> CommandResult {
  CommandResult { exit_code: 2, stderr: "homes: {message}\n" }
}
