// These tests run the real main on a simulated machine.
import server/scenarios { CommandResult, run_command }

fn with_tool(scene: fn()) { scenarios.run(main, autostart: false, scene) }

fn refusal(message: Str) -> CommandResult {
  CommandResult { exit_code: 2, stderr: "homes: {message}\n" }
}

test "a history is read from standard input" with scenarios {
  with_tool(() => {
    expect run_command("-", input: "save s a - Oak\ndrop s\n")
      == CommandResult { stdout: "2 events\n" }
  })
}

test "a history that can't be read is refused" with scenarios {
  with_tool(() => {
    expect run_command("gone") == refusal(`"gone": no such file or folder`)
    expect run_command("-", input: [0xff]) == refusal("the history isn't UTF-8 text")
    expect run_command("-", input: "\ndrop") == refusal("line 2: expected drop SEARCH")
  })
}
