// These tests run the real main on a simulated machine.
import server/scenarios { CommandResult, run_command }

fn with_tool(scene: fn()) {
  scenarios.run(main, autostart: false, files: [("history", "2020-01-01 retire /a\n")], scene)
}

fn refusal(message: Str) -> CommandResult {
  CommandResult { exit_code: 2, stderr: "oldlinks: {message}\n" }
}

test "a history is read from a file or from standard input" with scenarios {
  with_tool(() => {
    expect run_command("history") == CommandResult { stdout: "1 operation\n" }
    expect run_command("-", input: "") == CommandResult { stdout: "0 operations\n" }
  })
}

test "a history that can't be read is refused" with scenarios {
  with_tool(() => {
    expect run_command("missing") == refusal(`"missing": no such file or folder`)
    expect run_command("-", input: "\nretire /a")
      == refusal("line 2: expected a date such as 2015-09-01")
  })
}
