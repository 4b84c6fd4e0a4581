// These tests run the real main, with the real Python module, on a simulated machine.
import server/scenarios { CommandResult, run_command }
import ./helpers { dated }

const renames = dated(["publish /a", "move /a /b", "move /b /c"])

fn with_tool(scene: fn()) {
  scenarios.run(main, autostart: false, files: [("history", renames)], scene)
}

fn refusal(message: Str) -> CommandResult {
  CommandResult { exit_code: 2, stderr: "oldlinks: {message}\n" }
}

test "rules prints the redirects for a history in a file or on standard input" with scenarios {
  with_tool(() => {
    expect run_command("rules history") == CommandResult { stdout: "/a -> /c\n/b -> /c\n" }
    expect run_command("rules -", input: "") == CommandResult {}
  })
}

test "a history that can't be read is refused" with scenarios {
  with_tool(() => {
    expect run_command("rules missing") == refusal(`"missing": no such file or folder`)
    expect run_command("rules -", input: "\nretire /a")
      == refusal("line 2: expected a date such as 2015-09-01")
  })
}

test "an operation that the Python module refuses ends the replay" with scenarios {
  with_tool(() => {
    expect run_command("rules -", input: renames + dated(["retire /a"]))
      == refusal("line 4: there's no page at /a")
  })
}

test "taking an old address needs the word reuse" with scenarios {
  with_tool(() => {
    expect run_command("rules -", input: renames + dated(["publish /a"])) == refusal(
      "line 4: /a still leads to the page at /c. To take it over, end the line with reuse"
    )
    expect run_command("rules -", input: renames + dated(["publish /a reuse"]))
      == CommandResult { stdout: "/b -> /c\n" }
  })
}
