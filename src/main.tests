// These tests run the real main, with the real Python module, on a simulated machine. This file has
// what the commands share, and scenes/ has a file for each other subject.
import server/scenarios { CommandResult, run_command, start_command }
import ./helpers { dated }

const university: [u8] = embed "../examples/university.history"
pub const renames = dated(["publish /a", "move /a /b", "move /b /c"])

// A department moves, and then one of its pages goes another way and one is retired.
pub const scattered = """
  2020-01-01 publish /cs "CS"
  2020-01-02 publish /cs/staff "Staff"
  2020-01-03 publish /cs/news "News"
  2020-01-04 publish /cs/lab "Lab"
  2020-01-05 publish /cs/club "Club"
  2020-01-06 move /cs /inf
  2020-01-07 move /inf/lab /lab
  2020-01-08 retire /inf/club

  """

// The machine starts with `renames` in the file "history".
pub fn with_tool(scene: fn()) {
  scenarios.run(main, autostart: false, files: [("history", renames)], scene)
}

pub fn refusal(message: Str) -> CommandResult {
  CommandResult { exit_code: 2, stderr: "oldlinks: {message}\n" }
}

// The command has to print just these lines, with no warning.
pub fn expect_export(command: Str, input: Str, lines: [Text]) {
  stdout = lines.map(line => "{line}\n").join("")
  with_tool(() => {
    expect run_command(command, input: input) == CommandResult { stdout }
  })
}

test "rules prints the redirects for a history in a file or on standard input" with scenarios {
  with_tool(() => {
    expect run_command("rules history") == CommandResult { stdout: "/a -> /c\n/b -> /c\n" }
    expect run_command("rules -", input: renames) == run_command("rules history")
  })
}

test "rules prints a folder's rule with its exceptions" with scenarios {
  stdout = "/cs/* -> /inf/*\n/cs/club gone\n/cs/lab -> /lab\n/inf/lab -> /lab\n"
  with_tool(() => {
    expect run_command("rules -", input: scattered) == CommandResult { stdout }
  })
}

test "a history that can't be read is refused" with scenarios {
  with_tool(() => {
    expect run_command("rules missing") == refusal(`"missing": no such file or folder`)
    expect run_command("rules -", input: "\nretire /a\n")
      == refusal("line 2: expected a date such as 2015-09-01")
  })
}

test "a history whose dates are out of order is refused" with scenarios {
  with_tool(() => {
    expect run_command("rules -", input: "2020-01-02 publish /a \"A\"\n2020-01-01 move /a /b\n")
      == refusal("line 2: the date is earlier than the previous operation's")
  })
}

test "an operation that the Python module refuses ends the replay" with scenarios {
  with_tool(() => {
    expect run_command("rules -", input: renames + dated(["retire /a"]))
      == refusal("line 4: there's no page at /a")
  })
}

test "the example university has two faults of each kind, and needs eight rules" with scenarios {
  summary = """
    23 operations, 27 addresses ever published, 9 live pages.
    Addresses with            ever  now
      loops                      2    2
      dead ends                  2    2
      differing destinations     2    2

    """
  rules = """
    /botany/* -> /biology/*
    /botany/garden -> /garden
    /botany/herbarium gone
    /computing/* -> /informatics/*
    /plants/* -> /biology/*
    /plants/garden -> /garden
    /plants/herbarium gone
    /zoology/* -> /biology/*

    """
  input = university.utf8() else panic("the example is text")
  with_tool(() => {
    expect run_command("check -", input: input).stdout.ends_with(summary)
    expect run_command("rules -", input: input) == CommandResult { stdout: rules }
  })
}

test "a reader that goes away ends the command with 141" with scenarios {
  with_tool(() => {
    process = start_command("check history")
    process.close_output()
    expect process.wait_for_exit(1m) == 141
  })
}
