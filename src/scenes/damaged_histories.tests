// Histories that were cut short, emptied or joined without a line break.
import server/scenarios { CommandResult, run_command }
import /src/helpers { dated }
import /src/main { refusal, renames, with_tool }

const commands: List<Text> = ["check -", "rules -", "trace - /a", "export -"]

fn cut_short(line_number: Int) -> CommandResult {
  refusal(
    "line {line_number}: the history may be cut short, "
      + "since a complete one ends with a line break (LF or CR LF)"
  )
}

test "a history that's cut short doesn't retire a department" with scenarios {
  input = """
    2009-09-01 publish /biology "Biology"
    2009-09-01 publish /biology/herbarium "Herbarium"
    2020-06-30 retire /biology
    """
  with_tool(() => { expect run_command("export -", input: input) == cut_short(3) })
}

test "every command names a last line that has no line break, before any other fault"
    with scenarios {
  with_tool(() => {
    for command in commands {
      for ending in ["2020-01-01 retire /c", "2020-01-01 retire /c\r", "# The end", " "] {
        expect run_command(command, input: renames + ending) == cut_short(4)
      }

      expect run_command(command, input: "# Only a comment") == cut_short(1)
      expect run_command(command, input: "retire /a\n2020") == cut_short(2)
    }
  })
}

test "every command refuses a history with no operations" with scenarios {
  no_operations = refusal("the history has no operations")
  with_tool(() => {
    for command in commands {
      for input in ["", "\n", "\u{feff}# 2020-01-01 retire /a\r\n \t\r\n"] {
        expect run_command(command, input: input) == no_operations
      }
    }

    scenarios.write_file("site.history", "# The site's history\n\n")
    expect run_command("check site.history") == no_operations
  })
}

test "two files joined after a comment don't lose an operation" with scenarios {
  input = dated(["publish /a"]) + "# End of the first file" + "2021-01-01 move /a /b\n"
  with_tool(() => {
    expect run_command("export -", input: input)
      == refusal("line 2: the comment runs into an operation, which needs a line of its own")
  })
}

test "an operation can be commented out" with scenarios {
  input = """
    2020-01-01 publish /a "A"
    # 2021-01-01 move /a /b
    #2021-01-01 retire /a
    # Called off: 2021-01-01 move /a /d
    2021-02-01 move /a /c

    """
  with_tool(() => {
    expect run_command("rules -", input: input.replace("\n", "\r\n"))
      == CommandResult { stdout: "/a -> /c\n" }
  })
}
