// However an address is written, the commands read and print it in its one spelling.
import random
import server/scenarios { CommandResult, run_command }
import /src/helpers { dated }
import /src/main { refusal, with_tool }
import /src/model { Step, model_after, opening }

const studies = dated([`publish /études "Studies"`, "move /études /studies"])
const moved_cs = dated(["publish /cs", "move /cs /informatics"])

// Escapes about half of the letters in a line's addresses.
fn respelled(line: Str, edit rng: random.Rng) -> Text {
  var text = "", in_address = false
  for char in line.chars {
    if char is '/' | ' ' { in_address = char == '/' }
    is_escaped = in_address and char != '/' and rng.below(2) == 0
    text.add(if is_escaped { "%{Int(char).hex(2)}" } else { "{char}" })
  }

  text
}

test "an old address needs reuse even if it's written with escapes" with scenarios {
  with_tool(() => {
    expect run_command("check -", input: studies + dated(["publish /%C3%A9tudes"])) == refusal(
      "line 3: /études still leads to the page at /studies. "
        + "To take it over, end the line with reuse"
    )
  })
}

test "trace follows an address that's copied from a server's log" with scenarios {
  command = "trace - /%C3%A9tudes /%c3%a9tude%73/ /%e9tudes /%2541 /%c3%a9%20%c2%a0%2f%7e"
  stdout = """
    old: /études -> /studies "Studies"
    new: /études -> /studies "Studies"
    old: /études -> /studies "Studies"
    new: /études -> /studies "Studies"
    old: /%E9tudes (not found)
    new: /%E9tudes (not found)
    old: /%2541 (not found)
    new: /%2541 (not found)
    old: /é%20%C2%A0%2F~ (not found)
    new: /é%20%C2%A0%2F~ (not found)

    """
  with_tool(() => {
    expect run_command(command, input: studies) == CommandResult { stdout }
  })
}

test "a pasted soft hyphen doesn't get round reuse" with scenarios {
  with_tool(() => {
    expect run_command("rules -", input: moved_cs + dated(["publish /c\u{ad}s"]))
      == refusal("line 3: expected an address such as /science/physics")
  })
}

test "trace prints a soft hyphen and a word joiner as escapes, but not a non-joiner"
    with scenarios {
  stdout = ["/c%C2%ADs", "/c%E2%81%A0s", "/c\u{200c}s"]
    .map(address => "old: {address} (not found)\nnew: {address} (not found)\n")
    .join("")
  with_tool(() => {
    expect run_command("trace - /c%c2%ads /c%e2%81%a0s /c%e2%80%8cs", input: moved_cs)
      == CommandResult { stdout }
  })
}

test "rules prints each address in its one spelling" with scenarios {
  input = dated(["publish /%7elab", "move /~lab /r%26d%2fx"])
  with_tool(() => {
    expect run_command("rules -", input: input) == CommandResult { stdout: "/~lab -> /r&d%2Fx\n" }
  })
}

test "a broken escape, or one that spells a name of dots, makes a bad address" with scenarios {
  advice = "expected an address such as /science/physics"
  text = each("/a/%2e%2E", "/%%34%31")
  with_tool(() => {
    expect run_command("rules -", input: dated(["publish /a", "publish {text}"]))
      == refusal("line 2: {advice}")
    expect run_command("trace history {text}") == refusal("{text}: {advice}")
  })
}

test "respelling the addresses changes no command's answer" (steps: List<Step>, seed: u32)
    with scenarios {
  model = model_after(opening + steps)
  var rng = random.new(seed)
  lines =
    model.changes.map(change => if rng.below(2) == 0 { change.with_reuse() } else { change.line })
  with_tool(() => {
    for command in ["check -", "rules -", "export -", "trace - {model.leads_to.keys().join(" ")}"] {
      input = dated(lines.map(line => respelled(line, edit rng)))
      expect run_command(respelled(command, edit rng), input: input)
        == run_command(command, input: dated(lines))
    }
  })
}
