// Taking an old address is refused without `reuse`, and with it `check` lists what was taken.
import server/scenarios { CommandResult, run_command }
import /src/helpers { dated }
import /src/main { refusal, renames, with_tool }
import /src/model { Seed, long_run, model_after }

fn expect_listed_as_refused(earlier: [Text], line: Text) {
  heading = "line {earlier.size + 1}: "
  message = run_command("rules -", input: dated(earlier + [line])).stderr
  var section = "{heading}2020-01-01 {line} reuse\n"
  for sentence in message.trim_prefix("oldlinks: {heading}").split_text(". ") {
    (address, some(now)) = sentence.cut_text(" still leads to the page at ") else continue
    section.add("  reused: {address} (its earlier page is now at {now})\n")
  }

  report = run_command("check -", input: dated(earlier + ["{line} reuse"])).stdout
  expect report.cut_text(section).1 is some(rest) and not rest.contains("reused:")
}

test "taking an old address needs the word reuse" with scenarios {
  with_tool(() => {
    expect run_command("rules -", input: renames + dated(["publish /a"])) == refusal(
      "line 4: /a still leads to the page at /c. To take it over, end the line with reuse"
    )
    expect run_command("rules -", input: renames + dated(["publish /a reuse"]))
      == CommandResult { stdout: "/b -> /c\n" }
  })
}

test "a refusal names every address that reuse would take" with scenarios {
  input = dated([
    "publish /cs",
    "publish /cs/apply",
    "move /cs /informatics",
    "publish /culture",
    "publish /culture/apply",
    "move /culture /cs",
  ])
  with_tool(() => {
    expect run_command("rules -", input: input) == refusal(
      "line 6: /cs still leads to the page at /informatics. "
        + "/cs/apply still leads to the page at /informatics/apply. "
        + "To take them all over, end the line with reuse"
    )
  })
}

test "check lists each address that a reuse takes, and doesn't count it as a finding"
    with scenarios {
  input = """
    2020-01-01 publish /cs "CS"
    2020-01-01 publish /cs/apply "Apply to CS"
    2020-01-01 publish /culture "Culture"
    2020-01-01 publish /culture/apply "Apply to Culture"
    2021-01-01 move /cs /inf
    2022-01-01 move /culture /cs reuse

    """
  stdout = """
    line 6: 2022-01-01 move /culture /cs reuse
      reused: /cs (its earlier page is now at /inf)
      reused: /cs/apply (its earlier page is now at /inf/apply)

    6 operations, 6 addresses ever published, 4 live pages.
    No loops, dead ends or differing destinations.

    """
  with_tool(() => {
    expect run_command("check -", input: input) == CommandResult { stdout }
  })
}

test "a page's own address, or a retired page's, isn't listed as reused" with scenarios {
  input = """
    2020-01-01 publish /a "A"
    2020-01-02 move /a /b reuse
    2020-01-03 move /b /a reuse
    2020-01-04 publish /c "C"
    2020-01-05 retire /c
    2020-01-06 publish /c "New C" reuse
    2020-01-07 publish /%62 "B" reuse

    """
  stdout = """
    line 7: 2020-01-07 publish /b reuse
      reused: /b (its earlier page is now at /a)

    7 operations, 3 addresses ever published, 3 live pages.
    No loops, dead ends or differing destinations.

    """
  with_tool(() => {
    expect run_command("check -", input: input) == CommandResult { stdout }
  })
}

test "a reuse is listed before its operation's findings" with scenarios {
  input = """
    2009-09-01 publish /computing "CS"
    2011-08-15 move /computing /cs
    2014-09-01 move /cs /inf
    2016-09-05 publish /cs "Culture" reuse

    """
  stdout = """
    line 4: 2016-09-05 publish /cs reuse
      reused: /cs (its earlier page is now at /inf)
      differs: /computing
        old: /computing -> /cs "Culture"
        new: /computing -> /inf "CS"

    4 operations, 3 addresses ever published, 2 live pages.
    Addresses with            ever  now
      loops                      0    0
      dead ends                  0    0
      differing destinations     1    1

    """
  with_tool(() => {
    expect run_command("check -", input: input) == CommandResult { exit_code: 1, stdout }
  })
}

test "check lists as reused what a refusal would name, in the same order" (seed: Seed)
    with scenarios {
  var earlier = List<Text>()
  with_tool(() => {
    for change in model_after(long_run(seed)).changes {
      if change.taken.size > 1 { expect_listed_as_refused(earlier, change.line) }
      earlier.push(change.with_reuse())
    }
  })
}
