// What `check` and `trace` print about the old redirects and the new.
import server/scenarios { CommandResult, run_command }
import /src/helpers { dated }
import /src/main { refusal, renames, scattered, with_tool }

test "check exits with 0 if the two always agree" with scenarios {
  stdout = """
    3 operations, 3 addresses ever published, 1 live page.
    No loops, dead ends or differing destinations.

    """
  with_tool(() => {
    expect run_command("check history") == CommandResult { stdout }
  })
}

test "check reports each finding at the operation that causes it, and when it clears"
    with scenarios {
  input = renames + dated([
    "publish /b reuse", "move /c /d", "retire /b", "move /d /c", "retire /c", "publish /e",
    "move /e /f", "retire /f",
  ])
  stdout = """
    line 4: 2020-01-01 publish /b reuse
      reused: /b (its earlier page is now at /c)
      differs: /a
        old: /a -> /b "/b"
        new: /a -> /c "/a"

    line 6: 2020-01-01 retire /b
      differs: /b
        old: /b -> /c -> /d "/a"
        new: /b (retired)
      cleared: /a

    line 8: 2020-01-01 retire /c
      loop: /a
        old: /a -> /b -> /c -> /d -> /c (goes round for ever)
        new: /a (retired)
      loop: /b
        old: /b -> /c -> /d -> /c (goes round for ever)
        new: /b (retired)
      loop: /c
        old: /c -> /d -> /c (goes round for ever)
        new: /c (retired)
      loop: /d
        old: /d -> /c -> /d (goes round for ever)
        new: /d (retired)

    line 11: 2020-01-01 retire /f
      dead end: /e
        old: /e -> /f (not found)
        new: /e (retired)

    11 operations, 6 addresses ever published, 0 live pages.
    Addresses with            ever  now
      loops                      4    4
      dead ends                  1    1
      differing destinations     2    0

    """
  with_tool(() => {
    expect run_command("check -", input: input) == CommandResult { exit_code: 1, stdout }
  })
}

test "check exits with 1 even if everything was cleared later" with scenarios {
  input = dated(["publish /a", "move /a /b", "retire /b", "publish /a"])
  with_tool(() => {
    result = run_command("check -", input: input)
    expect result.exit_code == 1 and result.stdout.contains("cleared: /a")
  })
}

test "check reports a loop once a page that moved there and back is retired" with scenarios {
  input = """
    2020-01-01 publish /a "A"
    2020-01-02 move /a /b
    2020-01-03 move /b /a
    2020-01-04 retire /a

    """
  stdout = """
    line 4: 2020-01-04 retire /a
      loop: /a
        old: /a -> /b -> /a (goes round for ever)
        new: /a (retired)
      loop: /b
        old: /b -> /a -> /b (goes round for ever)
        new: /b (retired)

    4 operations, 2 addresses ever published, 0 live pages.
    Addresses with            ever  now
      loops                      2    2
      dead ends                  0    0
      differing destinations     0    0

    """
  with_tool(() => {
    expect run_command("check -", input: input) == CommandResult { exit_code: 1, stdout }
  })
}

test "a refused operation leaves what check has printed, with no summary" with scenarios {
  input = """
    2020-01-01 publish /a "A"
    2020-01-02 move /a /b
    2020-01-03 retire /b
    2020-01-04 publish /a "New A"
    2020-01-05 move /a /a/old

    """
  stdout = """
    line 3: 2020-01-03 retire /b
      dead end: /a
        old: /a -> /b (not found)
        new: /a (retired)

    line 4: 2020-01-04 publish /a
      cleared: /a


    """
  stderr = "oldlinks: line 5: /a can't go inside itself\n"
  with_tool(() => {
    expect run_command("check -", input: input) == CommandResult { exit_code: 2, stdout, stderr }
  })
}

test "a chain is reported once it's longer than a browser will follow" with scenarios {
  moves = List.filled_by(21, n => "move /n{n} /n{n + 1}")
  with_tool(() => {
    expect run_command("check -", input: dated(["publish /n0"] + moves[..20])).exit_code == 0
    result = run_command("check -", input: dated(["publish /n0"] + moves))
    expect result.exit_code == 1
    expect result.stdout.starts_with("line 22: 2020-01-01 move /n20 /n21\n  loop: /n0\n")
    expect result.stdout.contains("/n20 (too many redirects)\n    new: /n0 -> /n21 \"/n0\"\n\n")
  })
}

test "a title can't send escape codes to the terminal" with scenarios {
  input = renames + dated(["publish /b \"\u{1b}[2J\" reuse"])
  with_tool(() => {
    expect run_command("check -", input: input).stdout.contains("\"\u{fffd}[2J\"")
  })
}

test "trace shows both routes from each address" with scenarios {
  stdout = """
    old: /a -> /b -> /c "/a"
    new: /a -> /c "/a"
    old: /c "/a"
    new: /c "/a"
    old: /b/typo -> /c/typo (not found)
    new: /b/typo (not found)

    """
  with_tool(() => {
    expect run_command("trace history /a/ /c /b/typo") == CommandResult { stdout }
    expect run_command("trace history a")
      == refusal("a: expected an address such as /science/physics")
    expect run_command("trace history").exit_code == 2
  })
}

test "trace redirects an address that was never published only if its target is live"
    with scenarios {
  input = scattered + "2021-01-01 publish /inf/jobs \"Jobs\"\n"
  stdout = """
    old: /cs/club -> /inf/club (not found)
    new: /cs/club (retired)
    old: /cs/typo -> /inf/typo (not found)
    new: /cs/typo (not found)
    old: /cs/jobs -> /inf/jobs "Jobs"
    new: /cs/jobs -> /inf/jobs "Jobs"

    """
  with_tool(() => {
    expect run_command("trace - /cs/club /cs/typo /cs/jobs", input: input)
      == CommandResult { stdout }
  })
}

test "trace follows a page that takes its parent's address in a merge" with scenarios {
  input = """
    2020-01-01 publish /a "School"
    2020-01-02 publish /a/b "Department"
    2020-01-03 publish /a/b/b "Group"
    2020-01-04 merge /a/b /a reuse

    """
  stdout = """
    old: /a/b/b -> /a/b "Group"
    new: /a/b/b -> /a/b "Group"
    old: /a/b "Group"
    new: /a/b "Group"
    old: /a "School"
    new: /a "School"

    """
  with_tool(() => {
    expect run_command("trace - /a/b/b /a/b /a", input: input) == CommandResult { stdout }
  })
}
