// The lines that `export` prints, and the addresses that it refuses.
import server/scenarios { CommandResult, run_command }
import /src/helpers { dated, published }
import /src/main { expect_export, renames, with_tool }
import /src/model_export { Response, serve }

fn unsafe_target(address: Str) -> Text {
  "oldlinks: {address} can't be exported: an old address leads to it, "
    + "and it holds $, \\ or an escape other than %20 and %25\n"
}

// What a server answers, once it has loaded the export of these operations.
fn response_after(operations: [Text], request: Str) -> Response {
  serve(run_command("export -", input: dated(operations)).stdout, request)
}

test "export spells patterns and targets as Apache needs them" with scenarios {
  operations: List<Text> = [
    "publish /%c3%a9%20c++",
    "publish /~lab_1.html",
    "publish /%2541",
    "move /é%20c++ /%C3%A9tudes%20r&d",
    "move /~lab_1.html /100%2520",
    "retire /%2541",
  ]
  expect_export("export -", dated(operations), [
    `RedirectMatch 410 "^/\x2541/?$"`,
    `RedirectMatch 301 "^/~lab_1\.html/?$" "/100%20"`,
    `RedirectMatch 301 "^/\xC3\xA9\x20c\x2B\x2B/?$" "/études r&d"`,
  ])
}

test "a temporary export writes 302 for the status 301, and changes nothing else" with scenarios {
  operations: List<Text> = ["publish /301", "move /301 /room301", "publish /club", "retire /club"]
  expect_export("export --temporary -", dated(operations), [
    `RedirectMatch 302 "^/301/?$" "/room301"`,
    `RedirectMatch 410 "^/club/?$"`,
  ])
}

test "export prints nothing if no address is old" with scenarios {
  input = dated(each(["publish /a"], ["publish /a", "retire /a", "publish /a"]))
  expect_export("export -", input, [])
}

test "export reads and refuses a history as rules does" with scenarios {
  input = each("\nretire /a\n", renames + dated(["retire /a"]), renames + dated(["publish /a"]))
  with_tool(() => {
    expect run_command("export history") == run_command("export -", input: renames)
    expect run_command("export missing") == run_command("rules missing")
    expect run_command("export -", input: input) == run_command("rules -", input: input)
  })
}

test "export refuses an unsafe page that moved with its folder" with scenarios {
  input = dated(["publish /fees", "publish /fees/eu", "publish /fees/us$", "move /fees /costs"])
  command = each("export -", "export --exact -", "export --temporary -")
  with_tool(() => {
    expect run_command(command, input: input)
      == CommandResult { exit_code: 2, stderr: unsafe_target("/costs/us$") }
  })
}

test "export names each unsafe address once, and the other commands accept them" with scenarios {
  input = dated(["publish /a", "move /a /b", `move /b /x\y`, "publish /c", "move /c /$%2f"])
  stderr = unsafe_target(`/x\y`) + "oldlinks: /$%2F can't be exported: it holds %2F\n"
  with_tool(() => {
    expect run_command("export -", input: input) == CommandResult { exit_code: 2, stderr }
    for command in ["check -", "rules -", "trace - /c"] {
      expect run_command(command, input: input).exit_code == 0
    }
  })
}

test "export gives a folder one line, after those for pages that went another way" with scenarios {
  operations = published("/botany /botany/staff /botany/courses /botany/garden /botany/herbarium")
    + published("/biology /biology/staff")
    + [
      "move /botany /plants",
      "move /plants/garden /garden",
      "merge /plants /biology",
      "retire /biology/herbarium",
    ]
  expect_export("export -", dated(operations), [
    `RedirectMatch 410 "^/biology/herbarium/?$"`,
    `RedirectMatch 301 "^/botany/garden/?$" "/garden"`,
    `RedirectMatch 410 "^/botany/herbarium/?$"`,
    `RedirectMatch 301 "^/botany(/.*)?$" "/biology$1"`,
    `RedirectMatch 301 "^/plants/garden/?$" "/garden"`,
    `RedirectMatch 410 "^/plants/herbarium/?$"`,
    `RedirectMatch 301 "^/plants(/.*)?$" "/biology$1"`,
  ])
}

test "a file is only sure of its redirect if the history publishes it" with scenarios {
  moved = published("/a /a/s") + ["move /a /b"]
  listed = published("/a /a/s /a/form.pdf") + ["move /a /b"]
  with_tool(() => {
    expect response_after(moved, "/a/form.pdf") == :redirect("/b/form.pdf")
    expect response_after(moved + ["retire /b/s"], "/a/form.pdf") == :no_match
    expect response_after(listed + ["retire /b/s"], "/a/form.pdf") == :redirect("/b/form.pdf")
  })
}

test "once an address is reused, its old children need their own lines" with scenarios {
  operations = published("/cs /cs/apply /cs/news /cs/staff /cs/staff/list")
    + ["move /cs /inf", "publish /cs reuse", "publish /cs/apply reuse"]
  expect_export("export -", dated(operations), [
    `RedirectMatch 301 "^/cs/news/?$" "/inf/news"`,
    `RedirectMatch 301 "^/cs/staff(/.*)?$" "/inf/staff$1"`,
  ])
}

test "a folder that ends up below its first address gets no line that would loop" with scenarios {
  operations = published("/a /a/x /a/y") + ["move /a /t", "publish /a reuse", "move /t /a/old"]
  expect_export("export -", dated(operations), [
    `RedirectMatch 301 "^/a/x/?$" "/a/old/x"`,
    `RedirectMatch 301 "^/a/y/?$" "/a/old/y"`,
    `RedirectMatch 301 "^/t(/.*)?$" "/a/old$1"`,
  ])
}

test "a retired page's address is gone even if the folder's new place has a namesake"
    with scenarios {
  operations =
    published("/a-b /a-b/x /a /a/b") + ["retire /a/b", "move /a /z", "publish /z/b", "retire /a-b"]
  expect_export("export -", dated(operations), [
    `RedirectMatch 410 "^/a/b/?$"`,
    `RedirectMatch 301 "^/a/?$" "/z"`,
    `RedirectMatch 410 "^/a-b(/.*)?$"`,
  ])
}

test "an exact export has a line for every old address" with scenarios {
  operations = published("/cs /cs/staff /cs/club") + ["move /cs /inf", "retire /inf/club"]
  expect_export("export --exact --temporary -", dated(operations), [
    `RedirectMatch 410 "^/cs/club/?$"`,
    `RedirectMatch 302 "^/cs/staff/?$" "/inf/staff"`,
    `RedirectMatch 302 "^/cs/?$" "/inf"`,
    `RedirectMatch 410 "^/inf/club/?$"`,
  ])
}

test "an exact line lets the folder line above it answer for the addresses below it"
    with scenarios {
  operations = published("/a /a/m /a/m/x /a/m/y")
    + ["move /a /b", "move /b/m /c", "publish /b/m reuse", "move /c/x /b/m/x", "move /c/y /b/m/y"]
  expect_export("export -", dated(operations), [
    `RedirectMatch 301 "^/a/m/?$" "/c"`,
    `RedirectMatch 301 "^/a(/.*)?$" "/b$1"`,
    `RedirectMatch 301 "^/c/x/?$" "/b/m/x"`,
    `RedirectMatch 301 "^/c/y/?$" "/b/m/y"`,
  ])
}
