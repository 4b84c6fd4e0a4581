// `export` warns of each line that may hide a live page's index.
import server/scenarios { CommandResult, run_command }
import /src/helpers { dated }
import /src/main { expect_export, with_tool }
import /src/model { Seed, long_run, model_over_years }
import /src/model_export { serve }

fn index_warning(address: Str) -> Text {
  "oldlinks: warning: {address}: Apache's DirectoryIndex may make this line hide the page above\n"
}

// Turns two of the model's names into index pages, and the others into near misses.
fn with_index_names(text: Str) -> Text {
  text
    .replace("/ab", "/old-index.html")
    .replace("/a", "/index")
    .replace("/b", "/index.html")
    .replace("/c", "/index.php.en")
}

test "export warns of an index page that was merged into its folder" with scenarios {
  input = dated(["publish /a", "publish /a/index.html", "merge /a/index.html /a"])
  with_tool(() => {
    expect run_command("export -", input: input) == CommandResult {
      stdout: `RedirectMatch 301 "^/a/index\.html/?$" "/a"` + "\n",
      stderr: index_warning("/a/index.html"),
    }
  })
}

test "export warns of a 410 for the home page's index" with scenarios {
  input = dated(["publish /index.php", "retire /index.php"])
  with_tool(() => {
    expect run_command("export --exact -", input: input) == CommandResult {
      stdout: `RedirectMatch 410 "^/index\.php/?$"` + "\n",
      stderr: index_warning("/index.php"),
    }
  })
}

test "export doesn't warn of /Index.html, since letter case matters" with scenarios {
  input = dated(["publish /Index.html", "retire /Index.html"])
  expect_export("export -", input, [`RedirectMatch 410 "^/Index\.html/?$"`])
}

test "a warning gives the whole of a long address, in its one spelling" with scenarios {
  ending = "é%20".repeat(1000)
  input = dated(["publish /%69ndex%2e{ending}", "retire /index.{ending}"])
  with_tool(() => {
    expect run_command("export -", input: input).stderr == index_warning("/index.{ending}")
  })
}

test "export warns of just the lines that a server would meet in asking for a live page's index" (
  seed: Seed,
) with scenarios {
  model = model_over_years(long_run(seed), steps_per_year: 1)
  input = with_index_names(model.history())
  folders = model.live.map(page => with_index_names(page)) + [""]
  requests = folders.flat_map(folder => ["{folder}/index.html", "{folder}/index.php.en"])
  with_tool(() => {
    for options in ["", "--exact --temporary", "--forget-before 2040-01-01"] {
      result = run_command("export {options} -", input: input)
      met = result.stdout.lines()
        .flat_map(line => requests.filter(request => serve(line, request) != :no_match))
      expect result.stderr == met.map(request => index_warning(request)).join("")
      expect result.exit_code == 0
    }
  })
}
