// Compares what the commands print for generated histories with what the models do.
import server/scenarios { CommandResult, run_command }
import /src/helpers { dated }
import /src/main { with_tool }
import /src/model { Model, Seed, Step, long_run, opening }
import /src/model_export { expected_export }
import /src/model_report { ModelReport, new_route, old_route, with_findings_sorted }

// Unless `marks_reuse` is set, the history ends with the first operation that needs the mark.
fn expect_model_output(steps: [Step], marks_reuse: Bool) {
  var model = Model {}, expected = ModelReport {}, lines = List<Text>()
  for step in steps {
    change = model.apply(step) else continue
    if not marks_reuse and not change.taken.is_empty() {
      return expect_check(lines + [change.line], 2, expected.text)
    }

    line = change.with_reuse_if_needed()
    lines.push(line)
    expected.add(line, change.taken, model)
  }

  exit_code: u8 = if expected.is_clean() { 0 } else { 1 }
  expect_check(lines, exit_code, expected.text + expected.summary(model))

  paths = model.leads_to.keys()
  routes = paths.map(path => "old: {old_route(model, path)}\nnew: {new_route(model, path)}\n")
  expect run_command("trace - {paths.join(" ")}", input: dated(lines))
    == CommandResult { stdout: routes.join("") }
  expect run_command("export -", input: dated(lines))
    == CommandResult { stdout: expected_export(model, exact_only: false) }
}

fn expect_check(lines: [Text], exit_code: u8, stdout: Str) {
  result = run_command("check -", input: dated(lines))
  expect with_findings_sorted(result.stdout) == with_findings_sorted(stdout)
  expect result.exit_code == exit_code
}

test "check, trace and export print what the model does" (steps: List<Step>) with scenarios {
  with_tool(() => expect_model_output(opening + steps, marks_reuse: true))
}

test "commands match the model on a long history, and a refusal leaves what check printed" (
  seed: Seed,
) with scenarios {
  with_tool(() => {
    for marks_reuse in [true, false] { expect_model_output(long_run(seed), marks_reuse) }
  })
}
