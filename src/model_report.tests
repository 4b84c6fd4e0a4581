// What the commands have to print, worked out from the model. It tells pages apart by their titles.
import ./audit { Fault }
import ./model { Model }

pub data ModelReport { text: Text = "", audits: List<Map<Text, Seen>> = [] }
pub data Seen { fault: Fault, old_title: Text?, new_title: Text? }

table label(fault: Fault) -> Str {
  :looping  => "loop"
  :dead_end => "dead end"
  :differs  => "differs"
}

pub fn old_route(model: Model, start: Text) -> Text {
  var path = copy start, visited = List<Text>()
  loop {
    route = (visited + [path]).join(" -> ")
    if visited.has(path) { return "{route} (goes round for ever)" }
    if visited.size > 20 { return "{visited.join(" -> ")} (too many redirects)" }
    if model.titles.get(path) is some(title) { return "{route} \"{title}\"" }
    visited.push(path)
    path = model.old_redirect(path) else return "{route} (not found)"
  }
}

pub fn new_route(model: Model, path: Text) -> Text {
  now = model.leads_to[path] else return "{path} (retired)"
  "{if now == path { "" } else { "{path} -> " }}{now} \"{model.titles[now]}\""
}

fn title_in(route: Str) -> Text? { Text(try route.cut('"').1) }

pub fn ModelReport.is_clean(self) -> Bool { @audits.all(found => found.is_empty()) }

// The model has just applied `line`.
pub fn ModelReport.add(edit self, line: Str, taken: [(Text, Text)], model: Model) {
  previous = @audits.last() else Map()
  var found = Map<Text, Seen>(), changes = ""
  for (path, now) in taken {
    changes.add("  reused: {path} (its earlier page is now at {now})\n")
  }

  for path, _ in model.leads_to {
    fault = model.fault(path) else {
      if previous.has(path) { changes.add("  cleared: {path}\n") }
      continue
    }

    (before, after) = (old_route(model, path), new_route(model, path))
    found[path] = Seen { fault, old_title: title_in(before), new_title: title_in(after) }
    if previous.get(path) != found[path] {
      changes.add("  {label(fault)}: {path}\n    old: {before}\n    new: {after}\n")
    }
  }

  @audits.push(found)
  if changes != "" {
    @text.add("line {@audits.size}: 2020-01-01 {without_title(line)}\n{changes}\n")
  }
}

fn without_title(line: Str) -> Text { line.cut('"').0.trim() + (line.cut_last('"').1 else "") }

pub fn ModelReport.summary(self, model: Model) -> Text {
  totals = "{@audits.size} operations, {model.leads_to.size} addresses ever published, "
    + "{model.live.size.with_noun("live page", "live pages")}.\n"
  if @is_clean() {
    return totals + "No loops, dead ends or differing destinations.\n"
  }

  totals + """
    Addresses with            ever  now
      loops                 {@counts(model, :looping)}
      dead ends             {@counts(model, :dead_end)}
      differing destinations{@counts(model, :differs)}

    """
}

fn ModelReport.counts(self, model: Model, fault: Fault) -> Text {
  paths = model.leads_to.keys()
  ever = paths.count(path => @audits.any(found => found.get(path)?.fault == fault))
  now = paths.count(path => model.fault(path) == fault)
  "{ever}".pad_start(6) + "{now}".pad_start(5)
}

// No rule gives the order of one operation's findings, so the model doesn't copy it. Reused
// addresses are sorted too, and another test compares their order with a refusal's.
pub fn with_findings_sorted(report: Str) -> List<Text> {
  report.split_text("\n\n").map(section => {
    if not section.starts_with("line ") { return Text(section) }
    findings = section.replace("\n    ", "\t")
    lines = findings.lines()
    "{lines[0]}\n{lines[1..].sorted().join("\n")}"
  })
}
