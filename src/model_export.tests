// A plain model of `export`, which tries both kinds of line at every address, and of a server that
// obeys what it prints. Both are only for names that are spelled with letters, though the server
// takes dots too.
import ./model { Model, is_within }

// Each old address, with where its page is now.
type Answers = Map<Text, Text?>

data FolderLine { path: Text, target: Text? }

pub fn expected_export(model: Model, exact_only: Bool) -> Text {
  answers = Map.of_pairs(model.old_addresses())
  Export { published: model.leads_to.keys(), answers, exact_only }.lines_below("", none).join("")
}

data Export { published: List<Text>, answers: Answers, exact_only: Bool }

fn Export.lines_below(self, path: Text, above: FolderLine?) -> List<Text> {
  children = @published.filter(child => child.cut_last('/').0 == path)
  children.sorted().flat_map(child => @lines_within(child, above))
}

fn Export.lines_within(self, path: Text, above: FolderLine?) -> List<Text> {
  below = @lines_below(path, above)
  if not @answers.has(path) { return below }

  target = @answers[path]
  if above is some(line) and line.target.map(to => to + path.trim_prefix(line.path)) == target {
    return below
  }

  with_exact = below + [written("^{path}/?$", target)]
  if @exact_only { return with_exact }

  with_folder = @lines_below(path, FolderLine { path, target })
    + [written("^{path}(/.*)?$", target.map(to => "{to}$1"))]
  if with_folder.size < with_exact.size { with_folder } else { with_exact }
}

fn written(pattern: Str, target: Text?) -> Text {
  match target {
    some(to) => "RedirectMatch 301 \"{pattern}\" \"{to}\"\n"
    none => "RedirectMatch 410 \"{pattern}\"\n"
  }
}

// Takes lines out of a full export. A line stays if any address that it answers isn't forgotten, or
// would be redirected by the lines after it.
pub fn expected_forgetting(listing: Str, model: Model, forgotten: [Text]) -> Text {
  lines = listing.lines()
  var kept = "", unanswered = model.leads_to.keys()
  for at, line in lines {
    answered = unanswered.filter(path => serve(line, path) != :no_match)
    unanswered.retain(path => not answered.has(path))
    later = lines[at + 1..].join("\n")
    if answered.any(path => not forgotten.has(path) or serve(later, path) is :redirect(_)) {
      kept.add("{line}\n")
    }
  }

  kept
}

pub type Response = no_match | gone | redirect(Text)

pub fn serve(listing: Str, request: Str) -> Response {
  for line in listing.lines() {
    parts = line.split('"').list()
    rest = captured(parts[1].trim_prefix("^").replace(`\.`, "."), request) else continue
    target = parts.get(3) else return :gone
    return :redirect(target.replace("$1", rest))
  }

  :no_match
}

fn captured(pattern: Str, request: Str) -> Text? {
  if pattern.strip_suffix("(/.*)?$") is some(folder) {
    return if is_within(request, folder) { request.trim_prefix(folder) } else { none }
  }

  path = pattern.trim_suffix("/?$")
  if request == path or request == "{path}/" { "" } else { none }
}
