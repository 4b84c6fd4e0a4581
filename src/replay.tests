// Replays generated histories, and compares everything with a plain model of the spec.
import ./address { Address }
import ./helpers { dated }
import ./history

// With so few names, and picks among the live pages, addresses are often reused and merged.
type Name = a | b | c
type Pick = Int where 0 <= it < 12

type Step =
  | publish(below: Pick, Name)
  | move(Pick, below: Pick, Name)
  | merge(Pick, into: Pick)
  | retire(Pick)

// The model has no page numbers and no rules. It rewrites every address's destination by hand.
data Model {
  live: List<Text> = [],
  leads_to: Map<Text, Text?> = Map(),
  old_redirects: Map<Text, Text> = Map(),
}

fn is_within(path: Str, folder: Str) -> Bool { "{path}/".starts_with("{folder}/") }

fn Model.page(self, pick: Pick) -> Text { @live[pick % @live.size] }

fn Model.place(self, below: Pick, name: Name) -> Text {
  "{@live.get(below % (@live.size + 1)) else ""}/{name.name}"
}

// Sends everything within `from` to `to`, or retires it.
fn Model.relocate(edit self, from: Str, to: Str?) {
  for _, edit destination in @leads_to {
    if destination is some(path) and is_within(path, from) {
      destination = to.map(folder => folder + path.trim_prefix(from))
    }
  }

  @live = Set.of(@leads_to.values().filter_map(destination => destination)).keys()
  if to is some(folder) { @old_redirects[from] = folder }
}

// Returns the step as a line of a history, or none if the tree can't take it.
fn Model.apply(edit self, step: Step) -> Text? {
  if @live.is_empty() and step is not :publish(_, _) { return none }
  match step {
    :publish(below, name) => {
      path = @place(below, name)
      if @live.has(path) { return none }
      @live.push(path)
      "publish {path}"
    }
    :move(pick, below, name) => {
      from = @page(pick)
      to = @place(below, name)
      if @live.has(to) or is_within(to, from) { return none }
      @relocate(from, to)
      "move {from} {to}"
    }
    :merge(pick, into) => {
      from = @page(pick)
      to = @page(into)
      if is_within(to, from) { return none }
      @relocate(from, to)
      "merge {from} {to}"
    }
    :retire(pick) => {
      path = @page(pick)
      @relocate(path, none)
      "retire {path}"
    }
  }
}

// Gives each live page its own address, and returns whether that took one from another live page.
fn Model.settle(edit self) -> Bool {
  reuses = @live.any(path => @leads_to.has(path) and @leads_to[path] is some(now) and now != path)
  for path in @live { @leads_to[path] = path }
  reuses
}

fn Model.fault(self, start: Text) -> audit.Fault? {
  var path = copy start
  for hops in 0..=20 {
    if @live.has(path) {
      return if @leads_to[start] == path { none } else { :differs }
    }

    matching = @old_redirects.keys().filter(from => is_within(path, from))
    from = matching.max_by(folder => folder.size) else {
      return if hops == 0 and @leads_to[start] is none { none } else { :dead_end }
    }

    path = @old_redirects[from] + path.trim_prefix(from)
  }

  :looping
}

fn expect_agreement(replay: Replay, model: Model) {
  findings = replay.audit()
  expect replay.links.owners.size == model.leads_to.size
  for path, destination in model.leads_to {
    address = Address(path)
    expected = destination.map(page => Address(page))
    expect replay.links.destination(address) == expected
    expect findings.get(address)?.verdict.fault == model.fault(path)

    // The rules are right as they are printed, without a check that their target is live.
    if not model.live.has(path) { expect replay.links.rules.target(address) == expected }
  }
}

// Two departments with namesake pages, so that even a short run has folders to move.
const opening: List<Step> = [
  :publish(0, :a),
  :publish(0, :a),
  :publish(0, :b),
  :publish(3, :b),
  :publish(3, :a),
  :publish(1, :c),
]

test "a replay agrees with the model after every operation" (steps: List<Step>) {
  var model = Model {}, replay = Replay.new(), lines = List<Text>()
  for step in opening + steps {
    var line = model.apply(step) else continue
    if model.settle() {
      expect Replay.of(history.parse(dated(lines + [line]))) fails RefusedLine { .. }
      line.add(" reuse")
    }

    replay.apply(history.parse(dated([line]))[0])
    lines.push(line)
    expect_agreement(replay, model)
  }
}
