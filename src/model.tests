// A plain model of the spec, and the generated histories that tests put through it.
import random
import ./audit { Fault }

// With so few names, and picks among the live pages, addresses are often reused and merged.
// `ab` begins with one name and ends with another, so a match of part of a name goes wrong on it.
pub type Name = a | b | c | ab
pub type Pick = Int where 0 <= it < pick_count

const pick_count = 24

pub type Step =
  | publish(below: Pick, Name)
  | move(Pick, below: Pick, Name)
  | merge(Pick, into: Pick)
  | retire(Pick)

// The model has no page numbers and no rules. It rewrites every address's destination by hand.
pub data Model {
  live: List<Text> = [],
  titles: Map<Text, Text> = Map(),  // Each live page's, and no two pages are given the same one.
  published: Int = 0,
  leads_to: Map<Text, Text?> = Map(),
  old_redirects: Map<Text, Text> = Map(),
  year: Int = 2020,
  retired_in: Map<Text, Int> = Map(),  // The year in which each address last lost its page.
  changes: List<Change> = [],
}

// A step that the model has applied.
pub data Change {
  year: Int,
  line: Text,                 // As in a history, but with no date and no `reuse`.
  taken: List<(Text, Text)>,  // The addresses that it took from live pages, and where each led.
}

pub fn Change.with_reuse(self) -> Text { "{@line} reuse" }

pub fn Change.with_reuse_if_needed(self) -> Text {
  if @taken.is_empty() { @line } else { @with_reuse() }
}

pub fn is_within(path: Str, folder: Str) -> Bool { "{path}/".starts_with("{folder}/") }

fn Model.page(self, pick: Pick) -> Text { @live[pick % @live.size] }

fn Model.place(self, below: Pick, name: Name) -> Text {
  "{@live.get(below % (@live.size + 1)) else ""}/{name.name}"
}

// Sends everything within `from` to `to`, or retires it.
fn Model.relocate(edit self, from: Str, to: Str?) {
  for link, edit destination in @leads_to {
    if destination is some(path) and is_within(path, from) {
      destination = to.map(folder => folder + path.trim_prefix(from))
      if to is none { @retired_in[link] = @year }
    }
  }

  @live = Set.of(@leads_to.values().filter_map(destination => destination)).keys()
  leaving = @titles.filter((path, _) => is_within(path, from))
  @titles.retain((path, _) => not is_within(path, from))
  folder = to else return
  for path, title in leaving {
    _ = @titles.get_or_insert(folder + path.trim_prefix(from), title)
  }

  @old_redirects[from] = folder
}

// Returns none, and changes nothing, if the tree doesn't allow the step.
pub fn Model.apply(edit self, step: Step) -> Change? {
  line = try @change_tree(step)
  taken = @settle()
  change = Change { year: @year, line, taken }
  @changes.push(change)
  change
}

// Returns the step as a line of a history.
fn Model.change_tree(edit self, step: Step) -> Text? {
  if @live.is_empty() and step is not :publish(_, _) { return none }
  match step {
    :publish(below, name) => {
      path = @place(below, name)
      if @live.has(path) { return none }
      @live.push(path)
      @published += 1
      @titles[path] = "Page {@published}"
      "publish {path} \"{@titles[path]}\""
    }
    :move(pick, below, name) => {
      from = @page(pick)
      to = @place(below, name)
      if @live.has(to) or is_within(to, from) { return none }
      @relocate(from, to)
      "move {from} {to}"
    }
    :merge(pick, into) => {
      from = @page(pick)
      to = @page(into)
      if is_within(to, from) { return none }
      @relocate(from, to)
      "merge {from} {to}"
    }
    :retire(pick) => {
      path = @page(pick)
      @relocate(path, none)
      "retire {path}"
    }
  }
}

// Gives each live page its own address. Returns those that this took from other live pages, each
// with where it led.
fn Model.settle(edit self) -> List<(Text, Text)> {
  taken = @leads_to.filter_map((path, destination) => {
    if destination is some(now) and now != path and @live.has(path) { (path, now) } else { none }
  })

  for path in @live { @leads_to[path] = path }
  taken
}

pub fn model_after(steps: [Step]) -> Model {
  var model = Model {}
  for step in steps { _ = model.apply(step) }
  model
}

pub const first_year = 2000

pub fn model_over_years(steps: [Step], steps_per_year: Int) -> Model {
  var model = Model {}
  for at, step in steps {
    model.year = first_year + at / steps_per_year
    _ = model.apply(step)
  }

  model
}

// Every line ends with `reuse`, whether or not it takes an address.
pub fn Model.history(self) -> Text {
  @changes.map(change => "{change.year}-01-01 {change.with_reuse()}\n").join("")
}

pub fn Model.old_addresses(self) -> List<(Text, Text?)> {
  @leads_to.filter_map((path, now) => if now == path { none } else { (path, now) })
}

pub fn Model.forgotten_before(self, year: Int) -> List<Text> {
  @leads_to.keys().filter(path => @leads_to[path] is none and @retired_in[path] < year)
}

pub fn Model.old_redirect(self, path: Str) -> Text? {
  matching = @old_redirects.keys().filter(from => is_within(path, from))
  from = try matching.max_by(folder => folder.size)
  @old_redirects[from] + path.trim_prefix(from)
}

pub fn Model.fault(self, start: Text) -> Fault? {
  var path = copy start
  for hops in 0..=20 {
    if @live.has(path) {
      return if @leads_to[start] == path { none } else { :differs }
    }

    path = @old_redirect(path) else {
      return if hops == 0 and @leads_to[start] is none { none } else { :dead_end }
    }
  }

  :looping
}

// Two departments with namesake pages, so that even a short run has folders to move.
pub const opening: List<Step> = [
  :publish(0, :a),
  :publish(0, :a),
  :publish(0, :b),
  :publish(3, :b),
  :publish(3, :a),
  :publish(1, :c),
]

// A long run through the Python module is slow, so those tests try only a few.
pub type Seed = u32 where it < 24

// A generated list of steps is short, and retires as often as it publishes. This one lets a site
// grow, so that folders move several times and into each other.
pub fn long_run(seed: u32) -> List<Step> {
  var rng = random.new(seed), steps = copy opening
  for _ in 0..60 {
    first = Pick(rng.below(pick_count))
    second = Pick(rng.below(pick_count))
    name = Name.all[rng.below(Name.all.size)]
    steps.push(match rng.below(12) {
      0..=4 => :publish(first, name)
      5..=9 => :move(first, second, name)
      10 => :merge(first, second)
      else => :retire(first)
    })
  }

  steps
}
