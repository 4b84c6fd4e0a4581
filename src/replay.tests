// Replays generated histories, and compares everything with a plain model of the spec.
import ./address { Address }
import ./helpers { dated }
import ./history
import ./model { Model, Seed, Step, long_run, opening }
import ./old_site { OldSite, Page, PageId }
import ./shortest_table { fewest_rules }

fn expect_agreement(replay: Replay, model: Model) {
  findings = replay.audit()
  expect replay.links.owners.size == model.leads_to.size
  for path, destination in model.leads_to {
    address = Address(path)
    expected = destination.map(page => Address(page))
    expect replay.links.destination(address) == expected
    expect findings.get(address)?.verdict.fault == model.fault(path)

    // The rules are right as they are printed, without a check that their target is live.
    if not model.live.has(path) { expect replay.links.rules.target(address) == expected }
  }
}

// Nobody is told to add `reuse` without being shown all that it would take.
fn expect_refusal(lines: [Text], taken: [(Text, Text)]) {
  _ = Replay.of(history.parse(dated(lines))) catch RefusedLine(refused) {
    sentences = refused.reason.split_text(". ").map(sentence => Text(sentence))
    expect sentences[..sentences.size - 1].sorted()
      == taken.map(((path, now)) => "{path} still leads to the page at {now}").sorted()
    expect refused.line_number == lines.size
    return
  }

  panic("an address was taken without reuse")
}

fn expect_agreement_throughout(steps: [Step]) {
  var model = Model {}, replay = Replay.new(), lines = List<Text>()
  for step in steps {
    change = model.apply(step) else continue
    if not change.taken.is_empty() { expect_refusal(lines + [change.line], change.taken) }
    line = change.with_reuse_if_needed()
    _ = replay.apply(history.parse(dated([line]))[0])
    lines.push(line)
    expect_agreement(replay, model)
  }

  expect replay.links.rules.listing().lines().size == fewest_rules(model.old_addresses())
}

test "a replay agrees with the model after every operation" (steps: List<Step>) {
  expect_agreement_throughout(opening + steps)
}

test "a long replay agrees with the model after every operation" (seed: Seed) {
  expect_agreement_throughout(long_run(seed))
}

test "what's done to /bio leaves /biology alone" {
  operation =
    each("move /bio /life", "move /bio /biology/bio", "merge /bio /biology", "retire /bio")
  replay = Replay.of(history.parse(dated([
    "publish /bio",
    "publish /bio/x",
    "publish /biology",
    "publish /biology/y",
    "publish /biology/z",
    "retire /biology/z",
    operation,
  ])))
  expect replay.links.answer("/biology") == :page and replay.links.answer("/biology/y") == :page
  expect replay.links.rules.target("/biology/z") is none
  expect replay.audit().is_empty()
}

test "a page that the Python module loses or renumbers in a move doesn't pass as retired" {
  entries = history.parse(dated(["publish /a", "move /a /b"]))
  var replay = Replay.of(entries[..1])
  renumbered = Page { address: "/b", id: PageId(2), absorbed: [] }
  Site.pages.answer_next(each([], [renumbered]))
  expect replay.apply(entries[1]) fails RefusedLine {
    line_number: 2,
    reason: "the Python module's pages aren't the ones that this operation should leave",
  }
}

// The addresses whose pages were retired before a date.
fn addresses_retired_before(date: Str, input: Str) -> Text {
  replay = Replay.of(history.parse(input))
  pages = replay.retired_before(time.Date.read(date) else panic("a date"))
  replay.links.owners.filter((_, id) => pages.has(id)).map((address, _) => "{address}").join(" ")
}

test "a page is dated by the retire that removes it, and a merged one by its survivor's" {
  input = """
    2010-01-01 publish /bio "Bio"
    2010-01-01 publish /bio/early "Early"
    2010-01-01 publish /bio/late "Late"
    2010-01-01 publish /biology "Biology"
    2010-01-01 publish /merged "Merged"
    2011-01-01 merge /merged /bio/late
    2012-06-30 retire /bio/early
    2013-12-31 retire /bio

    """
  expect addresses_retired_before(each("0001-01-01", "2012-05-31", "2012-06-30"), input) == ""
  expect addresses_retired_before(each("2012-07-01", "2013-12-31"), input) == "/bio/early"
  expect addresses_retired_before(each("2014-01-01", "9999-12-31"), input)
    == "/bio /bio/early /bio/late /merged"
}
