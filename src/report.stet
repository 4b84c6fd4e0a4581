// Words what the audits of a replay find, and which addresses its operations reuse.
import printf
import unicode
import ./address { Address }
import ./audit { Fault, Findings }
import ./history { Entry }
import ./links { Taken }
import ./old_site { Site, Visit }
import ./replay { Replay }

pub type Report {
  operations: Int = 0,
  standing: Findings = Map(),  // What the latest audit found.
  ever_found: Set<(Address, Fault)> = Set(),
}
  claim every address, finding in @standing { @ever_found.has((address, finding.verdict.fault)) }

pub fn Report.new() -> Report { Report {} }

pub fn Report.is_clean(self) -> Bool { @ever_found.is_empty() }

// Audits the replay, which has just applied `entry`, and returns the text for what that changed.
pub fn Report.add(edit self, entry: Entry, taken: Taken, replay: Replay) -> Text {
  claim Replay.audit.calls.size == 1
  claim last Replay.audit returned found and identical(@standing, found)
  claim has_recorded(old self, self)

  // The text is what was reused and then what changed since the previous audit, under one heading.
  claim any change_lines(earlier, later, _) returned lines {
    identical(earlier, old @standing)
      and identical(later, @standing)
      and result == section(entry, reuse_lines(taken) + lines)
  }

  findings = replay.audit()
  text = section(entry, reuse_lines(taken) + change_lines(@standing, findings, replay))
  @record(findings)
  text
}

// The summary and the exit code come from a record of just what the audits have found.
spec fn has_recorded(before: Report, after: Report) -> Bool {
  after.operations == before.operations + 1
    and after.is_clean() == (before.is_clean() and after.standing.is_empty())
    and every found: (Address, Fault) {
      after.ever_found.has(found)
        == (before.ever_found.has(found) or after.standing.get(found.0)?.verdict.fault == found.1)
    }
}

fn Report.record(edit self, take findings: Findings) {
  claim identical(@standing, old findings)
  claim has_recorded(old self, self)

  for address in audit.arisen(@standing, findings) {
    @ever_found.add((address, findings[address].verdict.fault))
  }

  @operations += 1
  @standing = findings
}

fn reuse_lines(taken: Taken) -> List<Text> {
  // There's a line for each address, and no other.
  claim result.size == taken.size
  claim every address, now in taken {
    result.has("  reused: {address} (its earlier page is now at {now})\n")
  }

  taken.map((address, now) => "  reused: {address} (its earlier page is now at {now})\n")
}

spec fn tells(lines: [Text], address: Address, fault: Fault) -> Bool {
  lines.has("  {fault.label}: {address}\n")
}

fn change_lines(earlier: Findings, later: Findings, replay: Replay) -> List<Text> {
  // Each finding is told when it arises or changes, and when it clears.
  claim every address, finding in later {
    if audit.has_arisen(address, earlier, later) { tells(result, address, finding.verdict.fault) }
  }

  claim every address, _ in earlier { later.has(address) or result.has("  cleared: {address}\n") }

  // There's nothing else, but for the two routes of each that arose.
  claim result.size == 3 * audit.arisen(earlier, later).size + audit.cleared(earlier, later).size

  arisen = audit.arisen(earlier, later)
  var lines = List<Text>()
  for at, address in arisen {
    invariant every told in arisen[..at] { tells(lines, told, later[told].verdict.fault) }

    finding = later[address]
    lines.push("  {finding.verdict.fault.label}: {address}\n")
    lines.push("    old: {old_route(replay.site, address, finding.visit)}\n")
    lines.push("    new: {new_route(replay, address)}\n")
  }

  lines + audit.cleared(earlier, later).map(address => "  cleared: {address}\n")
}

fn section(entry: Entry, lines: [Text]) -> Text {
  claim if lines.is_empty() { result == "" } else { result.bytes.ends_with(lines.join("") + "\n") }

  if lines.is_empty() { return "" }
  "line {entry.line_number}: {entry.summary()}\n{lines.join("")}\n"
}

pub fn Report.summary(self, replay: Replay) -> Text {
  operations = @operations.with_noun("operation", "operations")
  addresses = replay.links.owners.size.with_noun("address", "addresses")
  pages = replay.links.tree.ids.size.with_noun("live page", "live pages")
  totals = "{operations}, {addresses} ever published, {pages}.\n"
  if @is_clean() {
    return totals + "No loops, dead ends or differing destinations.\n"
  }

  var rows: List<List<Text>> = [["Addresses with", "ever", "now"]]
  for fault in Fault.all {
    ever = @ever_found.count(((_, found)) => found == fault)
    now = @standing.count((_, finding) => finding.verdict.fault == fault)
    rows.push(["  {fault.heading}", "{ever}", "{now}"])
  }

  totals + unicode.format_table(rows, [:left, :right, :right])
}

// Shows where each address leads on both sides, whether or not they agree.
pub fn routes(replay: Replay, addresses: [Address]) -> Text {
  var text = ""
  for at, visit in replay.site.visit_all(addresses) {
    text.add("old: {old_route(replay.site, addresses[at], visit)}\n")
    text.add("new: {new_route(replay, addresses[at])}\n")
  }

  text
}

fn old_route(site: Site, address: Address, visit: Visit) -> Text {
  path = ([address] + visit.hops).map(step => "{step}").join(" -> ")
  ending: Text = match visit.ending {
    :page => quoted_title(site, visit.hops.last() else address)
    :not_found => "(not found)"
    :circle => "(goes round for ever)"
    :too_many_hops => "(too many redirects)"
  }

  "{path} {ending}"
}

fn new_route(replay: Replay, address: Address) -> Text {
  match replay.links.answer(address) {
    :page => "{address} {quoted_title(replay.site, address)}"
    :redirect(target) => "{address} -> {target} {quoted_title(replay.site, target)}"
    :no_page =>
      "{address} ({if replay.links.owners.has(address) { "retired" } else { "not found" }})"
  }
}

fn quoted_title(site: Site, address: Address) -> Text {
  "\"{printf.replace_control_chars(site.title(address))}\""
}
