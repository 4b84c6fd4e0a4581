// Words what the audits of a replay find.
import printf
import unicode
import ./address { Address }
import ./audit { Fault, Findings }
import ./history { Entry }
import ./old_site { Site, Visit }
import ./replay { Replay }

pub type Report {
  operations: Int = 0,
  standing: Findings = Map(),  // What the latest audit found.
  ever_found: Set<(Address, Fault)> = Set(),
}

pub fn Report.new() -> Report { Report {} }

pub fn Report.is_clean(self) -> Bool { @ever_found.is_empty() }

// Audits the replay, which has just applied `entry`, and returns the text for what that changed.
pub fn Report.add(edit self, entry: Entry, replay: Replay) -> Text {
  findings = replay.audit()
  var text = ""
  for address in audit.arisen(@standing, findings) {
    finding = findings[address]
    @ever_found.add((address, finding.verdict.fault))
    text.add("  {finding.verdict.fault.label}: {address}\n")
    text.add("    old: {old_route(replay.site, address, finding.visit)}\n")
    text.add("    new: {new_route(replay, address)}\n")
  }

  for address in audit.cleared(@standing, findings) { text.add("  cleared: {address}\n") }
  @operations += 1
  @standing = findings
  if text.is_empty() { "" } else { "line {entry.line_number}: {entry.summary()}\n{text}\n" }
}

pub fn Report.summary(self, replay: Replay) -> Text {
  operations = @operations.with_noun("operation", "operations")
  addresses = replay.links.owners.size.with_noun("address", "addresses")
  pages = replay.links.tree.ids.size.with_noun("live page", "live pages")
  totals = "{operations}, {addresses} ever published, {pages}.\n"
  if @is_clean() {
    return totals + "No loops, dead ends or differing destinations.\n"
  }

  var rows: List<List<Text>> = [["Addresses with", "ever", "now"]]
  for fault in Fault.all {
    ever = @ever_found.count(((_, found)) => found == fault)
    now = @standing.count((_, finding) => finding.verdict.fault == fault)
    rows.push(["  {fault.heading}", "{ever}", "{now}"])
  }

  totals + unicode.format_table(rows, [:left, :right, :right])
}

// Shows where each address leads on both sides, whether or not they agree.
pub fn routes(replay: Replay, addresses: [Address]) -> Text {
  var text = ""
  for at, visit in replay.site.visit_all(addresses) {
    text.add("old: {old_route(replay.site, addresses[at], visit)}\n")
    text.add("new: {new_route(replay, addresses[at])}\n")
  }

  text
}

fn old_route(site: Site, address: Address, visit: Visit) -> Text {
  path = ([address] + visit.hops).map(step => "{step}").join(" -> ")
  ending: Text = match visit.ending {
    :page => quoted_title(site, visit.hops.last() else address)
    :not_found => "(not found)"
    :circle => "(goes round for ever)"
    :too_many_hops => "(too many redirects)"
  }

  "{path} {ending}"
}

fn new_route(replay: Replay, address: Address) -> Text {
  match replay.links.answer(address) {
    :page => "{address} {quoted_title(replay.site, address)}"
    :redirect(target) => "{address} -> {target} {quoted_title(replay.site, target)}"
    :no_page =>
      "{address} ({if replay.links.owners.has(address) { "retired" } else { "not found" }})"
  }
}

fn quoted_title(site: Site, address: Address) -> Text {
  "\"{printf.replace_control_chars(site.title(address))}\""
}
