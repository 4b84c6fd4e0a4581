// Applies a history's operations to the Python module's tree, with the new upkeep following along.
import ./audit { Findings }
import ./history { Entry }
import ./links { AddressInUse, Links }
import ./old_site { Refused, Site }
import ./tree { Tree }

pub type Replay { pub readonly site: Site, pub readonly links: Links }

pub data RefusedLine { line_number: Int, reason: Text }

pub fn Replay.new() -> Replay { Replay { site: Site.open(), links: Links.new() } }

pub fn Replay.of(entries: [Entry]) -> Replay {
  var replay = Replay.new()
  for entry in entries { replay.apply(entry) }
  replay
}

// A refusal ends the replay. The Python module has no undo, so its tree may be a step ahead by
// then.
pub fn Replay.apply(edit self, entry: Entry) {
  {
    @site.apply(entry.operation)
    @links.update(Tree.of(@site.pages()), entry.may_reuse)
  } catch failure {
    reason = match failure {
      Refused(refused) => refused.reason
      AddressInUse(in_use) => "{in_use.address} still leads to the page at {in_use.leads_to}. "
        + "To take it over, end the line with reuse"
    }

    fail RefusedLine { line_number: entry.line_number, reason }
  }
}

// Tries every address ever published against both sets of redirects.
pub fn Replay.audit(self) -> Findings {
  addresses = @links.owners.keys()
  audit.compare(addresses, @site.visit_all(addresses), @links)
}
