// Applies a history's operations to the Python module's tree, with the new upkeep following along.
import time
import ./address { lies_in }
import ./audit { Findings }
import ./history { Entry }
import ./links { AddressesInUse, Links, Taken }
import ./old_site { PageId, Site }
import ./outcome { carries }
import ./tree { Tree }

pub type Replay {
  pub readonly site: Site,
  pub readonly links: Links,
  pub readonly retired_on: Map<PageId, time.Date> = Map(),
}

pub data RefusedLine { line_number: Int, reason: Text }

pub fn Replay.new() -> Replay { Replay { site: Site.open(), links: Links.new() } }

pub fn Replay.of(entries: [Entry]) -> Replay {
  // Each operation is applied in its turn, and none is skipped.
  claim before Replay.apply(_, entry) { entries.get(Replay.apply.calls.size) == entry }
  claim if succeeds {
    Replay.apply.calls.size == entries.size and Replay.apply never failed
  }

  var replay = Replay.new()
  for entry in entries { _ = replay.apply(entry) }
  replay
}

// A refusal ends the replay. The Python module has no undo, so its tree may be a step ahead by
// then.
pub fn Replay.apply(edit self, entry: Entry) -> Taken {
  // Each link goes where the operation carries its page, unless its address is reused on purpose. A
  // link to a retired page reaches only a page that's put at that very address.
  claim if succeeds {
    every link, _ in old @links.owners {
      if (old @links).destination(link) is some(was) {
        carries(entry.operation, was, @links.destination(link))
          or (entry.may_reuse and @links.answer(link) == :page)
      } else {
        @links.answer(link) is not :redirect(_)
      }
    }
  }

  // No link is given away unseen. The result lists just those that stop reaching a page that's
  // still live, each with where the operation left that page.
  claim if succeeds {
    every link, id in old @links.owners {
      now = @links.tree.addresses.get(id)
      result.get(link) == if @links.destination(link) == now { none } else { now }
    }
  }

  claim if succeeds {
    every link, _ in result { entry.may_reuse and (old @links.owners).has(link) }
  }

  // A printed link stops working only if someone retires its page, or a page above that.
  claim if succeeds {
    every link, _ in old @links.owners {
      if (old @links).destination(link) is some(was) and @links.destination(link) is none {
        entry.operation is :retire(folder) and lies_in(was, folder)
      }
    }
  }

  // A page gets the date of the `retire` that removes it, and nothing else changes a date.
  claim if succeeds {
    every id: PageId {
      is_removed = (old @links).tree.addresses.has(id) and not @links.tree.addresses.has(id)
      @retired_on.get(id) == if is_removed { entry.date } else { (old @retired_on).get(id) }
    }
  }

  // Every address stays on record.
  claim if succeeds {
    every link, _ in old @links.owners { @links.owners.has(link) }
  }

  // Each address that the operation puts a page at is live, and so is remembered.
  claim if succeeds and entry.operation is :publish(address, _) { @links.tree.ids.has(address) }
  claim if succeeds {
    every was, id in old @links.tree.ids {
      carries(entry.operation, was, @links.tree.addresses.get(id))
    }
  }

  tree = change_tree(edit @site, @links, entry)

  // This has to come before the update, since the new tree no longer has the retired pages.
  retired = outcome.retired_pages(@links.tree, entry.operation)
  taken = @links.update(tree, entry.may_reuse) catch in_use {
    fail refusal(entry, reuse_advice(in_use))
  }

  date_pages(edit @retired_on, retired, entry.date)
  taken
}

// Has the Python module apply the operation, and returns the tree that it leaves, if that's right.
fn change_tree(edit site: Site, before: Links, entry: Entry) -> Tree {
  claim if succeeds { outcome.is_right(before, entry.operation, result) }

  site.apply(entry.operation) catch refused { fail refusal(entry, refused.reason) }
  tree = Tree.of(site.pages())
  if not outcome.is_right(before, entry.operation, tree) {
    reason = "the Python module's pages aren't the ones that this operation should leave"
    fail refusal(entry, reason)
  }

  tree
}

fn date_pages(edit dates: Map<PageId, time.Date>, pages: [PageId], date: time.Date) {
  claim every id: PageId {
    dates.get(id) == if pages.has(id) { date } else { (old dates).get(id) }
  }

  for id in pages { dates[id] = date }
}

fn refusal(entry: Entry, reason: Str) -> RefusedLine {
  RefusedLine { line_number: entry.line_number, reason }
}

// One `reuse` takes all of these addresses, so none is left out, however many there are.
fn reuse_advice(in_use: AddressesInUse) -> Text {
  sentences = in_use.leads_to.map((address, now) => "{address} still leads to the page at {now}. ")
  pronoun = if sentences.size == 1 { "it" } else { "them all" }
  "{sentences.join("")}To take {pronoun} over, end the line with reuse"
}

pub fn Replay.retired_before(self, date: time.Date) -> Set<PageId> {
  // A page that was retired on the date itself isn't among them.
  claim every id: PageId {
    result.has(id) == (@retired_on.get(id) is some(retired) and retired < date)
  }

  Set.of(@retired_on.filter_map((id, retired) => if retired < date { id } else { none }))
}

// Tries every address ever published against both sets of redirects.
pub fn Replay.audit(self) -> Findings {
  claim any Site.visit_all(_, tried) returned visits {
    (every address, _ in @links.owners { tried.has(address) })
      and audit.misses_nothing(result, tried, visits, @links)
      and audit.invents_nothing(result, tried, visits, @links)
  }

  addresses = @links.owners.keys()
  audit.compare(addresses, @site.visit_all(addresses), @links)
}
