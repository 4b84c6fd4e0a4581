// The web office's Python module, legacy/webtree.py. old_site.py answers this port with it.
import ./address { Address }
import ./history { Operation }

// A page keeps its number wherever it moves, and no number is given out twice.
pub type PageId = distinct Int

pub data Page {
  address: Address,
  id: PageId,
  absorbed: List<PageId>,  // The pages that were merged into this one.
}

// What a browser meets at an address: the redirects that it follows, and how they end.
pub data Visit { hops: List<Address>, ending: Ending }
pub type Ending = page | not_found | circle | too_many_hops

pub data Refused { reason: Text }

pub foreign type Site

pub port OldSite {
  Site.open() -> Site
  Site.publish(edit self, address: Address, title: Str) fails Refused
  Site.move(edit self, from: Address, to: Address) fails Refused
  Site.merge(edit self, from: Address, into: Address) fails Refused
  Site.retire(edit self, address: Address) fails Refused
  Site.pages(self) readonly -> List<Page>
  Site.title(self, address: Address) readonly -> Text

  Site.visit_all(self, addresses: [Address]) readonly -> List<Visit>
    guarded claim result.size == addresses.size
}

pub fn Site.apply(edit self, operation: Operation) {
  match operation {
    :publish(address, title) => @publish(address, title)
    :move(from, to) => @move(from, to)
    :merge(from, into) => @merge(from, into)
    :retire(address) => @retire(address)
  }
}

// Returns the address of the page that a visit to `start` ended at.
pub fn Visit.destination(self, start: Address) -> Address? {
  if @ending is :page { @hops.last() else start } else { none }
}
