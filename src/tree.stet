// The live pages at one moment, as the Python module reports them.
import ./address { Address, lies_in }
import ./old_site { Page, PageId }

pub type Tree {
  pub readonly ids: Map<Address, PageId> = Map(),

  // Where each page is now. One that was merged is where its survivor is, and one that was retired
  // has no entry.
  pub readonly addresses: Map<PageId, Address> = Map(),
}
  claim every address, id in @ids { @addresses.get(id) == address }
  claim every _, address in @addresses { @ids.has(address) }

pub fn Tree.empty() -> Tree { Tree {} }

pub fn Tree.of(pages: [Page]) -> Tree {
  // The tree has each page that's listed, at its address, and no other.
  claim result.ids.size == pages.size
  claim every page in pages { result.ids.get(page.address) == page.id }

  // A page that was merged is found at its survivor's address.
  claim every page in pages {
    every id in page.absorbed { result.addresses.get(id) == page.address }
  }

  // No other page is found anywhere, so a retired one has no address.
  claim every id, _ in result.addresses {
    any page in pages { page.id == id or page.absorbed.has(id) }
  }

  var tree = Tree {}
  for page in pages {
    tree.add_page(page.address, page.id)
    tree.add_absorbed(page.address, page.absorbed)
  }

  tree
}

fn Tree.add_page(edit self, address: Address, id: PageId) {
  if @ids.has(address) or @addresses.has(id) { panic("the Python module listed a page twice") }
  @ids[address] = id
  @addresses[id] = address
}

fn Tree.add_absorbed(edit self, address: Address, absorbed: [PageId]) {
  require @ids.has(address)
  claim identical(@ids, old @ids)
  claim every id in absorbed { @addresses.get(id) == address }
  claim every id, earlier in old @addresses { @addresses.get(id) == earlier }
  claim every id, _ in @addresses { (old @addresses).has(id) or absorbed.has(id) }

  for id in absorbed {
    if @addresses.has(id) { panic("the Python module listed a merged page twice") }
    @addresses[id] = address
  }
}

pub fn Tree.is_live(self, address: Address) -> Bool { @ids.has(address) }

// Returns the pages at an address or below it, with all that were merged into them.
pub fn Tree.pages_within(self, folder: Address) -> List<PageId> {
  claim every id: PageId {
    result.has(id) == (@addresses.get(id) is some(address) and lies_in(address, folder))
  }

  @addresses.filter_map((id, address) => if address.is_within(folder) { id } else { none })
}
