// The new redirect upkeep. It remembers which page each address belongs to, and works the rules out
// afresh from where those pages are now. So no rule is ever built on another, and no chain forms.
import ./address { Address }
import ./old_site { PageId }
import ./rules { Rules, Targets }
import ./tree { Tree }

pub type Links {
  pub readonly tree: Tree,

  // Every address ever published, oldest first, with the last page that was live there.
  pub readonly owners: Map<Address, PageId>,
  pub readonly rules: Rules,
}
  claim every address, id in @tree.ids { @owners.get(address) == id }
  claim every address, id in @owners {
    @tree.ids.has(address) or @rules.target(address) == @tree.addresses.get(id)
  }

pub type Answer = page | redirect(Address) | no_page

// The addresses that an operation takes from live pages, each with where that page is now.
pub type Taken = Map<Address, Address>

pub data AddressesInUse { leads_to: Taken }

pub fn Links.new() -> Links { Links { tree: Tree.empty(), owners: Map(), rules: Rules {} } }

// Answers one request.
pub fn Links.answer(self, address: Address) -> Answer {
  // A live page always wins over a redirect from the same address.
  claim (result == :page) == @tree.ids.has(address)

  // Every redirect reaches a live page in one step.
  claim if result is :redirect(target) { @tree.ids.has(target) }

  // Even an address that was never published is redirected only as the rules say.
  claim if result is :redirect(target) { @rules.target(address) == target }

  // An address leads to wherever its page is now, and nowhere if that page was retired.
  claim if @owners.get(address) is some(id) {
    match result {
      :page => @tree.addresses.get(id) == address
      :redirect(target) => @tree.addresses.get(id) == target
      :no_page => not @tree.addresses.has(id)
    }
  }

  if @tree.is_live(address) { return :page }
  if @rules.target(address) is some(target) and @tree.is_live(target) { return :redirect(target) }
  :no_page
}

// Returns the address of the page that a visitor ends up at.
pub fn Links.destination(self, address: Address) -> Address? {
  claim if @owners.get(address) is some(id) { result == @tree.addresses.get(id) }

  match @answer(address) {
    :page => address
    :redirect(target) => target
    :no_page => none
  }
}

// Returns each address that was published and isn't live, with where its page is now.
pub fn Links.old_addresses(self) -> Targets { find_old_addresses(@owners, @tree) }

// Brings the redirects up to date with the tree that an operation has left.
pub fn Links.update(edit self, take tree: Tree, may_reuse: Bool) -> Taken {
  claim if succeeds { identical(@tree, old tree) } else { identical(self, old self) }

  // It's refused just when a page would take another live page's old address by accident.
  claim fails == (not may_reuse and takes_an_address(old @owners, old tree))

  // A refusal names all that a deliberate reuse would take, and nothing else. So does the result.
  claim if fails AddressesInUse { leads_to } { lists_taken(leads_to, old @owners, old tree) }
  claim if succeeds { lists_taken(result, old @owners, old tree) }

  // An address belongs to the page that's live there, and otherwise stays with the page that it
  // had.
  claim if succeeds {
    every address: Address {
      @owners.get(address)
        == if @tree.ids.has(address) { @tree.ids.get(address) } else { (old @owners).get(address) }
    }
  }

  // Nobody with a printed link is sent to the wrong page. Unless its address is reused on purpose,
  // the link reaches the page that it was for. If that's retired, the link isn't redirected at all.
  claim if succeeds {
    every link, id in old @owners {
      match @tree.addresses.get(id) {
        some(now) => @destination(link) == now or (may_reuse and @tree.ids.has(link))
        none => @answer(link) is not :redirect(_)
      }
    }
  }

  taken = taken_addresses(@owners, tree)
  if not may_reuse and not taken.is_empty() { fail AddressesInUse { leads_to: taken } }
  for address, id in tree.ids { @owners[address] = id }
  @rules = Rules.covering(find_old_addresses(@owners, tree))
  @tree = tree
  taken
}

spec fn takes_an_address(owners: Map<Address, PageId>, tree: Tree) -> Bool {
  any address, id in owners {
    tree.ids.has(address) and tree.addresses.get(id) is some(now) and now != address
  }
}

spec fn lists_taken(taken: Taken, owners: Map<Address, PageId>, tree: Tree) -> Bool {
  (every address, _ in taken { owners.has(address) }) and every address, id in owners {
    now = tree.addresses.get(id)
    taken.get(address) == if tree.ids.has(address) and now != address { now } else { none }
  }
}

fn taken_addresses(owners: Map<Address, PageId>, tree: Tree) -> Taken {
  claim lists_taken(result, owners, tree)
  claim result.is_empty() == not takes_an_address(owners, tree)

  var taken = Map<Address, Address>()
  for address, id in owners {
    if tree.is_live(address) and tree.addresses.get(id) is some(now) and now != address {
      taken[address] = now
    }
  }

  taken
}

fn find_old_addresses(owners: Map<Address, PageId>, tree: Tree) -> Targets {
  claim every address, id in owners {
    tree.ids.has(address) or (result.has(address) and result[address] == tree.addresses.get(id))
  }

  claim every address, _ in result { owners.has(address) and not tree.ids.has(address) }

  var found = Map<Address, Address?>()
  for address, id in owners {
    if not tree.is_live(address) { found[address] = tree.addresses.get(id) }
  }

  found
}
