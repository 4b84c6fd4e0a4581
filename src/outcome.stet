// What an operation has to do to the tree. Nothing is proved about the Python module, so the pages
// that it lists are checked against this. Otherwise a page that it lost would pass as retired.
import ./address { Address, is_moved, lies_in }
import ./history { Operation }
import ./links { Links }
import ./old_site { PageId }
import ./tree { Tree }

// The operation carries the page that was at `was` to `now`, which is none if it retires the page.
pub spec fn carries(operation: Operation, was: Address, now: Address?) -> Bool {
  opaque
  match operation {
    :move(from, to) | :merge(from, to) if lies_in(was, from) =>
      now is some(address) and is_moved(was, from, to, address)
    :retire(folder) if lies_in(was, folder) => now is none
    else => now == was
  }
}

fn place_after(operation: Operation, address: Address) -> Address? {
  claim carries(operation, address, result)

  match operation {
    :publish(_, _) => address
    :move(from, to) | :merge(from, to) => if address.is_within(from) {
      address.moved(from, to)
    } else {
      address
    }
    :retire(folder) => if address.is_within(folder) { none } else { address }
  }
}

pub fn retired_pages(before: Tree, operation: Operation) -> List<PageId> {
  // They're just the pages that the operation leaves with no address.
  claim every id in result { before.addresses.has(id) }
  claim every id, was in before.addresses {
    every now: Address? {
      if carries(operation, was, now) { result.has(id) == (now is none) }
    }
  }

  if operation is :retire(folder) { before.pages_within(folder) } else { [] }
}

pub fn is_right(before: Links, operation: Operation, after: Tree) -> Bool {
  places_every_page(before.tree, operation, after)
    and keeps_numbers(before.tree, operation, after)
    and adds_only_published(before, operation, after)
}

fn places_every_page(before: Tree, operation: Operation, after: Tree) -> Bool {
  claim if result {
    every id, was in before.addresses { carries(operation, was, after.addresses.get(id)) }
  }

  every id, address in before.addresses {
    after.addresses.get(id) == place_after(operation, address)
  }
}

fn keeps_numbers(before: Tree, operation: Operation, after: Tree) -> Bool {
  for address, id in before.ids {
    now = after.addresses.get(id) else continue
    if after.ids[now] != id and not meets_namesake(before, operation, address, now) { return false }
  }

  true
}

// Whether a merge carries the page at `address` to one that stays where it is, and so absorbs it.
fn meets_namesake(before: Tree, operation: Operation, address: Address, now: Address) -> Bool {
  :merge(from, _) = operation else return false
  address.is_within(from) and before.is_live(now) and not now.is_within(from)
}

// A new page can't have a retired page's number, or it would get that page's links too.
fn adds_only_published(before: Links, operation: Operation, after: Tree) -> Bool {
  // Only a publish adds a page, and it has no links yet.
  claim if result {
    every id, now in after.addresses {
      before.tree.addresses.has(id) or (operation is :publish(address, _) and now == address)
    }
  }

  claim if result {
    every _, id in before.owners { before.tree.addresses.has(id) or not after.addresses.has(id) }
  }

  claim if result and operation is :publish(address, _) { after.ids.has(address) }

  :publish(address, _) = operation
    else return every id, _ in after.addresses { before.tree.addresses.has(id) }

  published = after.ids.get(address) else return false
  before.owners.all((_, owner) => owner != published)
    and every id, _ in after.addresses { id == published or before.tree.addresses.has(id) }
}
