// Redirects for a server that obeys the first line that matches, and checks nothing else. It
// doesn't look for a live page first, so only old addresses get lines.
part export_proofs

import ./address { Address, lies_in }
import ./export_plan
import ./links { Links }
import ./old_site { PageId }
import ./rules { Targets, is_deepest, is_renamed }
import ./tree { Tree }

pub data Line {
  address: Address,
  target: Address?,         // None means that its page was retired.
  is_folder: Bool = false,  // A folder line covers all that's below its address too.
}

spec fn matches(line: Line, request: Address) -> Bool {
  if line.is_folder { lies_in(request, line.address) } else { request == line.address }
}

spec fn sends(line: Line, request: Address, target: Address?) -> Bool {
  matches(line, request) and is_renamed(request, line.address, line.target, target)
}

// The first line that matches a request redirects it to `target`, or says that it's gone if that's
// none.
spec fn answers(lines: [Line], request: Address, target: Address?) -> Bool {
  lines.find_where(line => matches(line, request)) is some(at) and sends(lines[at], request, target)
}

spec fn is_unmatched(lines: [Line], request: Address) -> Bool {
  every line in lines { not matches(line, request) }
}

// How many bytes of a request come after the address of a line that matches it.
spec fn rest_size(line: Line, request: Address) -> Int {
  Str(request).size - Str(line.address).size
}

// If one line redirects a request to another, less of it is left over each time.
spec fn never_loops(lines: [Line]) -> Bool {
  every first in lines {
    every second in lines {
      every request: Address {
        every next: Address {
          if sends(first, request, next) and matches(second, next) {
            0 <= rest_size(second, next) < rest_size(first, request)
          }
        }
      }
    }
  }
}

// `forgotten` holds the retired pages whose addresses no longer need a 410.
pub fn lines(links: Links, exact_only: Bool, forgotten: Set<PageId> = Set()) -> List<Line> {
  // Only an old address gets a line, which gives its own right answer.
  claim every line in result {
    not links.tree.ids.has(line.address)
      and links.owners.get(line.address) is some(id)
      and line.target == links.tree.addresses.get(id)
  }

  claim every line in result { not (exact_only and line.is_folder) }

  // No live page matches any line.
  claim every page, _ in links.tree.ids {
    every line in result { not matches(line, page) }
  }

  // Every old address gets its right answer in one step, though a forgotten one may match no line.
  claim every address, id in links.owners {
    links.tree.ids.has(address)
      or answers(result, address, links.tree.addresses.get(id))
      or (forgotten.has(id) and not links.tree.addresses.has(id) and is_unmatched(result, address))
  }

  // A link to a retired page is never redirected, even if it's forgotten.
  claim every address, id in links.owners {
    links.tree.addresses.has(id) or every page: Address { not answers(result, address, page) }
  }

  // No request is redirected for ever, even for an address that was never published.
  claim never_loops(result)

  old_addresses = links.old_addresses()
  var folders: Targets = if exact_only { Map() } else { export_plan.plan(old_addresses) }
  spare_live_pages(edit folders, links.tree)
  unsorted = covering(old_addresses, folders)
  prove every address, target in old_addresses { nearest_sends(unsorted, address, target) } by {
    nearest_is_right(unsorted, old_addresses, folders, address)
  }

  kept = without_forgotten(unsorted, folders, links, forgotten)
  sorted = in_order(kept)
  prove every line in sorted { is_needed(line, old_addresses, folders) }
  proof live_targets_end_loops(sorted, links.tree)
  sorted
}

// The Python module never leaves a live page below an old address, but nothing is proved about it.
fn spare_live_pages(edit folders: Targets, tree: Tree) {
  claim is_part_of(folders, old folders)
  claim every page, _ in tree.ids {
    every folder, _ in folders { not lies_in(page, folder) }
  }

  for page, _ in tree.ids {
    while rules.nearest_folder(folders, page) is some(folder) { _ = folders.swap_remove(folder) }
  }
}

// Returns a line for each of the folders, and an exact one for each old address that they get
// wrong.
fn covering(old_addresses: Targets, folders: Targets) -> List<Line> {
  claim has_needed_lines(result, old_addresses, folders)

  var found = List<Line>()
  for address, target in old_addresses {
    invariant every line in found { is_needed(line, old_addresses, folders) }

    is_folder = folders.has(address)
    if is_folder or not is_answered(folders, address, target) {
      found.push(Line { address, target, is_folder })
    }
  }

  found
}

fn is_answered(folders: Targets, address: Address, target: Address?) -> Bool {
  claim result == inherits(folders, address, target)

  folder = rules.nearest_folder(folders, address) else return false
  target == folders[folder].map(to => address.moved(folder, to))
}

// Leaves out each 410 line that answers only forgotten pages' addresses. But one that's below a
// redirecting folder line stays, or that would send its addresses to the wrong page or to none.
fn without_forgotten(
  lines: [Line],
  folders: Targets,
  links: Links,
  forgotten: Set<PageId>,
) -> List<Line> {
  proved require has_folder_lines(lines, folders)

  claim every line in result { lines.has(line) }
  claim every address, id in links.owners {
    now = links.tree.addresses.get(id)
    if nearest_sends(lines, address, now) {
      nearest_sends(result, address, now)
        or (forgotten.has(id) and now is none and never_redirects(result, address))
    }
  }

  if forgotten.is_empty() { return copy lines }

  in_use = lines_in_use(lines, folders, links, forgotten)
  redirecting = folders.filter((_, target) => target is not none)
  lines.filter(line => {
    line.target is not none
      or in_use.has(line.address)
      or rules.nearest_folder(redirecting, line.address) is not none
  })
}

// Returns the addresses of the lines that answer for retired pages that aren't forgotten.
fn lines_in_use(
  lines: [Line],
  folders: Targets,
  links: Links,
  forgotten: Set<PageId>,
) -> Set<Address> {
  proved require has_folder_lines(lines, folders)

  claim every address, id in links.owners {
    links.tree.addresses.has(id) or forgotten.has(id) or has_nearest(result, lines, address)
  }

  with_lines = Set.of(lines.map(line => line.address))
  var in_use = Set<Address>()
  for address, id in links.owners {
    invariant every done, page in links.owners {
      _rest.has(done)
        or links.tree.addresses.has(page)
        or forgotten.has(page)
        or has_nearest(in_use, lines, done)
    }

    if links.tree.addresses.has(id) or forgotten.has(id) { continue }
    if with_lines.has(address) {
      in_use.add(address)
    } else if rules.nearest_folder(folders, address) is some(folder) {
      in_use.add(folder)
    }
  }

  in_use
}

fn in_order(lines: [Line]) -> List<Line> {
  claim is_permutation(result, lines)
  claim every request: Address {
    every target: Address? {
      if nearest_sends(lines, request, target) { answers(result, request, target) }
    }
  }

  sorted = lines.sorted_by(line => sort_key(line.address))
  prove every i in 0..sorted.size {
    every j in 0..i { not is_below(sorted[i].address, sorted[j].address) }
  } by {
    sorts_first(sorted[i].address, sorted[j].address)
  }

  sorted
}

// Compares name by name, but puts an address after all that are below it: /a/b, /a, /a-b. So a
// slash comes first, and then the end of an address. No name holds a byte as low as those two.
fn sort_key(address: Address) -> List<u8> {
  Str(address).bytes.map(byte => if byte == '/' { 0 } else { byte }) + [1]
}
