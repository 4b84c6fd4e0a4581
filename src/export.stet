// Redirects for a server that obeys the first line that matches, and checks nothing else. It
// doesn't look for a live page first, so only old addresses get lines.
import ./address { Address, lies_in }
import ./export_plan
import ./links { Links }
import ./rules { Targets }
import ./tree { Tree }

pub data Line {
  address: Address,
  target: Address?,         // None means that its page was retired.
  is_folder: Bool = false,  // A folder line covers all that's below its address too.
}

spec fn matches(line: Line, request: Address) -> Bool {
  if line.is_folder { lies_in(request, line.address) } else { request == line.address }
}

pub fn lines(links: Links, exact_only: Bool) -> List<Line> {
  // Only an old address gets a line, which gives its own right answer.
  claim every line in result {
    not links.tree.ids.has(line.address)
      and links.owners.get(line.address) is some(id)
      and line.target == links.tree.addresses.get(id)
  }

  claim every line in result { not (exact_only and line.is_folder) }

  // No live page matches any line.
  claim every page, _ in links.tree.ids {
    every line in result { not matches(line, page) }
  }

  old_addresses = links.old_addresses()
  var folders: Targets = if exact_only { Map() } else { export_plan.plan(old_addresses) }
  spare_live_pages(edit folders, links.tree)
  covering(old_addresses, folders).sorted_by(line => sort_key(line.address))
}

spec fn is_part_of(part: Targets, whole: Targets) -> Bool {
  every address, target in part { whole.has(address) and whole[address] == target }
}

// The Python module never leaves a live page below an old address, but nothing is proved about it.
fn spare_live_pages(edit folders: Targets, tree: Tree) {
  claim is_part_of(folders, old folders)
  claim every page, _ in tree.ids {
    every folder, _ in folders { not lies_in(page, folder) }
  }

  for page, _ in tree.ids {
    while rules.nearest_folder(folders, page) is some(folder) { _ = folders.swap_remove(folder) }
  }
}

// Returns a line for each of the folders, and an exact one for each old address that they get
// wrong.
fn covering(old_addresses: Targets, folders: Targets) -> List<Line> {
  claim every line in result {
    old_addresses.has(line.address)
      and line.target == old_addresses[line.address]
      and line.is_folder == folders.has(line.address)
  }

  var found = List<Line>()
  for address, target in old_addresses {
    is_folder = folders.has(address)
    if is_folder or not is_answered(folders, address, target) {
      found.push(Line { address, target, is_folder })
    }
  }

  found
}

fn is_answered(folders: Targets, address: Address, target: Address?) -> Bool {
  folder = rules.nearest_folder(folders, address) else return false
  target == folders[folder].map(to => address.moved(folder, to))
}

// Compares name by name, but puts an address after all that are below it: /a/b, /a, /a-b. So a
// slash comes first, then the end of an address, and then any byte of a name.
fn sort_key(address: Address) -> List<Int> {
  Str(address).bytes.map(byte => if byte == '/' { -2 } else { Int(byte) }) + [-1]
}
