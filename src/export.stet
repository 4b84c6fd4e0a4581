// Redirects for a server that obeys the first line that matches, and checks nothing else. It
// doesn't look for a live page first, so only old addresses get lines.
import ./address { Address }
import ./export_plan
import ./links { Links }
import ./rules { Targets }

pub data Line {
  address: Address,
  target: Address?,         // None means that its page was retired.
  is_folder: Bool = false,  // A folder line covers all that's below its address too.
}

pub fn lines(links: Links, exact_only: Bool) -> List<Line> {
  old_addresses = links.old_addresses()
  folders: Targets = if exact_only { Map() } else { export_plan.plan(old_addresses) }
  covering(old_addresses, folders).sorted_by(line => sort_key(line.address))
}

// Returns a line for each of the folders, and an exact one for each old address that they get
// wrong.
fn covering(old_addresses: Targets, folders: Targets) -> List<Line> {
  var found = List<Line>()
  for address, target in old_addresses {
    is_folder = folders.has(address)
    if is_folder or not is_answered(folders, address, target) {
      found.push(Line { address, target, is_folder })
    }
  }

  found
}

fn is_answered(folders: Targets, address: Address, target: Address?) -> Bool {
  folder = rules.nearest_folder(folders, address) else return false
  target == folders[folder].map(to => address.moved(folder, to))
}

// Compares name by name, but puts an address after all that are below it: /a/b, /a, /a-b. So a
// slash comes first, then the end of an address, and then any byte of a name.
fn sort_key(address: Address) -> List<Int> {
  Str(address).bytes.map(byte => if byte == '/' { -2 } else { Int(byte) }) + [-1]
}
