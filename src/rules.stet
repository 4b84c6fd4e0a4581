// The new table of redirects. An exact rule wins over a whole-folder rule, and a deeper folder's
// over a shallower one's, so their order doesn't matter.
import ./address { Address, is_moved, lies_in }
import ./rules_plan

// Where each of some addresses leads. None means that it's gone, and mustn't be redirected.
pub type Targets = Map<Address, Address?>

pub data Rules {
  exact: Targets = Map(),
  folders: Targets = Map(),  // Each of these covers its own address, and all that's below it.
}

// Returns rules that send each old address straight to its target.
pub fn Rules.covering(old_addresses: Targets) -> Rules {
  claim every address, target in old_addresses { result.target(address) == target }

  folders = rules_plan.plan(old_addresses)
  var exact = Map<Address, Address?>()
  for address, target in old_addresses {
    if target_by_folder(folders, address) != target { exact[address] = target }
  }

  Rules { exact, folders }
}

pub fn Rules.target(self, address: Address) -> Address? {
  claim if @exact.has(address) {
    result == @exact[address]
  } else {
    follows_deepest(@folders, address, result)
  }

  if @exact.has(address) { @exact[address] } else { target_by_folder(@folders, address) }
}

// The rule of the deepest folder that holds an address applies, and keeps the rest of the address.
spec fn follows_deepest(folders: Targets, address: Address, target: Address?) -> Bool {
  (target is none or any folder, _ in folders { lies_in(address, folder) })
    and every folder, rule in folders {
      if is_deepest(folders, folder, address) { is_renamed(address, folder, rule, target) }
    }
}

pub spec fn is_deepest(folders: Targets, folder: Address, address: Address) -> Bool {
  lies_in(address, folder) and every other, _ in folders {
    if lies_in(address, other) { lies_in(folder, other) }
  }
}

pub spec fn is_renamed(
  address: Address,
  folder: Address,
  rule: Address?,
  target: Address?,
) -> Bool {
  match rule {
    some(to) => target is some(now) and is_moved(address, folder, to, now)
    none => target is none
  }
}

fn target_by_folder(folders: Targets, address: Address) -> Address? {
  claim follows_deepest(folders, address, result)

  folder = try nearest_folder(folders, address)
  address.moved(folder, try folders[folder])
}

// Returns the deepest of the folders that holds this address or is it.
pub fn nearest_folder(folders: Targets, address: Address) -> Address? {
  claim match result {
    some(nearest) => folders.has(nearest) and is_deepest(folders, nearest, address)
    none => every other, _ in folders { not lies_in(address, other) }
  }

  var folder = address
  while not folders.has(folder) {
    invariant every other, _ in folders { lies_in(address, other) == lies_in(folder, other) }

    folder = try folder.parent()
  }

  folder
}

// Lists the rules in the order of their addresses, one on each line.
pub fn Rules.listing(self) -> Text {
  lines = @exact.map((address, target) => rule_line(address, target, ""))
    + @folders.map((address, target) => rule_line(address, target, "/*"))
  lines.sorted().join("")
}

fn rule_line(address: Address, target: Address?, suffix: Str) -> Text {
  if target is some(to) {
    "{address}{suffix} -> {to}{suffix}\n"
  } else {
    "{address}{suffix} gone\n"
  }
}
