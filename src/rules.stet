// The new table of redirects. An exact rule wins over a whole-folder rule, and a deeper folder's
// over a shallower one's, so their order doesn't matter.
import ./address { Address }
import ./folder_plan

// Where each of some addresses leads. None means that it's gone, and mustn't be redirected.
pub type Targets = Map<Address, Address?>

pub data Rules {
  exact: Targets = Map(),
  folders: Targets = Map(),  // Each of these covers its own address, and all that's below it.
}

// Returns rules that send each old address straight to its destination.
pub fn Rules.covering(destinations: Targets) -> Rules {
  claim every address, destination in destinations { result.target(address) == destination }

  folders = folder_plan.plan(destinations)
  var exact = Map<Address, Address?>()
  for address, destination in destinations {
    if target_by_folder(folders, address) != destination { exact[address] = destination }
  }

  Rules { exact, folders }
}

pub fn Rules.target(self, address: Address) -> Address? {
  if @exact.has(address) { @exact[address] } else { target_by_folder(@folders, address) }
}

fn target_by_folder(folders: Targets, address: Address) -> Address? {
  var folder = address
  while not folders.has(folder) { folder = try folder.parent() }
  address.moved(folder, try folders[folder])
}

// Lists the rules in the order of their addresses, one on each line.
pub fn Rules.listing(self) -> Text {
  lines = @exact.map((address, target) => rule_line(address, target, ""))
    + @folders.map((address, target) => rule_line(address, target, "/*"))
  lines.sorted().join("")
}

fn rule_line(address: Address, target: Address?, suffix: Str) -> Text {
  if target is some(to) {
    "{address}{suffix} -> {to}{suffix}\n"
  } else {
    "{address}{suffix} gone\n"
  }
}
