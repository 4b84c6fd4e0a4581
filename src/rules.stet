// The new table of redirects.
import ./address { Address }

// Where each old address has to lead, or none if its page was retired.
pub type Destinations = Map<Address, Address?>

pub data Rules { exact: Map<Address, Address> = Map() }

// Returns rules that send each old address straight to its destination.
pub fn Rules.covering(destinations: Destinations) -> Rules {
  claim every address, destination in destinations { result.target(address) == destination }

  var exact = Map<Address, Address>()
  for address, destination in destinations {
    if destination is some(target) { exact[address] = target }
  }

  Rules { exact }
}

pub fn Rules.target(self, address: Address) -> Address? { @exact.get(address) }

// Lists the rules in the order of their addresses, one on each line.
pub fn Rules.listing(self) -> Text {
  @exact.map((address, target) => "{address} -> {target}\n").sorted().join("")
}
