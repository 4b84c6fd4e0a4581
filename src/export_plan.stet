// Decides which old addresses get a folder line in an export. Unlike a rule in rules_plan.stet,
// such a line has to give its own address's answer, so the only question is whether to have it.
//
// Going up the tree, each address works out how many lines it would save under each choice,
// compared with having no folder line above it. Going down again, it gets a folder line if its own
// choice saves more below it than the one that it inherits.
//
// A mistake here could only cost extra lines, since export.lines mends whatever these get wrong.
import ./address { Address }
import ./choices { Choice, choice_for }
import ./rules { Targets }

// How many lines each choice saves. One that saves none is left out.
type Savings = Map<Choice, Int>

data Folder {
  own: Choice,
  savings_below: Savings = Map(),
  in_force: Choice? = none,  // What the nearest folder line at this address or above it does.
}

pub fn plan(old_addresses: Targets) -> Targets {
  claim every address, target in result {
    old_addresses.has(address) and old_addresses[address] == target
  }

  var folders = Map<Address, Folder>()
  for address, target in old_addresses {
    folders[address] = Folder { own: choice_for(address, target) }
  }

  parents_first = folders.keys().sorted_by(address => Str(address).size)
  for address in reverse parents_first {
    parent = old_parent(old_addresses, address) else continue
    for choice, saving in folders[address].savings() {
      if choice.can_apply_above(address) {
        folders[parent].savings_below.get_or_insert(choice, 0) += saving
      }
    }
  }

  var lines = Map<Address, Address?>()
  for address in parents_first {
    inherited = if old_parent(old_addresses, address) is some(parent) {
      folders[parent].in_force
    } else {
      none
    }

    edit folder = folders[address]
    folder.in_force = if folder.improves_on(inherited) { folder.own } else { inherited }
    if folder.in_force != inherited { lines[address] = old_addresses[address] }
  }

  lines
}

fn old_parent(old_addresses: Targets, address: Address) -> Address? {
  parent = try address.parent()
  if old_addresses.has(parent) { parent } else { none }
}

// What a folder line from above would save, here and below. With this address's own choice, it
// takes the place of one line. With another, it counts only as far as it beats a folder line here.
fn Folder.savings(self) -> Savings {
  var savings = Map.of_pairs([(@own, 1)])
  own_saving = @saving_below(@own)
  for choice, saving in @savings_below {
    if saving > own_saving { savings[choice] = saving - own_saving }
  }

  savings
}

fn Folder.improves_on(self, inherited: Choice?) -> Bool {
  @saving_below(@own) > if inherited is some(choice) { @saving_below(choice) } else { 0 }
}

fn Folder.saving_below(self, choice: Choice) -> Int { @savings_below.get(choice) else 0 }
