// Decides where a whole-folder rule is better than exact ones, so that there are as few rules as
// possible in all.
//
// Each old address votes for the rename that would send it to its page. Going up the tree, each
// folder passes on one vote for each of its own favorites. Going down again, a folder gets a rule
// if its favorite beats the rule that it inherits. This is how routing tables are compressed.
//
// A mistake here could only cost extra rules, since Rules.covering mends whatever these get wrong.
import ./address { Address }
import ./choices { Choice, choice_for }
import ./rules { Targets }

// A rule costs one line, so it has to save at least two. On a tie, exact rules are plainer.
const min_saving = 2

data Folder {
  votes: Map<Choice, Int> = Map(),
  in_force: Choice = :gone,  // What the nearest rule at this folder or above it does.
}

pub fn plan(old_addresses: Targets) -> Targets {
  var folders = Map<Address, Folder>()
  for address, target in old_addresses {
    add_with_ancestors(edit folders, address)
    folders[address].votes.increment(choice_for(address, target))
  }

  parents_first = folders.keys().sorted_by(address => Str(address).size)
  for address in reverse parents_first {
    parent = address.parent() else continue
    for choice in folders[address].favorites() {
      if choice.can_apply_above(address) { folders[parent].votes.increment(choice) }
    }
  }

  var rules = Map<Address, Address?>()
  for address in parents_first {
    inherited: Choice = if address.parent() is some(parent) {
      folders[parent].in_force
    } else {
      :gone
    }

    edit folder = folders[address]
    folder.in_force = folder.improvement_on(inherited) else inherited
    if folder.in_force != inherited { rules[address] = folder.in_force.target(address) }
  }

  rules
}

fn add_with_ancestors(edit folders: Map<Address, Folder>, address: Address) {
  var next: Address? = address
  while next is some(folder) and not folders.has(folder) {
    folders[folder] = Folder {}
    next = folder.parent()
  }
}

fn Folder.favorites(self) -> List<Choice> {
  most = @votes.values().max() else return []
  @votes.filter_map((choice, votes) => if votes == most { choice } else { none })
}

fn Folder.improvement_on(self, inherited: Choice) -> Choice? {
  favorite = try @favorites().first()
  saving = @votes[favorite] - (@votes.get(inherited) else 0)
  if saving >= min_saving { favorite } else { none }
}
