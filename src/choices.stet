// What a whole-folder rule would have to do, to send an old address to its page.
import ./address { Address }

pub type Choice = gone | rename(from: Address, to: Address)

// Drops the names that both addresses end with, so that pages that moved together vote alike.
pub fn choice_for(address: Address, target: Address?) -> Choice {
  var from = address, to = target else return :gone
  while from.name() == to.name()
      and from.parent() is some(from_parent)
      and to.parent() is some(to_parent) {
    from = from_parent
    to = to_parent
  }

  :rename(from, to)
}

pub fn Choice.can_apply_above(self, folder: Address) -> Bool {
  match self {
    :gone => true
    :rename(from, _) => from != folder
  }
}

pub fn Choice.target(self, folder: Address) -> Address? {
  match self {
    :gone => none
    :rename(from, to) => folder.moved(from, to)
  }
}
