// Finds how short a table of rules can be, by trying every useful rule at every folder. It shares
// nothing with rules_plan.stet, whose votes it checks.
import ./model { is_within }

// An old address, and where it has to lead.
pub type Move = (Text, Text?)

data Search { known: Map<(Text, Text?), Int> = Map() }

pub fn fewest_rules(moves: [Move]) -> Int {
  var search = Search {}
  search.without_rule(moves, "", none)
}

// Counts the rules for `moves`, which are those within `folder`, if that's sent to `inherited`.
fn Search.fewest(edit self, moves: [Move], folder: Text, inherited: Text?) -> Int {
  if @known.get((folder, inherited)) is some(count) { return count }

  var count = @without_rule(moves, folder, inherited)
  for target in useful_targets(moves, folder) {
    count = min(count, 1 + @without_rule(moves, folder, target))
  }

  @known[(folder, inherited)] = count
  count
}

// The same, if the folder gets no whole-folder rule of its own.
fn Search.without_rule(edit self, moves: [Move], folder: Text, target: Text?) -> Int {
  var count = moves.count(((from, to)) => from == folder and to != target)
  names = moves.filter_map(((from, _)) => Text((try from.strip_prefix("{folder}/")).cut('/').0))
  for name in Set.of(names) {
    child = "{folder}/{name}"
    within = moves.filter(((from, _)) => is_within(from, child))
    count += @fewest(within, child, target.map(to => "{to}/{name}"))
  }

  count
}

// Any other target would be wrong for all of the folder's addresses, and so no better than `gone`.
fn useful_targets(moves: [Move], folder: Str) -> Set<Text?> {
  var targets = Set<Text?>()
  targets.add(none)
  for (from, to) in moves {
    if to?.strip_suffix(from.trim_prefix(folder)) is some(target) and target != "" {
      targets.add(Text(target))
    }
  }

  targets
}
