import ./model { Name, long_run, model_after }
import ./shortest_table { Move, fewest_rules }

// Each move is written as "/from /to", or as "/from" alone if the page was retired.
fn rules_for(moves: [Text]) -> List<Text> {
  old_addresses = Map.of(moves, line => {
    (from, to) = line.cut(' ')
    (Address(from), to.map(text => Address(text)))
  })

  Rules.covering(old_addresses).listing().lines().map(line => Text(line))
}

test "a page that moved alone gets an exact rule, and a retired one gets none" {
  expect rules_for(["/a/x /b/x", "/c"]) == ["/a/x -> /b/x"]
}

test "pages that moved together share a whole-folder rule" {
  expect rules_for(["/a /b", "/a/x /b/x", "/a/x/y /b/x/y"]) == ["/a/* -> /b/*"]
}

test "a folder rule is no wider than it has to be" {
  expect rules_for(["/a/s/x /b/s/x", "/a/s/y /b/s/y"]) == ["/a/s/* -> /b/s/*"]
}

test "a page that went another way, or was retired, is an exception" {
  expect rules_for(["/a /b", "/a/w /b/w", "/a/x /b/x", "/a/y /c", "/a/z"])
    == ["/a/* -> /b/*", "/a/y -> /c", "/a/z gone"]
}

test "a subfolder can be an exception too" {
  expect rules_for(["/a /b", "/a/w /b/w", "/a/x /b/x", "/a/y /c", "/a/y/1 /c/1", "/a/z", "/a/z/1"])
    == ["/a/* -> /b/*", "/a/y/* -> /c/*", "/a/z/* gone"]
}

test "a folder whose pages were scattered gets exact rules" {
  expect rules_for(["/a /b", "/a/x /c/x", "/a/y /d/y", "/a/z"])
    == ["/a -> /b", "/a/x -> /c/x", "/a/y -> /d/y"]
}

test "a folder rule matches whole names" {
  rules = Rules { folders: Map.of_pairs([(Address("/bio"), some(Address("/life")))]) }
  expect rules.target("/bio/x") == "/life/x" and rules.target("/biochemistry") is none
}

// A small world, for trying every set of folder rules: /a, /a/x, /a/x/y and /a/z may each have
// stayed live, been retired, or moved along with one of three renames.
const places: List<Text> = ["/a", "/a/x", "/a/x/y", "/a/z"]

fn outcome(place: Str, way: Int) -> Text? {
  match way {
    0 => none
    1 => "/b" + place.trim_prefix("/a")
    2 => "/c/d" + place.trim_prefix("/a")
    else => if place.strip_prefix("/a/x") is some(rest) { "/e" + rest } else { "/e" }
  }
}

// Each way to give each place one of the four outcomes, or leave it out.
fn assignments() -> List<List<(Text, Text?)>> {
  var all: List<List<(Text, Text?)>> = [[]]
  for place in places {
    var longer = copy all
    for way in 0..4 {
      longer.append(all.map(some_places => some_places + [(place, outcome(place, way))]))
    }

    all = longer
  }

  all
}

fn plain_target(folders: [(Text, Text?)], address: Str) -> Text? {
  (folder, target) = try folders.last_where(((above, _)) => "{address}/".starts_with("{above}/"))
  (try target) + address.trim_prefix(folder)
}

fn targets_of(moves: [Move]) -> Targets {
  Map.of(moves, ((from, to)) => (Address(from), to.map(text => Address(text))))
}

fn Rules.size(self) -> Int { @exact.size + @folders.size }

test "no choice of folder rules would make the table shorter" {
  all = assignments()
  for moves in all {
    sizes = all.map(folders => {
      folders.size + moves.count(((from, to)) => plain_target(folders, from) != to)
    })

    expect Rules.covering(targets_of(moves)).size() == sizes.min()
    expect fewest_rules(moves) == sizes.min()
  }
}

fn expect_shortest(moves: [Move]) {
  targets = targets_of(moves)
  rules = Rules.covering(targets)
  expect rules.size() == fewest_rules(moves)

  // Each whole-folder rule saves a line, compared with exact rules in its place.
  for folder, _ in rules.folders {
    var others = copy rules.folders
    _ = others.swap_remove(folder)
    exact = targets.count((from, to) => target_by_folder(others, from) != to)
    expect others.size + exact > rules.size()
  }
}

test "the table that a history leaves is as short as it can be" (seed: u32) {
  expect_shortest(model_after(long_run(seed)).old_addresses())
}

// A folder that went somewhere or was retired, and the pages below it that shared its fate.
data Rename { from: Folder, to: Folder?, pages: List<Names> }
type Names = List<Name> where it.size <= 2
type Folder = List<Name> where 1 <= it.size <= 3

fn path_of(names: [Name]) -> Text { names.map(name => "/{name.name}").join("") }

test "a table of overlapping renames is as short as it can be" (renames: List<Rename>) {
  var moves = Map<Text, Text?>()
  for rename in renames {
    for page in rename.pages {
      moves[path_of(rename.from + page)] = rename.to.map(folder => path_of(folder + page))
    }
  }

  expect_shortest(moves.map((from, to) => (from, to)))
}

test "pages that moved up to the top get exact rules, since no rule can name the home page" {
  expect rules_for(["/a/x /x", "/a/y /y"]) == ["/a/x -> /x", "/a/y -> /y"]
}
