// Each move is written as "/from /to", or as "/from" alone if the page was retired.
fn rules_for(moves: [Text]) -> List<Text> {
  destinations = Map.of(moves, line => {
    (from, to) = line.cut(' ')
    (Address(from), to.map(text => Address(text)))
  })

  Rules.covering(destinations).listing().lines().map(line => Text(line))
}

test "a page that moved alone gets an exact rule, and a retired one gets none" {
  expect rules_for(["/a/x /b/x", "/c"]) == ["/a/x -> /b/x"]
}

test "pages that moved together share a whole-folder rule" {
  expect rules_for(["/a /b", "/a/x /b/x", "/a/x/y /b/x/y"]) == ["/a/* -> /b/*"]
}

test "a folder rule is no wider than it has to be" {
  expect rules_for(["/a/s/x /b/s/x", "/a/s/y /b/s/y"]) == ["/a/s/* -> /b/s/*"]
}

test "a page that went another way, or was retired, is an exception" {
  expect rules_for(["/a /b", "/a/w /b/w", "/a/x /b/x", "/a/y /c", "/a/z"])
    == ["/a/* -> /b/*", "/a/y -> /c", "/a/z gone"]
}

test "a subfolder can be an exception too" {
  expect rules_for(["/a /b", "/a/w /b/w", "/a/x /b/x", "/a/y /c", "/a/y/1 /c/1", "/a/z", "/a/z/1"])
    == ["/a/* -> /b/*", "/a/y/* -> /c/*", "/a/z/* gone"]
}

test "a folder whose pages were scattered gets exact rules" {
  expect rules_for(["/a /b", "/a/x /c/x", "/a/y /d/y", "/a/z"])
    == ["/a -> /b", "/a/x -> /c/x", "/a/y -> /d/y"]
}

test "a folder rule matches whole names" {
  rules = Rules { folders: Map.of_pairs([(Address("/bio"), some(Address("/life")))]) }
  expect rules.target("/bio/x") == "/life/x" and rules.target("/biochemistry") is none
}

// A small world, for trying every set of folder rules: /a, /a/x, /a/x/y and /a/z may each have
// stayed live, been retired, or moved along with one of three renames.
const places: List<Text> = ["/a", "/a/x", "/a/x/y", "/a/z"]

fn outcome(place: Str, way: Int) -> Text? {
  match way {
    0 => none
    1 => "/b" + place.trim_prefix("/a")
    2 => "/c/d" + place.trim_prefix("/a")
    else => if place.strip_prefix("/a/x") is some(rest) { "/e" + rest } else { "/e" }
  }
}

// Each way to give each place one of the four outcomes, or leave it out.
fn assignments() -> List<List<(Text, Text?)>> {
  var all: List<List<(Text, Text?)>> = [[]]
  for place in places {
    var longer = copy all
    for way in 0..4 {
      longer.append(all.map(some_places => some_places + [(place, outcome(place, way))]))
    }

    all = longer
  }

  all
}

fn plain_target(folders: [(Text, Text?)], address: Str) -> Text? {
  (folder, target) = try folders.last_where(((above, _)) => "{address}/".starts_with("{above}/"))
  (try target) + address.trim_prefix(folder)
}

test "no choice of folder rules would make the table shorter" {
  all = assignments()
  for moves in all {
    sizes = all.map(folders => {
      folders.size + moves.count(((from, to)) => plain_target(folders, from) != to)
    })

    rules = Rules.covering(Map.of(moves, ((from, to)) => (Address(from), to.map(t => Address(t)))))
    expect rules.exact.size + rules.folders.size == sizes.min()
  }
}
