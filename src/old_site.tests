// These tests call the real Python module. They record what it does, including its faults.
import ./helpers { dated }
import ./history

fn site_after(operations: [Text]) -> Site {
  var site = Site.open()
  for entry in history.parse(dated(operations)) { site.apply(entry.operation) }
  site
}

// Lists each page's address and number, and then the numbers that it has absorbed.
fn Site.listing(self) -> List<Text> {
  @pages().map(page => "{page.address} {page.id} {page.absorbed}").sorted()
}

fn Site.visit(self, address: Address) -> Visit { @visit_all([address])[0] }

test "a move takes the pages below along, and leaves a redirect" {
  site = site_after(["publish /a", "publish /a/x", "publish /ab", "move /a /b"])
  expect site.listing() == ["/ab 3 []", "/b 1 []", "/b/x 2 []"]
  expect site.title("/b/x") == "/a/x"
  expect site.visit("/a/x") == Visit { hops: ["/b/x"], ending: :page }
  expect site.visit("/ab") == Visit { hops: [], ending: :page }
  expect site.visit("/abc") == Visit { hops: [], ending: :not_found }
}

test "a merge pools the children, and merges those with the same name" {
  site = site_after([
    "publish /a", "publish /a/staff", "publish /a/x", "publish /b", "publish /b/staff",
    "merge /a /b", "publish /c", "merge /b /c",
  ])
  expect site.listing() == ["/c 6 [4, 1]", "/c/staff 5 [2]", "/c/x 3 []"]
}

test "a page can merge into its own parent" {
  site = site_after(["publish /a", "publish /a/b", "publish /a/b/b", "merge /a/b /a"])
  expect site.listing() == ["/a 1 [2]", "/a/b 3 []"]
}

test "retiring takes down the pages below, and leaves the redirects to them" {
  site = site_after(["publish /a", "publish /a/x", "move /a /b", "retire /b"])
  expect site.listing() == []
  expect site.visit("/a/x") == Visit { hops: ["/b/x"], ending: :not_found }
}

test "a move back leaves two redirects that point at each other" {
  var site = site_after(["publish /a", "move /a /b", "move /b /a"])
  expect site.visit("/b") == Visit { hops: ["/a"], ending: :page }
  expect site.visit("/a/x") == Visit { hops: ["/b/x", "/a/x"], ending: :circle }
}

test "a browser follows 20 redirects, and no more" {
  var operations: List<Text> = ["publish /n0"]
  for n in 0..21 { operations.push("move /n{n} /n{n + 1}") }
  site = site_after(operations)
  expect site.visit("/n1").ending == :page and site.visit("/n1").hops.size == 20
  expect site.visit("/n0").ending == :too_many_hops
}

test "an operation that the tree can't take is refused, and changes nothing" {
  (line, reason) = each(
    ("publish /a", "there's already a page at /a"),
    ("publish /z/x", "there's no page at /z"),
    ("move /z /y", "there's no page at /z"),
    ("move /a /b", "there's already a page at /b"),
    ("move /a /z/a", "there's no page at /z"),
    ("move /a /a/y", "/a can't go inside itself"),
    ("merge /a /a", "/a can't go inside itself"),
    ("merge /a /a/x", "/a can't go inside itself"),
    ("merge /a /z", "there's no page at /z"),
    ("retire /z", "there's no page at /z"),
  )
  var site = site_after(["publish /a", "publish /a/x", "publish /b"])
  expect site.apply(history.parse(dated([line]))[0].operation) fails Refused { reason }
  expect site.listing() == ["/a 1 []", "/a/x 2 []", "/b 3 []"]
}
