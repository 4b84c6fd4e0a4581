import ./helpers { links_after, tree_of }

test "a chain of moves is shortened to one step" {
  links = links_after([["/a 1"], ["/b 1"], ["/c 1"]], may_reuse: false)
  expect links.answer(each("/a", "/b")) == :redirect("/c")
  expect links.answer("/c") == :page and links.answer("/d") == :no_page
}

test "a page may go back to an address of its own" {
  links = links_after([["/a 1"], ["/b 1"], ["/a 1"]], may_reuse: false)
  expect links.answer("/a") == :page and links.answer("/b") == :redirect("/a")
}

test "a merged page's addresses follow the survivor" {
  links = links_after([["/a 1", "/b 2"], ["/b 2 1"], ["/c 2 1"]], may_reuse: false)
  expect links.answer("/a") == :redirect("/c")
}

test "an old address can't be taken by accident" {
  var links = links_after([["/a 1"], ["/b 1"]], may_reuse: false)
  expect links.update(tree_of(["/a 2", "/b 1"]), may_reuse: false) fails AddressesInUse {
    leads_to: Map.of_pairs([(Address("/a"), Address("/b"))]),
  }

  expect links.answer("/a") == :redirect("/b")
}

test "a reused address follows its new page, and never goes back to the first" {
  var links = links_after([["/a 1"], ["/b 1"], ["/c 1"]], may_reuse: false)
  _ = links.update(tree_of(["/b 2", "/c 1"]), may_reuse: true)
  expect links.answer("/b") == :page and links.answer("/a") == :redirect("/c")

  _ = links.update(tree_of(["/d 2", "/c 1"]), may_reuse: false)
  expect links.answer("/b") == :redirect("/d")

  _ = links.update(tree_of(["/c 1"]), may_reuse: false)
  expect links.answer("/b") == :no_page
}

test "a retired page's addresses are free, and don't lead to a page that takes one of them" {
  links = links_after([["/a 1"], ["/b 1"], [], ["/b 2"]], may_reuse: false)
  expect links.answer("/a") == :no_page and links.answer("/b") == :page
}

test "a folder rule gives way to a live page, and never leads to a missing one" {
  var links =
    links_after([["/a 1", "/a/x 2", "/a/y 3"], ["/b 1", "/b/x 2", "/b/y 3"]], may_reuse: false)
  _ = links.update(
    tree_of(["/a 4", "/a/z 5", "/b 1", "/b/x 2", "/b/y 3", "/b/z 6"]),
    may_reuse: true,
  )
  expect links.rules.listing() == "/a/* -> /b/*\n"
  expect links.answer(each("/a", "/a/z")) == :page
  expect links.answer("/a/x") == :redirect("/b/x") and links.answer("/a/typo") == :no_page
}

test "a folder rule doesn't send a retired page's link to its replacement" {
  kept: List<Text> = ["/b 1", "/b/x 2", "/b/y 3"]
  links = links_after(
    [["/a 1", "/a/x 2", "/a/y 3", "/a/z 4"], kept + ["/b/z 4"], kept, kept + ["/b/z 5"]],
    may_reuse: false,
  )
  expect links.rules.listing() == "/a/* -> /b/*\n/a/z gone\n"
  expect links.answer("/a/z") == :no_page
}
