import ./helpers { links_after }

test "each old address gets a line, and a reused one gets none" {
  expect lines(links_after([["/a 1", "/b 2", "/c 3"], ["/d 1", "/b 4", "/e 2"]]), each(true, false))
    == [Line { address: "/a", target: "/d" }, Line { address: "/c", target: none }]
}

test "lines are sorted name by name, on the one spelling, with an address after those below it" {
  sorted: List<Text> = [
    "/B", "/a/b/c", "/a/b", "/a/b!", "/a", "/a!", "/a%20", "/a-b/a", "/a-b", "/a0", "/z", "/é",
  ]
  pages = List.filled_by(sorted.size, at => "{sorted[at]} {at}")
  expect lines(links_after([pages.sorted(), []]), exact_only: true).map(line => "{line.address}")
    == sorted
}
