import ./helpers { tree_of }

test "only the pages that are listed, or merged into one that is, have an address" {
  tree = tree_of(["/a 1 4", "/a/x 3"])
  expect [0, 1, 2, 3, 4, 5].map(number => tree.addresses.get(PageId(number)))
    == [none, "/a", none, "/a/x", "/a", none]
}
