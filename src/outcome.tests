import ./helpers { dated, links_after, tree_of }
import ./history

const bio: List<Text> = ["/bio 1", "/bio/x 2 3"]
const biology: List<Text> = ["/biology 4", "/biology/x 5"]

// The site has the pages above, and page 6 has been retired.
fn accepts(line: Text, listing: [Text]) -> Bool {
  links = links_after([bio + biology + ["/old 6"], bio + biology], may_reuse: false)
  is_right(links, history.parse(dated([line]))[0].operation, tree_of(listing))
}

test "a publish adds one page, with a number of its own" {
  expect accepts("publish /new", bio + biology + ["/new 7"])
  expect not accepts("publish /new", bio + biology)
  expect not accepts("publish /new", bio + ["/new 7"])
  expect not accepts("publish /new", bio + biology + [each("/new 6", "/new 7 6", "/other 7")])
  expect not accepts("publish /new", bio + biology + ["/new 7", "/other 8"])
}

test "a publish doesn't replace a live page" {
  expect not accepts("publish /bio", biology + [each("/bio 1", "/bio 7", "/bio 7 1"), "/bio/x 2 3"])
}

test "a move keeps each page's number, and those that it had absorbed" {
  moved = biology + ["/life 1"]
  expect accepts("move /bio /life", moved + ["/life/x 2 3"])
  expect not accepts("move /bio /life", moved)
  wrong =
    each("/bio/x 2 3", "/life/y 2 3", "/life/x 2", "/life/x 7 3", "/life/x 3 2", "/life/x 2 3 6")
  expect not accepts("move /bio /life", moved + [wrong])
}

test "a move leaves the other pages alone" {
  moved: List<Text> = ["/life 1", "/life/x 2 3"]
  expect not accepts("move /bio /life", moved + ["/lifelogy 4", "/lifelogy/x 5"])
  expect not accepts("move /bio /life", moved + ["/biology 5", "/biology/x 4"])
  expect not accepts("move /bio /life", moved + biology + ["/old 6"])
  expect not accepts("move /bio /biology", ["/biology 4 1", "/biology/x 5 2 3"])
}

test "in a merge, the page that was there absorbs its namesake" {
  expect accepts("merge /bio /biology", ["/biology 4 1", "/biology/x 5 2 3"])
  wrong = each("/biology/x 5", "/biology/x 5 2", "/biology/x 2 3", "/biology/x 2 3 5")
  expect not accepts("merge /bio /biology", ["/biology 4 1", wrong])
}

test "in a merge, a page keeps its number if it has no namesake" {
  rest: List<Text> = ["/biology 4", "/biology/x 5 1"]
  expect accepts("merge /bio /biology/x", rest + ["/biology/x/x 2 3"])
  expect not accepts("merge /bio /biology/x", rest + ["/biology/x/x 3 2"])
}

test "a page that the merge also moves isn't a namesake" {
  links = links_after([["/a 1", "/a/b 2", "/a/b/b 3 4"]], may_reuse: false)
  expect is_right(links, :merge("/a/b", "/a"), tree_of(["/a 1 2", "/a/b 3 4"]))
  expect not is_right(links, :merge("/a/b", "/a"), tree_of(["/a 1 2", "/a/b 4 3"]))
}

test "a retirement takes down the pages within its folder, and no others" {
  expect accepts("retire /bio", biology)
  expect not accepts("retire /bio", [])
  expect not accepts("retire /bio", biology + ["/bio/x 2 3"])
  expect not accepts("retire /bio", ["/biology 4 1", "/biology/x 5"])
}
