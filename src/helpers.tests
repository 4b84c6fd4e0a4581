import ./address { Address }
import ./links { Links }
import ./old_site { Page, PageId }
import ./tree { Tree }

// Turns operations such as "move /a /b" into a history. "publish /a" gets the title "/a".
pub fn dated(operations: [Text]) -> Text {
  operations
    .map(line => match line.words().list()[..] {
      ["publish", address] => "2020-01-01 publish {address} \"{address}\"\n"
      ["publish", address, "reuse"] => "2020-01-01 publish {address} \"{address}\" reuse\n"
      else => "2020-01-01 {line}\n"
    })
    .join("")
}

// Returns a publish for each address in a list such as "/a /a/x".
pub fn published(addresses: Str) -> List<Text> {
  addresses.words().map(address => "publish {address}")
}

// Builds a tree from lines such as "/a 1" or "/a 1 2 3", where pages 2 and 3 were merged into 1.
pub fn tree_of(listing: [Text]) -> Tree {
  Tree.of(listing.map(line => {
    words = line.words().list()
    ids = words[1..].map(word => PageId(word.to_int() else panic("a page's number")))
    Page { address: Address(words[0]), id: ids[0], absorbed: ids[1..] }
  }))
}

// The links of a site that had each of these trees in turn, written as for `tree_of`.
pub fn links_after(listings: [List<Text>], may_reuse: Bool) -> Links {
  var links = Links.new()
  for listing in listings { _ = links.update(tree_of(listing), may_reuse) }
  links
}
