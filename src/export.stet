// Redirects for a server that obeys the first line that matches, and checks nothing else. It
// doesn't look for a live page first, so only old addresses get lines.
import ./address { Address }
import ./links { Links }

pub data Line {
  address: Address,
  target: Address?,  // None means that its page was retired.
}

pub fn lines(links: Links) -> List<Line> {
  links.old_addresses()
    .map((address, target) => Line { address, target })
    .sorted_by(line => sort_key(line.address))
}

// Compares name by name, but puts an address after all that are below it: /a/b, /a, /a-b. So a
// slash comes first, then the end of an address, and then any byte of a name.
fn sort_key(address: Address) -> List<Int> {
  Str(address).bytes.map(byte => if byte == '/' { -2 } else { Int(byte) }) + [-1]
}
