// Makes an export for Apache, and words its refusals and warnings. Apache decodes a request's
// escapes once before it matches a pattern, and it escapes a target itself.
import time
import ./address { Address }
import ./export { Line }
import ./links { Links }
import ./replay { Replay }
import ./tree { Tree }

pub data Settings { exact_only: Bool, is_temporary: Bool, forget_before: time.Date? }
pub data Export { listing: Text, warnings: List<Text> }

pub table Hazard | message: Str {
  escaped_slash  | "it holds %2F"
  unsafe_target  | `an old address leads to it, and it holds $, \ or an escape other than %20 and %25`
}

pub data UnsafeAddresses { hazards: Map<Address, Hazard> }

pub fn UnsafeAddresses.messages(self) -> List<Text> {
  @hazards.map((address, hazard) => "{address} can't be exported: {hazard.message}")
}

pub fn Export.of(replay: Replay, settings: Settings) -> Export {
  refuse_unsafe(replay.links)
  forgotten = if settings.forget_before is some(date) { replay.retired_before(date) } else { Set() }
  lines = export.lines(replay.links, settings.exact_only, forgotten)
  Export {
    listing: listing(lines, settings.is_temporary),
    warnings: index_warnings(lines, replay.links.tree),
  }
}

pub fn refuse_unsafe(links: Links) {
  targets = Set.of(links.old_addresses().values())
  var hazards = Map<Address, Hazard>()
  for address, _ in links.owners {
    if has_escaped_slash(address) {
      hazards[address] = :escaped_slash
    } else if targets.has(address) and is_unsafe_target(address) {
      hazards[address] = :unsafe_target
    }
  }

  if not hazards.is_empty() { fail UnsafeAddresses { hazards } }
}

// Once it's decoded, /a%2Fb can't be told from /a/b.
fn has_escaped_slash(address: Address) -> Bool { Str(address).contains("%2F") }

// Apache gives `$` and `\` meanings of their own, and would escape an escape again.
fn is_unsafe_target(address: Address) -> Bool {
  rest = Str(address).replace("%20", "").replace("%25", "")
  rest.has('$') or rest.has('\\') or rest.has('%')
}

fn index_warnings(lines: [Line], tree: Tree) -> List<Text> {
  lines
    .filter(line => may_hide_page(line, tree))
    .map(line => "{line.address}: Apache's DirectoryIndex may make this line hide the page above")
}

// As far as we know, Apache serves a real folder by asking itself for a page such as index.html in
// it, and obeys a line that matches that request too.
fn may_hide_page(line: Line, tree: Tree) -> Bool {
  if not line.address.name().starts_with("index.") { return false }
  parent = line.address.parent() else return true  // The home page is always live.
  tree.is_live(parent)
}

pub fn listing(lines: [Line], is_temporary: Bool) -> Text {
  lines.map(line => directive(line, is_temporary)).join("")
}

fn directive(line: Line, is_temporary: Bool) -> Text {
  (ending, rest) = if line.is_folder { ("(/.*)?", "$1") } else { ("/?", "") }
  pattern = "^{spell_pattern(line.address)}{ending}$"
  target = line.target else return "RedirectMatch 410 \"{pattern}\"\n"
  status = if is_temporary { 302 } else { 301 }
  "RedirectMatch {status} \"{pattern}\" \"{spell_target(target)}{rest}\"\n"
}

fn spell_pattern(address: Address) -> Text {
  bytes = Str(address).bytes.percent_decode() else panic("an address has no broken escape")
  bytes.map(spell_pattern_byte).join("")
}

fn spell_pattern_byte(byte: u8) -> Text {
  match byte {
    'a'..='z' | 'A'..='Z' | '0'..='9' | '/' | '-' | '_' | '~' => "{Char(byte)}"
    '.' => `\.`
    else => `\x` + Int(byte).hex(2).upper_ascii()
  }
}

// `%25` has to come last, or the `%20` that's left of `%2520` would turn into a space.
fn spell_target(address: Address) -> Text { Str(address).replace("%20", " ").replace("%25", "%") }
