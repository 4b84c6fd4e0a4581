// The address of a page on the site, such as /science/physics. Each address has just one spelling.

pub type Address = distinct Text where is_address(it)

fn is_address(text: Str) -> Bool {
  names = text.strip_prefix("/") else return false
  names.split('/').all(name => name != "" and name != "." and name != "..")
    and is_all_allowed(text)
    and one_spelling(text) == text
}

fn is_all_allowed(text: Str) -> Bool { text.chars.all(is_allowed) }

// `*` is kept for printing a whole-folder rule, and `"` for a title in a history.
fn is_allowed(char: Char) -> Bool {
  char is not '"' | '#' | '*' | '?'
    and not char.is_unsafe_to_print()
    and not char.is_space()
    and not is_invisible(char)
}

// The two zero-width spaces, the soft hyphen, the word joiner, the invisible math operators and the
// deprecated format characters. Some languages need the joiners U+200C and U+200D, so those stay.
fn is_invisible(char: Char) -> Bool {
  char is '\u{200b}' | '\u{feff}' | '\u{ad}' | '\u{2060}'..='\u{2064}' | '\u{206a}'..='\u{206f}'
}

// Reads an address as people or browsers write it, with or without escapes or a slash at the end.
pub fn Address.read(text: Str) -> Address? {
  if not is_all_allowed(text) { return none }  // Respelling would escape it.
  Address.of(try one_spelling(text.trim_suffix("/")))
}

pub proof fn reads_back_as_itself(address: Address) {
  claim Address.read("{address}") == address

  // A slash at the end would leave an empty name after it.
  names = Str(address).bytes[1..]
  if names.last() == '/' { parts_join(names[..names.size - 1], '/', []) }
}

// Returns none if a `%` doesn't have two hex digits after it.
fn one_spelling(text: Str) -> Text? {
  if not text.has('%') { return text }
  var names = List<Text>()
  for name in text.split('/') { names.push(spell_name(try name.bytes.percent_decode())) }
  names.join("/")
}

// Escapes just the bytes that a name can't hold as they are.
fn spell_name(bytes: [u8]) -> Text {
  var name = "", at = 0
  while at < bytes.size {
    if bytes.decode_char(at) is some((char, size)) and is_allowed(char) and char is not '/' | '%' {
      name.push_char(char)
      at += size
    } else {
      name.add(bytes[at..at + 1].percent_encode())
      at += 1
    }
  }

  name
}

// Whole names have to match, so /biology isn't within /bio.
pub spec fn lies_in(address: Address, folder: Address) -> Bool {
  address == folder or Str(address).bytes.starts_with(Str(folder).bytes + ['/'])
}

pub fn Address.is_within(self, folder: Address) -> Bool {
  claim result == lies_in(self, folder)

  Str(self).starts_with(Str(folder)) and Str(self).get(Str(folder).size) is none | some('/')
}

// Returns none for a page that's directly below the home page.
pub fn Address.parent(self) -> Address? {
  // Going up passes every folder that holds this address, and no other.
  claim every folder: Address {
    (lies_in(self, folder) and folder != self)
      == (result is some(parent) and lies_in(parent, folder))
  }

  (folder, _) = Str(self).cut_last('/')
  if folder.is_empty() { none } else { Address(folder) }
}

pub fn Address.name(self) -> Str {
  (_, name) = Str(self).cut_last('/')
  name else panic("an address starts with a slash")
}

// `now` is `address` with `to` in place of `from` at its start.
pub spec fn is_moved(address: Address, from: Address, to: Address, now: Address) -> Bool {
  Str(address).bytes.strip_prefix(Str(from)) is some(rest)
    and Str(now).bytes == Str(to).bytes + rest
}

// Returns where this address ends up if the folder `from`, which holds it or is it, becomes `to`.
pub fn Address.moved(self, from: Address, to: Address) -> Address {
  require @is_within(from)
  claim is_moved(self, from, to, result)

  Address(Str(to) + Str(self).trim_prefix(Str(from)))
}
