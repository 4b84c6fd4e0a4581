// The address of a page on the site, such as /science/physics. Each address has just one spelling.

pub type Address = distinct Text where is_address(it)

// `*` is kept for printing a whole-folder rule, and `"` for a title in a history.
const reserved = ascii_set(` "#*?`)

fn is_address(text: Str) -> Bool {
  names = text.strip_prefix("/") else return false
  names.split('/').all(name => name != "" and name != "." and name != "..")
    and names.find_in(reserved) is none
    and names.chars.all(char => not char.is_unsafe_to_print())
}

// Reads an address as people write it, with or without a slash at the end.
pub fn Address.read(text: Str) -> Address? { Address.of(text.trim_suffix("/")) }

// Returns none for a page that's directly below the home page.
pub fn Address.parent(self) -> Address? {
  (folder, _) = Str(self).cut_last('/')
  if folder.is_empty() { none } else { Address(folder) }
}

pub fn Address.name(self) -> Str {
  (_, name) = Str(self).cut_last('/')
  name else panic("an address starts with a slash")
}

// Returns where this address ends up if the folder `from`, which holds it or is it, becomes `to`.
pub fn Address.moved(self, from: Address, to: Address) -> Address {
  require Str(self).starts_with(Str(from))

  Address(Str(to) + Str(self).trim_prefix(Str(from)))
}
