// The address of a page on the site, such as /science/physics. Each address has just one spelling.

pub type Address = distinct Text where is_address(it)

// `*` is kept for printing a whole-folder rule, and `"` for a title in a history.
const reserved = ascii_set(` "#*?`)

fn is_address(text: Str) -> Bool {
  names = text.strip_prefix("/") else return false
  names.split('/').all(name => name != "" and name != "." and name != "..")
    and names.find_in(reserved) is none
    and names.chars.all(char => not char.is_unsafe_to_print())
}

// Reads an address as people write it, with or without a slash at the end.
pub fn Address.read(text: Str) -> Address? { Address.of(text.trim_suffix("/")) }
