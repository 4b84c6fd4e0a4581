import unicode

test "a slash at the end is dropped" {
  expect Address.read(each("/science/physics", "/science/physics/")) == "/science/physics"
}

test "names may be in any language, and may have dots" {
  text = each("/français", "/physics/index.html", "/.well-known")
  expect Address.read(text) is some(address) and "{address}" == text
}

test "text that isn't one page's address is refused" {
  expect Address.read(each("", "/", "physics", "//a", "/a//b", "/a//", "/a/./b", "/a/..")) is none
  expect Address.read(each("/a b", "/a?b", "/a#b", "/a/*", "/a\"", "/a\tb", "/a\u{1b}")) is none
}

test "no kind of space or control character is allowed, and every letter, mark and digit is" {
  for code in 0..=0x10ffff {
    char = Char.of(u32(code)) else continue
    match unicode.category(char).label {
      "Zs" | "Zl" | "Zp" | "Cc" => expect Address.read("/a{char}b") is none
      label if label[0] is 'L' | 'M' | 'N' => expect Address.read("/a{char}b") is not none
      else => {}
    }
  }
}

test "no format character for general use is allowed, except for the two joiners" {
  for code in 0..=0x10ffff {
    char = Char.of(u32(code)) else continue
    if unicode.category(char).label != "Cf" { continue }

    // Latin-1, General Punctuation, the Arabic direction mark and the byte-order mark.
    is_general = code is 0..=0xff | 0x2000..=0x206f | 0x61c | 0xfeff
    is_joiner = char is '\u{200c}' | '\u{200d}'
    expect (Address.read("/a{char}b") is none) == (is_general and not is_joiner)
  }
}

test "an address has a parent and a name" {
  expect Address("/a/b/c").parent() == "/a/b" and Address("/a/b/c").name() == "c"
  expect Address("/a").parent() is none and Address("/a").name() == "a"
}

test "an address moves with its folder" {
  expect Address("/a/a/x").moved("/a", "/b/c") == "/b/c/a/x"
  expect Address("/a").moved("/a", "/b") == "/b"
}

test "an address is within itself and the folders above it, by whole names" {
  expect Address("/bio/x").is_within(each("/bio", "/bio/x"))
  expect not Address("/biology/x").is_within(each("/bio", "/x", "/biology/x/y", "/biology/xy"))
}

test "letter case and combining accents still tell addresses apart" {
  expect Address.read("/%41") == "/A" and Address.read("/%61") == "/a"
  expect Address.read("/e%CC%81") == "/e\u{301}" and Address.read("/%C3%A9") == "/\u{e9}"
}

test "a % needs two hex digits written after it" {
  text = each("/%", "/a%4", "/%4/1", "/%g1", "/%1g", "/%+1", "/%é", "/%%34%31", "/%4%31", "/%41%")
  expect Address.read(text) is none
}

test "an escape doesn't get a bad name accepted" {
  expect Address.read(each("/%2e", "/%2E/a", "/a/.%2e", "/a/%2E./", "/%61//b", "/%61//")) is none
  expect Address.read(each("/%61 b", "/%61?b", "/%61/*", "/%20\u{a0}", "/%61\u{1b}")) is none
}

fn escaped(bytes: [u8]) -> Text { bytes.map(byte => "%{Int(byte).hex(2)}").join("") }

test "the escapes for any character are read just if a name may hold it, and it isn't %" {
  for code in 0..=0x10ffff {
    char = Char.of(u32(code)) else continue
    plain = "/a{char}b"
    escapes = escaped("{char}")
    is_read = char is not '%' | '/' and Address.read(plain) is not none
    expect Address.read("/a{escapes}b") is some(address)
      and "{address}" == if is_read { plain } else { "/a{escapes.upper_ascii()}b" }
  }
}

// Parts of an address, each in its one spelling. No two of them join to make another character.
table Piece      | spelling: Str {
  letter         | "a"
  capital        | "F"
  digits         | "41"
  punctuation    | "~&+"
  dots           | "..."
  two_bytes      | "é"
  three_bytes    | "€"
  four_bytes     | "𝄞"
  accent         | "\u{301}"
  next_name      | "x/y"
  slash          | "%2F"
  percent        | "%25"
  space          | "%20"
  no_break_space | "%C2%A0"
  zero_width     | "%E2%80%8B"
  invisible      | "%C2%AD%E2%81%A0%E2%81%AF"
  joiners        | "\u{200c}\u{200d}"
  controls       | "%00%0A"
  reserved       | "%22%23%2A%3F"
  latin_1        | "%E9"
  cut_off        | "%F0%9D%84"
  stray_byte     | "é%A9"
  overlong       | "%C0%AE"
  surrogate      | "%ED%A0%80"
  too_high       | "%F4%90%80%80"
}

type Style = plain | small_hex | capital_hex

fn Piece.written(self, style: Style) -> Text {
  names = @spelling.split('/').map(name => name.bytes.percent_decode() else panic("a bad piece"))
  match style {
    :plain => @spelling
    :small_hex => names.map(name => escaped(name)).join("/")
    :capital_hex => names.map(name => escaped(name)).join("/").upper_ascii()
  }
}

test "however an address is written, it's printed one way, which reads back as itself" (
  pieces: List<(Piece, Style)>,
  ends_with_slash: Bool,
) {
  if pieces.is_empty() { return }
  text = "/" + pieces.map(((piece, style)) => piece.written(style)).join("")
  spelling = "/" + pieces.map(((piece, _)) => Text(piece.spelling)).join("")
  address = Address.read(text + if ends_with_slash { "/" } else { "" })
  expect address.map(found => "{found}") == spelling
  expect Address.read(spelling) == address
}

test "an Address can't be made in any other spelling, even without reading it" {
  expect Address.of(each("/%61", "/%C3%A9", "/%2f", "/%e9", "/%20%41", "/%")) is none
}
