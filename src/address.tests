import unicode

test "a slash at the end is dropped" {
  expect Address.read(each("/science/physics", "/science/physics/")) == "/science/physics"
}

test "names may be in any language, and may have dots" {
  text = each("/français", "/physics/index.html", "/.well-known")
  expect Address.read(text) is some(address) and "{address}" == text
}

test "text that isn't one page's address is refused" {
  expect Address.read(each("", "/", "physics", "//a", "/a//b", "/a//", "/a/./b", "/a/..")) is none
  expect Address.read(each("/a b", "/a?b", "/a#b", "/a/*", "/a\"", "/a\tb", "/a\u{1b}")) is none
}

test "no kind of space or control character is allowed, and every letter, mark and digit is" {
  for code in 0..=0x10ffff {
    char = Char.of(u32(code)) else continue
    match unicode.category(char).label {
      "Zs" | "Zl" | "Zp" | "Cc" => expect Address.read("/a{char}b") is none
      label if label[0] is 'L' | 'M' | 'N' => expect Address.read("/a{char}b") is not none
      else => {}
    }
  }
}

test "an address has a parent and a name" {
  expect Address("/a/b/c").parent() == "/a/b" and Address("/a/b/c").name() == "c"
  expect Address("/a").parent() is none and Address("/a").name() == "a"
}

test "an address moves with its folder" {
  expect Address("/a/a/x").moved("/a", "/b/c") == "/b/c/a/x"
  expect Address("/a").moved("/a", "/b") == "/b"
}

test "an address is within itself and the folders above it, by whole names" {
  expect Address("/bio/x").is_within(each("/bio", "/bio/x"))
  expect not Address("/biology/x").is_within(each("/bio", "/x", "/biology/x/y", "/biology/xy"))
}
