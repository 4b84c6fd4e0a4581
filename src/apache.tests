import ./helpers { links_after }

test spell_pattern {
  "/Az-09/_~"   => "/Az-09/_~"
  "/index.html" => `/index\.html`
  "/é%20c++"    => `/\xC3\xA9\x20c\x2B\x2B`
  "/%2541"      => `/\x2541`
  "/%00%0A%E9"  => `/\x00\x0A\xE9`
  `/$\%22(|)`   => `/\x24\x5C\x22\x28\x7C\x29`
}

test spell_target {
  "/études%20r&d.html" => "/études r&d.html"
  "/100%2520"          => "/100%20"
  "/%2525%20%25"       => "/%25 %"
}

fn unsafe_after(listings: [List<Text>]) -> List<Text> {
  links = links_after(listings, may_reuse: true)
  refuse_unsafe(links) catch e { return e.hazards.map((address, _) => "{address}") }
  []
}

test "an escaped slash is unsafe whether its address is live, old or led to" {
  expect unsafe_after(each([["/a%2Fb 1"]], [["/a%2Fb 1"], []], [["/a 1"], ["/a%2Fb 1"]]))
    == ["/a%2Fb"]
}

test "a dollar, a backslash or another escape is unsafe only where an old address leads" {
  address = each("/us$", `/a\b`, "/%22", "/%C2%A0", "/%C2%AD", "/%E9", "/%20%3F", "/%25%0A")
  expect unsafe_after([["/a 1"], ["/b 1"], ["{address} 1"]]) == [address]
  expect unsafe_after([["/a 1"], ["/b 1", "{address} 2"]]).is_empty()
  expect unsafe_after([["{address} 1"], ["/b 1"]]).is_empty()
}

test "a space or a percent sign is safe, even before what looks like an escape's digits" {
  address = each("/a%20b", "/%252F", "/%2524", "/%25%20", "/%202F", "/é")
  expect unsafe_after([["/a 1"], ["{address} 1"]]).is_empty()
}
