test spell_pattern {
  "/Az-09/_~"   => "/Az-09/_~"
  "/index.html" => `/index\.html`
  "/é%20c++"    => `/\xC3\xA9\x20c\x2B\x2B`
  "/%2541"      => `/\x2541`
  "/%00%0A%E9"  => `/\x00\x0A\xE9`
  `/$\%22(|)`   => `/\x24\x5C\x22\x28\x7C\x29`
}

test spell_target {
  "/études%20r&d.html" => "/études r&d.html"
  "/100%2520"          => "/100%20"
  "/%2525%20%25"       => "/%25 %"
}
