// Turns operations such as "move /a /b" into a history. "publish /a" gets the title "/a".
pub fn dated(operations: [Text]) -> Text {
  operations
    .map(line => match line.words().list()[..] {
      ["publish", address] => "2020-01-01 publish {address} \"{address}\"\n"
      ["publish", address, "reuse"] => "2020-01-01 publish {address} \"{address}\" reuse\n"
      else => "2020-01-01 {line}\n"
    })
    .join("")
}
