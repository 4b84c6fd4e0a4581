// These tests set the real Python module against the new upkeep.
import ./helpers { dated }
import ./history
import ./replay { Replay }

fn findings_after(operations: [Text]) -> Findings {
  Replay.of(history.parse(dated(operations))).audit()
}

fn faults_after(operations: [Text]) -> List<(Address, Fault)> {
  findings_after(operations).map((address, finding) => (address, finding.verdict.fault))
}

const stolen_chain: List<Text> = ["publish /a", "move /a /b", "move /b /c", "publish /b reuse"]

test "a chain that reaches the right page is no fault, and nor is a plain retirement" {
  expect faults_after(["publish /a", "move /a /b", "move /b /c", "publish /d", "retire /d"]) == []
}

test "a chain through a reused address reaches a different page" {
  expect findings_after(stolen_chain) == Map.of_pairs([
    (
      Address("/a"),
      Finding {
        visit: Visit { hops: ["/b"], ending: :page },
        verdict: Verdict { fault: :differs, old_page: PageId(2), new_page: PageId(1) },
      },
    ),
  ])
}

test "a link to a retired page that reaches its replacement differs" {
  expect faults_after(["publish /a", "move /a /b", "retire /b", "publish /b"]) == [("/a", :differs)]
}

test "a redirect to a retired page is a dead end" {
  expect faults_after(["publish /a", "move /a /b", "retire /b"]) == [("/a", :dead_end)]
}

test "an overwritten redirect strands the pages that were below the first" {
  expect faults_after([
    "publish /a", "publish /a/x", "move /a /b", "publish /a reuse", "move /a /c",
  ]) == [("/a/x", :dead_end)]
}

test "a move there and back loops once the page is retired" {
  expect faults_after(["publish /a", "move /a /b", "move /b /a", "retire /a"])
    == [("/a", :looping), ("/b", :looping)]
}

test "a chain that a browser gives up on counts as a loop" {
  expect fault_of("/a", Visit { hops: ["/b"], ending: :too_many_hops }, Address("/z")) == :looping
}

test "a finding is news when it arises or reaches another page, and not after a rename" {
  stolen = findings_after(stolen_chain)
  expect arisen(Map(), stolen) == ["/a"]
  expect arisen(stolen, findings_after(stolen_chain + ["move /c /d"])) == []
  expect arisen(stolen, findings_after(stolen_chain + ["retire /c"])) == ["/a"]
}

test "a finding is cleared when the two agree again" {
  stolen = findings_after(stolen_chain)
  expect cleared(stolen, stolen) == []
  expect cleared(stolen, findings_after(stolen_chain + ["retire /b"])) == ["/a"]
}
