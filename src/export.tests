import random
import ./apache
import ./helpers { links_after }
import ./model { Model, Name, Step, long_run, model_after, opening }
import ./model_export { expected_export, expected_forgetting, serve }

test "each old address gets a line, and a reused one gets none" {
  links = links_after([["/a 1", "/b 2", "/c 3"], ["/d 1", "/b 4", "/e 2"]], may_reuse: true)
  expect lines(links, each(true, false))
    == [Line { address: "/a", target: "/d" }, Line { address: "/c", target: none }]
}

test "lines are sorted name by name, on the one spelling, with an address after those below it" {
  sorted: List<Text> = [
    "/B", "/a/b/c", "/a/b", "/a/b!", "/a", "/a!", "/a%20", "/a-b/a", "/a-b", "/a0", "/z", "/é",
  ]
  pages = List.filled_by(sorted.size, at => "{sorted[at]} {at}")
  links = links_after([pages.sorted(), []], may_reuse: true)
  expect lines(links, exact_only: true).map(line => "{line.address}") == sorted
}

test "no folder line hides a live page, even one that's left below an old address" {
  links =
    links_after([["/a 1", "/a/x 2", "/a/x/y 3"], ["/b 1", "/b/x 2", "/a/x/y 3"]], may_reuse: true)
  expect lines(links, exact_only: false)
    == [Line { address: "/a/x", target: "/b/x" }, Line { address: "/a", target: "/b" }]
}

fn forgetting(links: Links, ids: [Int]) -> List<Line> {
  lines(links, exact_only: false, forgotten: Set.of(ids.map(id => PageId(id))))
}

test "a 410 folder line goes only when all the addresses that it answers are forgotten" {
  links = links_after([["/a 1", "/a/x 2", "/a/x/y 3"], []], may_reuse: true)
  expect forgetting(links, each([1, 2], [1, 3], [2, 3]))
    == [Line { address: "/a", target: none, is_folder: true }]
  expect forgetting(links, [1, 2, 3]).is_empty()
}

test "a 410 line stays below a redirecting folder line, and doesn't keep one that's above both" {
  links = links_after(
    [
      ["/a 1", "/a/m 2", "/a/m/x 3", "/a/m/y 4", "/a/z 5", "/a/m/w 6"],
      ["/m 2", "/m/x 3", "/m/w 6"],
    ],
    may_reuse: true,
  )
  kept: List<Line> = [
    Line { address: "/a/m/y", target: none },
    Line { address: "/a/m", target: "/m", is_folder: true },
  ]
  expect forgetting(links, [4]) == kept + [Line { address: "/a", target: none, is_folder: true }]
  expect forgetting(links, [1, 5]) == kept and forgetting(links, [1, 4, 5]) == kept
}

// Puts each old address's page there for a moment, which is quicker than the Python module.
fn links_of(model: Model) -> Links {
  var earlier = List<List<Text>>()
  for at, (path, now) in model.old_addresses() {
    retired = model.live.size + at
    earlier.push(["{path} {model.live.find_where(page => page == now) else retired}"])
  }

  live = List.filled_by(model.live.size, id => "{model.live[id]} {id}")
  links_after(earlier + [live], may_reuse: true)
}

fn expect_right_export(model: Model) {
  links = links_of(model)
  for exact_only in [false, true] {
    listing = apache.listing(lines(links, exact_only), is_temporary: false)
    expect_no_harm(listing, model, forgotten: [])
    expect listing == expected_export(model, exact_only)
  }
}

fn expect_no_harm(listing: Str, model: Model, forgotten: [Text]) {
  for path, now in model.leads_to {
    for request in ["{path}", "{path}/"] {
      match serve(listing, request) {
        :no_match => expect now == path or forgotten.has(path)
        :gone => expect now is none
        :redirect(target) => expect now != path and now == target.trim_suffix("/")
      }
    }

    for name in Name.all { expect_end(listing, "{path}/{name.name}/typo") }
  }
}

// Each redirect has to use up at least one of the request's names.
fn expect_end(listing: Str, start: Text) {
  var request = copy start, hops = 0
  while serve(listing, request) is :redirect(target) {
    request = target
    hops += 1
    expect hops <= start.count("/")
  }
}

test "an export has the model's lines, and a server answers rightly by them" (steps: List<Step>) {
  expect_right_export(model_after(opening + steps))
}

test "a long history's export has the model's lines, and a server answers rightly" (seed: u32) {
  expect_right_export(model_after(long_run(seed)))
}

test "an export is right however six nested pages are retired or follow one of two renames" {
  places: List<Text> = ["", "/x", "/x/y", "/x/y/z", "/x/y/w", "/v"]
  live = places.map(place => "/b{place}") + places.map(place => "/c{place}")
  for number in 0..3.pow(places.size) {
    var model = Model { live, leads_to: Map.of(live, page => (page, some(page))) }
    for at, place in places {
      model.leads_to["/a{place}"] = match number / 3.pow(at) % 3 {
        0 => none
        1 => "/b{place}"
        else => "/c{place}"
      }
    }

    expect_right_export(model)
  }
}

test "any choice of retired pages can be forgotten, as in the model and with no harm" (seed: u32) {
  model = model_after(long_run(seed))
  links = links_of(model)
  var rng = random.new(seed)
  forgotten = model.forgotten_before(model.year + 1).filter(_ => rng.below(4) > 0)
  pages = Set.of(forgotten.map(path => links.owners[Address(path)]))
  for exact_only in [false, true] {
    listing = apache.listing(lines(links, exact_only, pages), is_temporary: false)
    expect_no_harm(listing, model, forgotten)
    expect listing == expected_forgetting(expected_export(model, exact_only), model, forgotten)
  }
}
