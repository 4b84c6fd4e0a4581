// Compares where each address leads under the old redirects and under the new.
import ./address { Address }
import ./links { Links }
import ./old_site { Ending, PageId, Visit }

// Only the old redirects can loop or lead nowhere: see the claims on Links.answer.
pub table Fault | label: Str | heading: Str {
  looping       | "loop"     | "loops"
  dead_end      | "dead end" | "dead ends"
  differs       | "differs"  | "differing destinations"
}

pub data Finding { visit: Visit, verdict: Verdict }

// It names pages by number, so a finding stays the same while they are only renamed.
pub data Verdict { fault: Fault, old_page: PageId?, new_page: PageId? }

pub type Findings = Map<Address, Finding>

// Both sides end at the same page, or both say at once that there's none.
spec fn is_sound(address: Address, visit: Visit, new_destination: Address?) -> Bool {
  match new_destination {
    some(page) => visit.ending == :page and (visit.hops.last() else address) == page
    none => visit.ending == :not_found and visit.hops.size == 0
  }
}

spec fn names_ending(fault: Fault, ending: Ending) -> Bool {
  match fault {
    :looping => ending is :circle | :too_many_hops
    :dead_end => ending is :not_found
    :differs => ending is :page
  }
}

pub fn fault_of(address: Address, visit: Visit, new_destination: Address?) -> Fault? {
  claim (result is none) == is_sound(address, visit, new_destination)
  claim if result is some(fault) { names_ending(fault, visit.ending) }

  match visit.ending {
    :circle | :too_many_hops => :looping
    :not_found => if visit.hops.is_empty() and new_destination is none { none } else { :dead_end }
    :page => if visit.destination(address) == new_destination { none } else { :differs }
  }
}

pub spec fn misses_nothing(
  found: Findings,
  addresses: [Address],
  visits: [Visit],
  links: Links,
) -> Bool {
  visits.size == addresses.size and every at, address in addresses {
    found.has(address) or is_sound(address, visits[at], links.destination(address))
  }
}

pub spec fn invents_nothing(
  found: Findings,
  addresses: [Address],
  visits: [Visit],
  links: Links,
) -> Bool {
  every address, finding in found {
    is_accurate(address, finding, links)
      and any at, tried in addresses { tried == address and visits.get(at) == finding.visit }
  }
}

// The finding has a cause, and names its kind and the page that each side ends at.
spec fn is_accurate(address: Address, finding: Finding, links: Links) -> Bool {
  Finding { visit, verdict } = finding
  destination = links.destination(address)
  old_page = links.tree.ids.get(visit.hops.last() else address)
  not is_sound(address, visit, destination)
    and names_ending(verdict.fault, visit.ending)
    and verdict.old_page == (if visit.ending is :page { old_page } else { none })
    and verdict.new_page
      == (if destination is some(page) { links.tree.ids.get(page) } else { none })
}

// `visits` holds what the old module did with each of `addresses`.
pub fn compare(addresses: [Address], visits: [Visit], links: Links) -> Findings {
  require visits.size == addresses.size

  claim misses_nothing(result, addresses, visits, links)
  claim invents_nothing(result, addresses, visits, links)

  var findings = Map<Address, Finding>()
  for at, address in addresses {
    visit = visits[at]
    new_destination = links.destination(address)
    fault = fault_of(address, visit, new_destination) else continue
    old_page = page_at(links, visit.destination(address))
    new_page = page_at(links, new_destination)
    findings[address] = Finding { visit, verdict: Verdict { fault, old_page, new_page } }
  }

  findings
}

fn page_at(links: Links, address: Address?) -> PageId? { links.tree.ids.get(try address) }

// The address has a finding that's new, or isn't what it was.
pub spec fn has_arisen(address: Address, before: Findings, after: Findings) -> Bool {
  after.has(address)
    and not (before.has(address) and before[address].verdict == after[address].verdict)
}

pub fn arisen(before: Findings, after: Findings) -> List<Address> {
  claim every address: Address { result.has(address) == has_arisen(address, before, after) }

  after.filter_map((address, finding) => {
    if before.get(address)?.verdict == finding.verdict { none } else { address }
  })
}

pub fn cleared(before: Findings, after: Findings) -> List<Address> {
  claim every address: Address {
    result.has(address) == (before.has(address) and not after.has(address))
  }

  before.filter_map((address, _) => if after.has(address) { none } else { address })
}
