// The terms and lemmas that the proofs in export.stet use.
part of export

spec fn is_part_of(part: Targets, whole: Targets) -> Bool {
  every address, target in part { whole.has(address) and whole[address] == target }
}

// Of the lines that match a request, this one is below all the others.
spec fn is_nearest(lines: [Line], line: Line, request: Address) -> Bool {
  every other in lines {
    if matches(other, request) { other == line or is_below(line.address, other.address) }
  }
}

spec fn is_below(address: Address, folder: Address) -> Bool {
  lies_in(address, folder) and address != folder
}

spec fn nearest_sends(lines: [Line], request: Address, target: Address?) -> Bool {
  any line in lines {
    is_nearest(lines, line, request) and sends(line, request, target)
  }
}

spec fn never_redirects(lines: [Line], request: Address) -> Bool {
  every line in lines {
    if matches(line, request) { line.target is none }
  }
}

// The nearest folder line above an address gives it this answer.
spec fn inherits(folders: Targets, address: Address, target: Address?) -> Bool {
  any folder, to in folders {
    is_deepest(folders, folder, address) and is_renamed(address, folder, to, target)
  }
}

spec fn is_needed(line: Line, old_addresses: Targets, folders: Targets) -> Bool {
  old_addresses.has(line.address)
    and line.target == old_addresses[line.address]
    and line.is_folder == folders.has(line.address)
    and (line.is_folder or not inherits(folders, line.address, line.target))
}

spec fn has_needed_lines(lines: [Line], old_addresses: Targets, folders: Targets) -> Bool {
  (every line in lines { is_needed(line, old_addresses, folders) })
    and every address, target in old_addresses {
      if folders.has(address) or not inherits(folders, address, target) {
        lines.has(Line { address, target, is_folder: folders.has(address) })
      }
    }
}

spec fn has_folder_lines(lines: [Line], folders: Targets) -> Bool {
  (every folder, target in folders { lines.has(Line { address: folder, target, is_folder: true }) })
    and every line in lines {
      if line.is_folder {
        folders.has(line.address) and line.target == folders[line.address]
      }
    }
}

// The address of the line that answers a request is one of these.
spec fn has_nearest(addresses: Set<Address>, lines: [Line], request: Address) -> Bool {
  every line in lines {
    if matches(line, request) and is_nearest(lines, line, request) { addresses.has(line.address) }
  }
}

proof fn nearest_is_right(
  lines: [Line],
  old_addresses: Targets,
  folders: Targets,
  address: Address,
) {
  require has_needed_lines(lines, old_addresses, folders), is_part_of(folders, old_addresses)
  require old_addresses.has(address)
  claim nearest_sends(lines, address, old_addresses[address])

  target = old_addresses[address]
  if folders.has(address) or not inherits(folders, address, target) {
    own = Line { address, target, is_folder: folders.has(address) }
    prove is_nearest(lines, own, address)
  } else {
    prove every folder, to in folders {
      if is_deepest(folders, folder, address) and is_renamed(address, folder, to, target) {
        nearest_sends(lines, address, target)
      }
    } by {
      above = Line { address: folder, target: to, is_folder: true }
      prove lines.has(above)
      prove is_nearest(lines, above, address)
    }
  }
}

proof fn sorts_first(address: Address, folder: Address) {
  claim if is_below(address, folder) { sort_key(address) < sort_key(folder) }

  if is_below(address, folder) {
    less_past(sort_key(address), sort_key(folder), Str(folder).size)
  }
}

// A redirect lands in a live page's folder. No line matches that page, so the next line has to be
// for an address below it.
proof fn live_targets_end_loops(lines: [Line], tree: Tree) {
  require every line in lines {
    if line.target is some(page) { tree.ids.has(page) }
  }

  require every page, _ in tree.ids {
    every line in lines { not matches(line, page) }
  }

  claim never_loops(lines)
}
