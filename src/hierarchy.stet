// Links a file's entries into one tree, by their parents' names.
import ./mistakes { Malformed, Mistake }
import ./sheet { Entry }
import ./tree { Tree }

// The entries are in the tree's order, and siblings are in the file's.
pub data Hierarchy { tree: Tree, entries: List<Entry> } where entries.size == tree.size()

// Returns the position of each entry's parent. Names have to be unique, each parent has to exist,
// and at most one entry may have none.
fn find_parents(entries: [Entry]) -> List<Int?> {
  var positions = Map<Text, Int>()
  for at, entry in entries { _ = positions.get_or_insert(entry.name, at) }

  var parents = List<Int?>(), found = List<(Size, Mistake)>(), company: Str? = none
  for at, entry in entries {
    first = positions[entry.name]
    if first != at {
      found.push((entry.line, :repeated_name(entry.name, entries[first].line)))
    }

    if entry.parent is some(parent) {
      if not positions.has(parent) { found.push((entry.line, :unknown_parent(parent))) }
      parents.push(positions.get(parent))
    } else {
      if company is some(top) { found.push((entry.line, :second_company(entry.name, top))) }
      company = company else entry.name
      parents.push(none)
    }
  }

  if not found.is_empty() { fail Malformed { mistakes: found } }
  parents
}

// Follows the parents up from each entry in turn, and stops at an entry that was seen before. If
// that was on the same walk, it's in a cycle.
fn find_cycles(entries: [Entry], parents: [Int?]) -> List<(Size, Mistake)> {
  var found = List<(Size, Mistake)>(), is_seen = List.filled(entries.size, false)
  for start in 0..entries.size {
    var walk = List<Int>(), next: Int? = start
    while next is some(at) and not is_seen[at] {
      is_seen[at] = true
      walk.push(at)
      next = parents[at]
    }

    if next is some(at) and walk.find(at) is some(first) {
      names = walk[first..].map(member => entries[member].name) + [entries[at].name]
      found.push((entries[at].line, :cycle(names)))
    }
  }

  found
}

pub fn link(entries: [Entry]) -> Hierarchy {
  // No entry is dropped.
  claim if succeeds { result.entries.size == entries.size }

  if entries.is_empty() { fail Malformed { mistakes: [(1, :no_entries)] } }
  parents = find_parents(entries)
  cycles = find_cycles(entries, parents)
  if not cycles.is_empty() { fail Malformed { mistakes: cycles } }

  var children = List.filled(entries.size, List<Int>()), order = List<Int>()
  for at, parent in parents {
    if parent is some(above) { children[above].push(at) } else { order.push(at) }
  }

  // With no cycles, there's one company and every entry is below it.
  var starts: List<Size> = [1]
  for at in 0..entries.size {
    order.extend(children[order[at]])
    starts.push(order.size)
  }

  Hierarchy { tree: Tree { starts }, entries: order.map(at => entries[at]) }
}
