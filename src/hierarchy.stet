// Links a file's entries into one tree, by their parents' names.
import ./forecast_file { Entry }
import ./mistakes { Malformed, Mistake }
import ./tree { Tree }

part proofs/hierarchy

// The entries are in the tree's order, and siblings are in the file's.
pub type Hierarchy { pub readonly tree: Tree, pub readonly entries: List<Entry> }
  where entries.size == tree.size()
  claim @entries.all_distinct(entry => entry.name)
  claim has_named_parents(@tree, @entries)

// The top of the tree names no parent, and each entry's children are just those that name it.
pub spec fn has_named_parents(tree: Tree, entries: [Entry]) -> Bool {
  entries.size == tree.size() and entries[0].parent is none and every child in 0..entries.size {
    every parent in 0..entries.size {
      tree.is_child(child, parent) == (entries[child].parent == entries[parent].name)
    }
  }
}

// Of two neighbors with the same parent, the earlier one is earlier in the file too.
spec fn keeps_sibling_order(linked: [Entry], file: [Entry]) -> Bool {
  every at in 1..linked.size {
    if linked[at - 1].parent == linked[at].parent {
      file.find(linked[at - 1]) is some(first)
        and file.find(linked[at]) is some(next)
        and first < next
    }
  }
}

// Names are unique, and each entry is one level below the entry that it names as its parent, but
// for just one that names none.
spec fn is_well_formed(entries: [Entry], levels: [Int]) -> Bool {
  levels.size == entries.size > 0
    and entries.all_distinct(entry => entry.name)
    and has_one_company_at_most(entries)
    and every at, entry in entries {
      entry.parent is none or any above in 0..entries.size {
        entry.parent == entries[above].name and levels[at] == levels[above] + 1
      }
    }
}

spec fn has_one_company_at_most(entries: [Entry]) -> Bool {
  every i in 0..entries.size {
    every j in 0..i {
      entries[i].parent is not none or entries[j].parent is not none
    }
  }
}

// Returns the position of each entry's parent. Names have to be unique, each parent has to exist,
// and at most one entry may have none.
fn find_parents(entries: [Entry]) -> List<Int?> {
  claim if succeeds {
    entries.all_distinct(entry => entry.name) and are_parents(entries, result)
  }

  claim if succeeds { has_one_top_at_most(result) }
  claim if has_good_names(entries) { succeeds }

  var positions = Map<Text, Int>()
  for at, entry in entries {
    invariant every name, first in positions { 0 <= first < at and entries[first].name == name }
    invariant every i in 0..at { positions.has(entries[i].name) }

    _ = positions.get_or_insert(entry.name, at)
  }

  var parents = List<Int?>(), found = List<(Size, Mistake)>(), company: Str? = none
  for at, entry in entries {
    invariant parents.size == at
    invariant if found.is_empty() {
      every i in 0..at { positions.get(entries[i].name) == i }
    }

    invariant if found.is_empty() {
      every i in 0..at { is_parent(entries, i, parents[i]) }
    }

    invariant if found.is_empty() and company is none {
      every i in 0..at { parents[i] is not none }
    }

    invariant if found.is_empty() { has_one_top_at_most(parents) }
    invariant company is none or any i in 0..at { entries[i].parent is none }
    invariant if has_good_names(entries) { found.is_empty() }

    first = positions[entry.name]
    if first != at {
      found.push((entry.line, :repeated_name(entry.name, entries[first].line)))
    }

    if entry.parent is some(parent) {
      if not positions.has(parent) { found.push((entry.line, :unknown_parent(parent))) }
      parents.push(positions.get(parent))
    } else {
      if company is some(top) { found.push((entry.line, :second_company(entry.name, top))) }
      company = company else entry.name
      parents.push(none)
    }
  }

  if not found.is_empty() { fail Malformed { file: :forecasts, mistakes: found } }
  parents
}

// Follows the parents up from each entry in turn, and stops at an entry that was seen before. If
// that was on the same walk, it's in a cycle.
fn find_cycles(entries: [Entry], parents: [Int?]) -> List<(Size, Mistake)> {
  proved require parents.size == entries.size
  claim every levels: [Int] {
    if are_levels(parents, levels) { result.is_empty() }
  }

  var found = List<(Size, Mistake)>(), is_seen = List.filled(entries.size, false)
  for start in 0..entries.size {
    var walk = List<Int>(), next: Int? = start
    while next is some(at) and not is_seen[at] {
      invariant every levels: [Int] {
        if are_levels(parents, levels) and next is some(top) { is_above_all(levels, top, walk) }
      }

      is_seen[at] = true
      walk.push(at)
      next = parents[at]
    }

    if next is some(at) and walk.find(at) is some(first) {
      names = walk[first..].map(member => entries[member].name) + [entries[at].name]
      found.push((entries[at].line, :cycle(names)))
    }
  }

  found
}

// Numbers the entries level by level. Returns the tree, and each number's position in the file.
// There can't be any cycles.
fn number_by_level(parents: [Int?]) -> (Tree, List<Int>) {
  proved require has_one_top_at_most(parents)
  claim is_numbering(parents, result.0, result.1)

  var children = List.filled(parents.size, List<Int>()), order = List<Int>()
  for at, parent in parents {
    invariant children.size == parents.size
    invariant every above in 0..parents.size { are_children(parents, above, children[above], at) }
    invariant order.size <= 1 and every top in order { 0 <= top < at and parents[top] is none }

    if parent is some(above) { children[above].push(at) } else { order.push(at) }
  }

  // With no cycles, there's one company and every entry is below it.
  var starts: List<Size> = [1]
  spec var aboves: [Int] = [0]
  for at in 0..parents.size {
    invariant starts.size == at + 1
    invariant at == 0 and order.size == 0 or is_numbered_so_far(parents, starts, order, aboves)

    below = children[order[at]]
    proof numbered_after_children(parents, starts, order, aboves, below)
    spec aboves = aboves + range_list(0, below.size).map(_ => at)
    order.extend(below)
    starts.push(order.size)
  }

  (Tree { starts }, order)
}

pub fn link(entries: [Entry]) -> Hierarchy {
  // No entry is dropped, repeated or changed.
  claim if succeeds { is_permutation(result.entries, entries) }
  claim if succeeds { keeps_sibling_order(result.entries, entries) }

  // A well-formed hierarchy isn't refused.
  claim every levels: [Int] {
    if is_well_formed(entries, levels) { succeeds }
  }

  if entries.is_empty() {
    fail Malformed { file: :forecasts, mistakes: [(1, :no_entries)] }
  }

  parents = find_parents(entries)

  cycles = find_cycles(entries, parents)
  if not cycles.is_empty() { fail Malformed { file: :forecasts, mistakes: cycles } }

  (shape, order) = number_by_level(parents)
  linked = order.map(at => entries[at])
  proof numbering_keeps_parents(entries, parents, shape, order, linked)
  proof numbering_keeps_entries(entries, order, linked)
  Hierarchy { tree: shape, entries: linked }
}
