// Why numbering the entries level by level keeps each entry and its parent.
//
// `parents` and the items of `order` are positions in the file. A position in `order` is an entry's
// number in the tree.
part of hierarchy

// `parent` is the position of the entry that `entries[at]` names, or none if it names none.
spec fn is_parent(entries: [Entry], at: Int, parent: Int?) -> Bool {
  0 <= at < entries.size
    and if parent is some(above) {
      0 <= above < entries.size and entries[at].parent == entries[above].name
    } else {
      entries[at].parent is none
    }
}

spec fn are_parents(entries: [Entry], parents: [Int?]) -> Bool {
  parents.size == entries.size
    and every at in 0..entries.size { is_parent(entries, at, parents[at]) }
}

spec fn has_one_top_at_most(parents: [Int?]) -> Bool {
  every i in 0..parents.size {
    every j in 0..i { parents[i] is not none or parents[j] is not none }
  }
}

spec fn has_good_names(entries: [Entry]) -> Bool {
  entries.all_distinct(entry => entry.name)
    and has_one_company_at_most(entries)
    and every entry in entries {
      entry.parent is none or any above in entries { entry.parent == above.name }
    }
}

spec fn are_levels(parents: [Int?], levels: [Int]) -> Bool {
  levels.size == parents.size and every at, parent in parents {
    if parent is some(above) { 0 <= above < levels.size and levels[above] < levels[at] }
  }
}

spec fn is_above_all(levels: [Int], top: Int, walk: [Int]) -> Bool {
  0 <= top < levels.size and every at in walk { 0 <= at < levels.size and levels[top] < levels[at] }
}

// Each of `children` is among the first `count` entries and has this parent, and none is repeated.
spec fn are_children(parents: [Int?], parent: Int, children: [Int], count: Int) -> Bool {
  count <= parents.size and every i in 0..children.size {
    0 <= children[i] < count
      and parents[children[i]] == parent
      and every j in 0..i { children[j] < children[i] }
  }
}

spec fn are_distinct_positions(order: [Int], count: Int) -> Bool {
  order.all_distinct(at => at) and every at in order { 0 <= at < count }
}

spec fn are_siblings_in_order(parents: [Int?], order: [Int]) -> Bool {
  every at in 1..order.size {
    if parents.get(order[at - 1]) == parents.get(order[at]) { order[at - 1] < order[at] }
  }
}

// `aboves` has the number of each numbered entry's parent.
spec fn is_numbered_so_far(parents: [Int?], starts: [Int], order: [Int], aboves: [Int]) -> Bool {
  starts.size > 0
    and aboves.size == order.size == starts[starts.size - 1]
    and order.size > 0
    and are_distinct_positions(order, parents.size)
    and are_siblings_in_order(parents, order)
    and parents[order[0]] is none
    and every child in 1..order.size {
      above = aboves[child]
      0 <= above < min(starts.size - 1, order.size)
        and starts[above] <= child < starts[above + 1]
        and parents[order[child]] == order[above]
    }
}

proof fn numbered_after_children(
  parents: [Int?],
  starts: [Int],
  order: [Int],
  aboves: [Int],
  children: [Int],
) {
  require is_numbered_so_far(parents, starts, order, aboves) and starts.size <= order.size
  require are_children(parents, order[starts.size - 1], children, parents.size)
  claim is_numbered_so_far(
    parents,
    starts + [order.size + children.size],
    order + children,
    aboves + range_list(0, children.size).map(_ => starts.size - 1),
  )
}

spec fn is_numbering(parents: [Int?], tree: Tree, order: [Int]) -> Bool {
  order.size == tree.size() == parents.size
    and are_distinct_positions(order, parents.size)
    and are_siblings_in_order(parents, order)
    and parents[order[0]] is none
    and every child in 1..order.size { parents[order[child]] == order[tree.parent_of(child)] }
}

spec fn is_in_order(entries: [Entry], order: [Int], linked: [Entry]) -> Bool {
  linked.size == order.size == entries.size
    and are_distinct_positions(order, entries.size)
    and every at in 0..order.size { linked[at] == entries[order[at]] }
}

proof fn numbering_keeps_parents(
  entries: [Entry],
  parents: [Int?],
  tree: Tree,
  order: [Int],
  linked: [Entry],
) {
  require entries.all_distinct(entry => entry.name) and are_parents(entries, parents)
  require is_numbering(parents, tree, order) and is_in_order(entries, order, linked)
  claim linked.all_distinct(entry => entry.name) and has_named_parents(tree, linked)
  claim keeps_sibling_order(linked, entries)
}

proof fn numbering_keeps_entries(entries: [Entry], order: [Int], linked: [Entry]) {
  require entries.all_distinct(entry => entry.name) and is_in_order(entries, order, linked)
  claim is_permutation(linked, entries)

  pigeonhole_in_range(order, at => at, 0, entries.size)
}
