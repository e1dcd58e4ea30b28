// Why the walk places every entry once, under its parent.
part of outline

spec fn times(places: [Place], entry: Int) -> Int { places.count(place => place.entry == entry) }

// An entry is placed or pending as often as its parent is placed, and the company is once.
spec fn is_counted(tree: Tree, places: [Place], pending: [Place]) -> Bool {
  (every place in places + pending { 0 <= place.entry < tree.size() })
    and times(places, 0) + times(pending, 0) == 1
    and every entry in 1..tree.size() {
      times(places, entry) + times(pending, entry) == times(places, tree.parent_of(entry))
    }
}

// The deepest pending entries come off first, so any of them could be placed next.
spec fn is_nested(tree: Tree, places: [Place], pending: [Place]) -> Bool {
  if places.is_empty() { return pending == [Place { entry: 0, level: 0 }] }
  places[0] == Place { entry: 0, level: 0 }
    and (every at in 1..places.size { is_under_parent(tree, places[..at], places[at]) })
    and every i in 0..pending.size {
      is_under_parent(tree, places, pending[i])
        and every j in 0..i { pending[j].level <= pending[i].level }
    }
}

spec fn is_walk(tree: Tree, places: [Place], pending: [Place]) -> Bool {
  is_counted(tree, places, pending) and is_nested(tree, places, pending)
}

proof fn counted_in_run(run: [Place], end: Int, entry: Int) {
  require every at, place in run { place.entry == end - 1 - at }
  claim times(run, entry) == Int(end - run.size <= entry < end)

  if run.size > 0 { counted_in_run(run[..run.size - 1], end, entry) }
}

proof fn stays_under_parent(tree: Tree, places: [Place], next: Place, place: Place) {
  require is_under_parent(tree, places, place) and place.level <= next.level
  claim is_under_parent(tree, places + [next], place)
}

proof fn walk_goes_on(
  tree: Tree,
  places: [Place],
  pending: [Place],
  next: Place,
  children: [Place],
) {
  require is_walk(tree, places, pending + [next]) and 0 <= next.entry < tree.size()
  require children.size == tree.children_end(next.entry) - tree.first_child(next.entry)
  require every at, child in children {
    child.entry == tree.children_end(next.entry) - 1 - at and child.level == next.level + 1
  }

  claim is_counted(tree, places + [next], pending + children)
  claim is_nested(tree, places + [next], pending + children)

  prove every entry in 0..tree.size() {
    times(children, entry) == Int(tree.is_child(entry, next.entry))
  } by {
    counted_in_run(children, tree.children_end(next.entry), entry)
  }

  prove every place in pending { is_under_parent(tree, places + [next], place) } by {
    stays_under_parent(tree, places, next, place)
  }

  prove is_under(places + [next], places.size, next.level + 1)
  prove every child in children { is_under_parent(tree, places + [next], child) }
}

proof fn walk_is_complete(tree: Tree, places: [Place], count: Int) {
  require is_counted(tree, places, []) and 0 <= count <= tree.size()
  claim every entry in 0..count { times(places, entry) == 1 }

  if count > 0 { walk_is_complete(tree, places, count - 1) }
}
