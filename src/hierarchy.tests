import ./helpers { mistakes_of, number_of }

// Each pair is a name and its parent's. The first is on line 2, as it is below a header.
fn entries_of(pairs: [(Text, Text)]) -> List<Entry> {
  one = number_of("1")
  List.filled_by(pairs.size, at => {
    (name, parent) = pairs[at]
    Entry {
      line: at + 2,
      name,
      parent: if parent == "" { none } else { parent },
      forecast: one,
      weight: one,
    }
  })
}

fn mistakes_in(pairs: [(Text, Text)]) -> List<(Size, Mistake)> {
  mistakes_of(() => link(entries_of(pairs)))
}

test "a parent may be listed after its children" {
  linked = link(entries_of([("York", "North"), ("Web", "All"), ("North", "All"), ("All", "")]))
  expect linked.entries.map(entry => entry.name) == ["All", "Web", "North", "York"]
  expect linked.tree.starts == [1, 3, 3, 4, 4]
}

test "every wrong name is reported" {
  expect mistakes_in([("All", ""), ("a", "All"), ("a", "All"), ("b", "all"), ("c", "")])
    == [(4, :repeated_name("a", 3)), (5, :unknown_parent("all")), (6, :second_company("c", "All"))]
  expect mistakes_in([]) == [(1, :no_entries)]
}

test "each cycle is reported once, without the entries that hang from it" {
  expect mistakes_in([("All", ""), ("x", "a"), ("a", "b"), ("b", "a"), ("c", "c"), ("y", "b")])
    == [(4, :cycle(["a", "b", "a"])), (6, :cycle(["c", "c"]))]
  expect mistakes_in([("All", "All")]) == [(2, :cycle(["All", "All"]))]
}

// Names are unique, one entry has no parent, and the parents of every entry lead to that one.
fn is_one_tree(pairs: [(Text, Text)]) -> Bool {
  pairs.count(pair => pair.1 == "") == 1 and pairs.all(((name, parent)) => {
    var above = copy parent
    for _ in pairs {
      above = pairs.first_where(pair => pair.0 == above)?.1 else above
    }

    above == "" and pairs.count(pair => pair.0 == name) == 1
  })
}

test "of all the ways to give four entries parents, just the trees are linked, as written" {
  names: List<Text> = ["a", "b", "c", "d", "missing", ""]
  for choice in 0..6.pow(4) {
    pairs = List.filled_by(4, at => (names[at], names[choice / 6.pow(at) % 6]))
    expect mistakes_in(pairs).is_empty() == is_one_tree(pairs)
    linked = link(entries_of(pairs)) catch _ { continue }
    for at, parent in linked.entries {
      expect linked.entries[linked.tree.first_child(at)..linked.tree.children_end(at)]
        == entries_of(pairs).filter(entry => entry.parent == parent.name)
    }
  }
}
