part of rounding

proof fn none_above(shares: [Int], parts: [Int], unit: Int) {
  require shares.size == parts.size
  require every at in 0..parts.size { shares[at] * unit <= parts[at] }
  claim shares.sum() * unit <= parts.sum()
}

proof fn none_below(shares: [Int], parts: [Int], unit: Int) {
  require shares.size == parts.size
  require every at in 0..parts.size { shares[at] * unit >= parts[at] }
  claim shares.sum() * unit >= parts.sum()
}

// Appending an entry's shares makes it add up, and leaves the earlier entries as they were.
proof fn adds_up_after_append(tree: Tree, wholes: [Int], shares: [Int], entry: Int) {
  require 0 <= entry < tree.size() and wholes.size == tree.first_child(entry)
  require wholes.size + shares.size == tree.children_end(entry) and shares.sum() == wholes[entry]
  require every done in 0..entry {
    tree.children_end(done) <= wholes.size and tree.adds_up_at(wholes, done)
  }

  claim every done in 0..=entry { tree.adds_up_at(wholes + shares, done) }
}
