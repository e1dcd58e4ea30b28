part of tree

// An entry comes before its children, so setting its figure leaves the later entries adding up.
proof fn adds_up_after_set(tree: Tree, figures: [Int], entry: Int, sum: Int) {
  require figures.size == tree.size() and 0 <= entry < figures.size
  require sum == figures[tree.first_child(entry)..tree.children_end(entry)].sum()
  require every done in entry + 1..tree.size() { tree.adds_up_at(figures, done) }
  claim every done in entry..tree.size() { tree.adds_up_at(figures.with_item_at(entry, sum), done) }
}

pub proof fn none_is_negative(shape: Tree, figures: [Int], first: Int) {
  require is_allowed(shape, figures) and 0 <= first <= figures.size
  claim every entry in first..figures.size { figures[entry] >= 0 }
  decreases figures.size - first

  if first < figures.size { none_is_negative(shape, figures, first + 1) }
}
