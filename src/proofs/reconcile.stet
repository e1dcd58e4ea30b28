// From what holds of the numbered tree to what holds of the named entries.
part of reconcile

// The entries that name `parent` are a run, so the sum over the first `count` is a slice's.
proof fn children_are_a_run(input: Hierarchy, figures: [Int], parent: Int, count: Int) {
  require figures.size == input.entries.size and 0 <= parent < figures.size
  require 0 <= count <= figures.size
  claim range_list(0, count).sum(at => if input.entries[at].parent == input.entries[parent].name {
    figures[at]
  } else {
    0
  })
    == figures[
      min(input.tree.first_child(parent), count)..min(input.tree.children_end(parent), count)
    ].sum()

  if count > 0 { children_are_a_run(input, figures, parent, count - 1) }
}

proof fn adds_up_by_name(input: Hierarchy, figures: [Int]) {
  require input.tree.adds_up(figures)
  claim adds_up(input.entries, figures)

  prove every at, entry in input.entries {
    sum_below(input.entries, figures, entry.name)
      == figures[input.tree.first_child(at)..input.tree.children_end(at)].sum()
  } by {
    children_are_a_run(input, figures, at, figures.size)
  }
}

proof fn safe_for_best_fit(posed: Problem, fractional: [Int], whole: [Int]) {
  require posed.is_best_fit(fractional) and whole.size == fractional.size
  require every entry in 0..whole.size {
    is_safe_rounding(whole[entry], fractional[entry], posed.unit.value())
  }

  claim rounds_best_fit(posed, fractional, whole)
}
