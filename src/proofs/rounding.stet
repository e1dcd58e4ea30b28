part of rounding

// The figures that `choices` rounds, and how far each may be from the exact best fit.
spec data Goal { tree: Tree, ticks: [Int], unit: Int, error: Int }

// An entry's *slack* is how far its low choice may be above its figure, or its high choice below.
// It starts as the error, and a parent's grows by its children's.
spec fn Goal.is_near(self, lows: [Int], highs: [Int], slacks: [Int]) -> Bool {
  lows.size == highs.size == slacks.size == @ticks.size and every at, ticks in @ticks {
    ticks + @error - @unit < lows[at] * @unit <= ticks + slacks[at]
      and ticks - slacks[at] <= highs[at] * @unit < ticks - @error + @unit
  }
}

// The entries from `done` on are finished. Between them, those whose parents aren't have one error
// for each finished entry.
spec fn are_slacks(tree: Tree, slacks: [Int], error: Int, done: Int) -> Bool {
  slacks.size == tree.size()
    and 0 <= done <= tree.starts[done] <= slacks.size
    and (every at in 0..done { slacks[at] == error })
    and (every slack in slacks { slack >= 0 })
    and slacks[done..tree.starts[done]].sum() == (tree.size() - done) * error
}

spec fn Goal.is_met_from(self, done: Int, lows: [Int], highs: [Int], slacks: [Int]) -> Bool {
  @is_near(lows, highs, slacks)
    and are_slacks(@tree, slacks, @error, done)
    and every entry in done..@tree.size() { has_choices_at(@tree, lows, highs, entry) }
}

spec fn narrowed(tree: Tree, entry: Int, lows: [Int], highs: [Int]) -> ([Int], [Int]) {
  if tree.is_store(entry) { return (lows, highs) }
  low = max(lows[entry], sum_of_children(tree, lows, entry))
  high = min(highs[entry], sum_of_children(tree, highs, entry))
  (lows.with_item_at(entry, low), highs.with_item_at(entry, high))
}

proof fn slacks_after_step(tree: Tree, slacks: [Int], error: Int, entry: Int) {
  require 0 <= entry < tree.size() and are_slacks(tree, slacks, error, entry + 1)

  spec slack = error + sum_of_children(tree, slacks, entry)
  claim error <= slack <= tree.size() * error
  claim are_slacks(tree, slacks.with_item_at(entry, slack), error, entry)
}

proof fn sums_are_near(lows: [Int], highs: [Int], ticks: [Int], slacks: [Int], unit: Int) {
  require lows.size == highs.size == slacks.size == ticks.size
  require every at in 0..ticks.size {
    lows[at] <= highs[at]
      and lows[at] * unit <= ticks[at] + slacks[at]
      and ticks[at] - slacks[at] <= highs[at] * unit
  }

  claim lows.sum() <= highs.sum()
  claim lows.sum() * unit <= ticks.sum() + slacks.sum()
  claim ticks.sum() - slacks.sum() <= highs.sum() * unit
}

// All the errors together are less than a unit, so a parent and its children agree on some choice.
proof fn a_choice_is_left(goal: Goal, entry: Int, lows: [Int], highs: [Int], slacks: [Int]) {
  require 0 <= entry < goal.tree.size() and goal.tree.adds_up(goal.ticks)
  require goal.unit > 0 and 0 <= goal.error * 1_000_000_000_000_000_000 <= goal.unit
  require goal.is_met_from(entry + 1, lows, highs, slacks)

  spec next = narrowed(goal.tree, entry, lows, highs)
  spec slack = goal.error + sum_of_children(goal.tree, slacks, entry)
  claim goal.is_met_from(entry, next.0, next.1, slacks.with_item_at(entry, slack))

  (first, end) = (goal.tree.first_child(entry), goal.tree.children_end(entry))
  slacks_after_step(goal.tree, slacks, goal.error, entry)
  sums_are_near(
    lows[first..end],
    highs[first..end],
    goal.ticks[first..end],
    slacks[first..end],
    goal.unit,
  )
  prove goal.tree.adds_up_at(goal.ticks, entry)
  prove 2 * slack < goal.unit
  prove next.0[entry] * goal.unit <= goal.ticks[entry] + slack
  prove goal.ticks[entry] - slack <= next.1[entry] * goal.unit
  prove next.0[entry] <= next.1[entry] <= next.0[entry] + 1
  prove has_choices_at(goal.tree, next.0, next.1, entry)
  prove every done in entry + 1..goal.tree.size() {
    has_choices_at(goal.tree, next.0, next.1, done)
  } by {
    prove sum_of_children(goal.tree, next.0, done) == sum_of_children(goal.tree, lows, done)
    prove sum_of_children(goal.tree, next.1, done) == sum_of_children(goal.tree, highs, done)
  }
}

proof fn choices_are_safe(goal: Goal, lows: [Int], highs: [Int], slacks: [Int]) {
  require 0 < goal.unit < (goal.error + 1) * 1_000_000_000_000_000_000
  require goal.is_met_from(0, lows, highs, slacks)
  claim are_choices(goal.tree, goal.ticks, goal.unit, lows, highs)
}

// Appending an entry's shares makes it add up, and leaves the earlier entries as they were.
proof fn adds_up_after_append(tree: Tree, wholes: [Int], shares: [Int], entry: Int) {
  require 0 <= entry < tree.size() and wholes.size == tree.first_child(entry)
  require wholes.size + shares.size == tree.children_end(entry) and shares.sum() == wholes[entry]
  require every done in 0..entry {
    tree.children_end(done) <= wholes.size and tree.adds_up_at(wholes, done)
  }

  claim every done in 0..=entry { tree.adds_up_at(wholes + shares, done) }
}
