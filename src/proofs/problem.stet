// Why flat slopes mean the best fit.
//
// Say that a rival differs from the figures by `moves`. Its misfit is greater by the sum of
// weight * move^2 + 2 * pull * move. The moves add up, so the sum of pull * move over all entries
// equals the sum of slope * move over the stores. With flat slopes that sum can gain very little,
// while one large move would lose more by its square.
part of problem

spec fn Problem.pulls(self, figures: [Int]) -> [Int] {
  range_list(0, @tree.size()).map(
    entry => ((figures.get(entry) else 0) - @forecasts[entry].value()) * @weights[entry].value()
  )
}

spec fn passes_slope(tree: Tree, slopes: [Int], pulls: [Int], parent: Int) -> Bool {
  every child in tree.first_child(parent)..tree.children_end(parent) {
    slopes[child] == slopes[parent] + pulls[child]
  }
}

spec fn are_slopes(tree: Tree, slopes: [Int], pulls: [Int]) -> Bool {
  slopes.size == tree.size()
    and pulls.size == tree.size()
    and slopes[0] == pulls[0]
    and every parent in 0..tree.size() { passes_slope(tree, slopes, pulls, parent) }
}

proof fn passes_after_append(
  tree: Tree,
  slopes: [Int],
  children: [Int],
  pulls: [Int],
  parent: Int,
) {
  require 0 <= parent < tree.size() == pulls.size and slopes.size == tree.first_child(parent)
  require slopes.size + children.size == tree.children_end(parent)
  require every at in 0..children.size { children[at] == slopes[parent] + pulls[slopes.size + at] }
  require every done in 0..parent {
    tree.children_end(done) <= slopes.size and passes_slope(tree, slopes, pulls, done)
  }

  claim every done in 0..=parent { passes_slope(tree, slopes + children, pulls, done) }
}

spec fn is_flat(slope: Int, figure: Int, tolerance: Int) -> Bool {
  -tolerance <= slope and (figure == 0 or slope <= tolerance)
}

spec fn moves_to(rival: [Int], parts: Int, figures: [Int]) -> [Int] {
  claim result.size == min(rival.size, figures.size)
  claim every i in 0..result.size { result[i] == rival[i] - parts * figures[i] }

  range_list(0, min(rival.size, figures.size)).map(i => rival[i] - parts * figures[i])
}

// The dot product of the first `count` items.
spec fn dot(a: [Int], b: [Int], count: Int) -> Int {
  if not 0 < count <= min(a.size, b.size) { return 0 }
  dot(a, b, count - 1) + a[count - 1] * b[count - 1]
}

// The same, for only the stores.
spec fn store_dot(tree: Tree, a: [Int], b: [Int], count: Int) -> Int {
  if not 0 < count <= min(tree.size(), min(a.size, b.size)) { return 0 }
  last = if tree.is_store(count - 1) { a[count - 1] * b[count - 1] } else { 0 }
  store_dot(tree, a, b, count - 1) + last
}

proof fn moves_add_up(tree: Tree, rival: [Int], parts: Int, figures: [Int]) {
  require tree.adds_up(rival) and tree.adds_up(figures)
  claim tree.adds_up(moves_to(rival, parts, figures))
}

proof fn dot_of_siblings(
  slopes: [Int],
  pulls: [Int],
  moves: [Int],
  above: Int,
  start: Int,
  end: Int,
) {
  require slopes.size == pulls.size == moves.size and 0 <= start <= end <= moves.size
  require every child in start..end { slopes[child] == above + pulls[child] }
  claim dot(slopes, moves, end) - dot(slopes, moves, start)
    == dot(pulls, moves, end) - dot(pulls, moves, start) + above * moves[start..end].sum()

  if start < end { dot_of_siblings(slopes, pulls, moves, above, start, end - 1) }
}

// Each parent among the first `count` entries has handed its term on to its children.
proof fn pulls_reach_stores(tree: Tree, slopes: [Int], pulls: [Int], moves: [Int], count: Int) {
  require are_slopes(tree, slopes, pulls) and tree.adds_up(moves) and 0 <= count <= tree.size()
  claim dot(pulls, moves, tree.starts[count])
    == store_dot(tree, slopes, moves, count)
      + dot(slopes, moves, tree.starts[count])
      - dot(slopes, moves, count)

  if count > 0 {
    parent = count - 1
    pulls_reach_stores(tree, slopes, pulls, moves, parent)
    dot_of_siblings(slopes, pulls, moves, slopes[parent], tree.starts[parent], tree.starts[count])
  }
}

proof fn misfit_grows(problem: Problem, rival: [Int], parts: Int, figures: [Int], count: Int) {
  require rival.size == figures.size == problem.tree.size() and 0 <= count <= rival.size

  spec moves = moves_to(rival, parts, figures)
  claim problem.misfit(rival, parts, count) - parts * parts * problem.misfit(figures, 1, count)
    >= dot(moves, moves, count) + 2 * parts * dot(problem.pulls(figures), moves, count)
  if count > 0 {
    last = count - 1
    misfit_grows(problem, rival, parts, figures, last)
    one_misfit_grows(
      problem.weights[last].value(),
      problem.forecasts[last].value(),
      figures[last],
      rival[last],
      parts,
      moves[last],
      problem.pulls(figures)[last],
    )
  }
}

proof fn one_misfit_grows(
  weight: Int,
  forecast: Int,
  figure: Int,
  rival: Int,
  parts: Int,
  move: Int,
  pull: Int,
) {
  require weight >= 1 and move == rival - parts * figure and pull == (figure - forecast) * weight
  claim weight * (rival - parts * forecast) * (rival - parts * forecast)
      - parts * parts * (weight * (figure - forecast) * (figure - forecast))
    >= move * move + 2 * parts * (pull * move)
}

// `slope` can't make `move` gain more than `limit` for each tick that it moves.
spec fn gains_little(slope: Int, move: Int, parts: Int, limit: Int) -> Bool {
  parts * (slope * move) >= -limit * move.abs()
}

proof fn flat_gains_little(slope: Int, figure: Int, rival: Int, parts: Int, tolerance: Int) {
  require is_flat(slope, figure, tolerance) and rival >= 0 and parts > 0 and tolerance >= 0
  claim gains_little(slope, rival - parts * figure, parts, parts * tolerance)
}

spec fn square(n: Int) -> Int {
  claim result >= 0

  n * n
}

// No entry gains more than limit^2, so `entry`'s loss is only offset by `count` times that.
proof fn one_move_costs(
  tree: Tree,
  slopes: [Int],
  moves: [Int],
  parts: Int,
  limit: Int,
  entry: Int,
  count: Int,
) {
  require slopes.size == moves.size == tree.size() and 0 <= count <= moves.size
  require limit >= 0 and 0 <= entry < moves.size
  require every i in 0..moves.size {
    if tree.is_store(i) { gains_little(slopes[i], moves[i], parts, limit) }
  }

  claim dot(moves, moves, count)
      + 2 * parts * store_dot(tree, slopes, moves, count)
      + count * square(limit)
    >= if entry < count { square(moves[entry].abs() - limit) } else { 0 }

  if count > 0 {
    last = count - 1
    one_move_costs(tree, slopes, moves, parts, limit, entry, last)
    term = if tree.is_store(last) { slopes[last] * moves[last] } else { 0 }
    prove moves[last] * moves[last] + 2 * parts * term + square(limit)
      >= square(moves[last].abs() - limit)
  }
}

proof fn root_bound(distance: Int, limit: Int, count: Int) {
  require limit >= 0 and count >= 1 and square(distance - limit) <= count * square(limit)
  claim distance <= (count + 1) * limit
}

proof fn rival_is_near(
  problem: Problem,
  figures: [Int],
  slopes: [Int],
  tolerance: Int,
  rival: [Int],
  parts: Int,
) {
  require is_settled_within(problem, figures, slopes, tolerance)
  require problem.is_as_good(rival, parts, figures)
  claim problem.is_near(rival, parts, figures)

  tree = problem.tree
  count = tree.size()
  moves = moves_to(rival, parts, figures)
  limit = parts * tolerance
  moves_add_up(tree, rival, parts, figures)
  pulls_reach_stores(tree, slopes, problem.pulls(figures), moves, count)
  misfit_grows(problem, rival, parts, figures, count)
  prove dot(moves, moves, count) + 2 * parts * store_dot(tree, slopes, moves, count) <= 0
  prove every i in 0..count {
    if tree.is_store(i) { gains_little(slopes[i], moves[i], parts, limit) }
  } by {
    if tree.is_store(i) {
      flat_gains_little(slopes[i], figures[i], rival[i], parts, tolerance)
    }
  }

  prove every entry in 0..count { moves[entry].abs() <= (count + 1) * limit } by {
    one_move_costs(tree, slopes, moves, parts, limit, entry, count)
    root_bound(moves[entry].abs(), limit, count)
  }

  prove (count + 1) * limit * 1_000_000_000_000_000_000 <= parts * problem.unit.value()
}

spec fn is_settled_within(problem: Problem, figures: [Int], slopes: [Int], tolerance: Int) -> Bool {
  tree = problem.tree
  is_allowed(tree, figures)
    and are_slopes(tree, slopes, problem.pulls(figures))
    and 0 <= tolerance * (tree.size() + 1) * 1_000_000_000_000_000_000 <= problem.unit.value()
    and tolerance >= 0
    and every i in 0..tree.size() {
      if tree.is_store(i) { is_flat(slopes[i], figures[i], tolerance) }
    }
}

proof fn settled_is_best(problem: Problem, figures: [Int], slopes: [Int], tolerance: Int) {
  require is_settled_within(problem, figures, slopes, tolerance)
  claim problem.is_best_fit(figures)
  prove every rival: [Int] {
    every parts: Int {
      if problem.is_as_good(rival, parts, figures) { problem.is_near(rival, parts, figures) }
    }
  } by {
    if problem.is_as_good(rival, parts, figures) {
      rival_is_near(problem, figures, slopes, tolerance, rival, parts)
    }
  }
}
