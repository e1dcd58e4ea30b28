// Why entries that are all at rest mean the best fit.
//
// Say that a rival differs from the figures by `moves`. Its misfit is greater by the sum of
// weight * move^2 + 2 * pull * move. The moves add up, so the prices cancel out, and the sum of
// pull * move equals the sum of slope * move. With flat slopes, or no room to move downhill, that
// sum can gain very little, while one large move would lose more by its square.
part of problem

// Each entry's change times its weight.
spec fn Problem.pulls(self, figures: [Int]) -> [Int] {
  range_list(0, @tree.size()).map(
    entry => ((figures.get(entry) else 0) - @forecasts[entry].value()) * @weights[entry].value()
  )
}

// The price that each entry pays its children. A store has none to pay.
spec fn paid(tree: Tree, prices: [Int]) -> [Int] {
  range_list(0, tree.size())
    .map(entry => if tree.is_store(entry) { 0 } else { prices.get(entry) else 0 })
}

spec fn Problem.slopes(self, figures: [Int], prices: [Int]) -> [Int] {
  claim result.size == @tree.size()

  range_list(0, @tree.size()).map(entry => {
    received = if entry == 0 { 0 } else { paid(@tree, prices)[@tree.parent_of(entry)] }
    @pulls(figures)[entry] - received + paid(@tree, prices)[entry]
  })
}

spec fn are_slopes(tree: Tree, slopes: [Int], pulls: [Int], prices: [Int]) -> Bool {
  slopes.size == pulls.size == prices.size == tree.size()
    and slopes[0] == pulls[0] + prices[0]
    and every parent in 0..tree.size() {
      (if tree.is_store(parent) { prices[parent] == 0 })
        and every child in tree.first_child(parent)..tree.children_end(parent) {
          slopes[child] == pulls[child] - prices[parent] + prices[child]
        }
    }
}

spec fn Problem.rests(self, entry: Int, figure: Int, slope: Int, tolerance: Int) -> Bool {
  limit = limit_of(@limits, entry)
  lowest = if limit.min is some(low) { max(low.value(), 0) * @unit.value() } else { 0 }
  slope.abs() <= tolerance
    or slope > 0 and 2 * ((figure - lowest) * slope) <= tolerance * tolerance
    or slope < 0
      and limit.max is some(high)
      and 2 * ((figure - high.value() * @unit.value()) * slope) <= tolerance * tolerance
}

// The first `count` entries are at rest.
spec fn Problem.all_rest(self, figures: [Int], prices: [Int], tolerance: Int, count: Int) -> Bool {
  count <= figures.size == @tree.size() and every entry in 0..count {
    @rests(entry, figures[entry], @slopes(figures, prices)[entry], tolerance)
  }
}

spec fn moves_to(rival: [Int], parts: Int, figures: [Int]) -> [Int] {
  claim result.size == min(rival.size, figures.size)
  claim every i in 0..result.size { result[i] == rival[i] - parts * figures[i] }

  range_list(0, min(rival.size, figures.size)).map(i => rival[i] - parts * figures[i])
}

// The dot product of the first `count` items.
spec fn dot(a: [Int], b: [Int], count: Int) -> Int {
  if not 0 < count <= min(a.size, b.size) { return 0 }
  dot(a, b, count - 1) + a[count - 1] * b[count - 1]
}

proof fn moves_add_up(tree: Tree, rival: [Int], parts: Int, figures: [Int]) {
  require tree.adds_up(rival) and tree.adds_up(figures)
  claim tree.adds_up(moves_to(rival, parts, figures))
}

proof fn dot_of_siblings(
  slopes: [Int],
  pulls: [Int],
  prices: [Int],
  moves: [Int],
  received: Int,
  start: Int,
  end: Int,
) {
  require slopes.size == pulls.size == prices.size == moves.size and 0 <= start <= end <= moves.size
  require every child in start..end { slopes[child] == pulls[child] - received + prices[child] }
  claim dot(slopes, moves, end) - dot(slopes, moves, start)
    == dot(pulls, moves, end)
      - dot(pulls, moves, start)
      + dot(prices, moves, end)
      - dot(prices, moves, start)
      - received * moves[start..end].sum()

  if start < end {
    dot_of_siblings(slopes, pulls, prices, moves, received, start, end - 1)
  }
}

// What each of the first `count` entries pays is what its children receive.
proof fn prices_cancel(
  tree: Tree,
  slopes: [Int],
  pulls: [Int],
  prices: [Int],
  moves: [Int],
  count: Int,
) {
  require are_slopes(tree, slopes, pulls, prices) and tree.adds_up(moves)
  require 0 <= count <= tree.size()
  claim dot(slopes, moves, tree.starts[count])
    == dot(pulls, moves, tree.starts[count])
      + dot(prices, moves, tree.starts[count])
      - dot(prices, moves, count)

  if count > 0 {
    parent = count - 1
    (first, end) = (tree.starts[parent], tree.starts[count])
    prices_cancel(tree, slopes, pulls, prices, moves, parent)
    dot_of_siblings(slopes, pulls, prices, moves, prices[parent], first, end)
  }
}

proof fn misfit_grows(problem: Problem, rival: [Int], parts: Int, figures: [Int], count: Int) {
  require rival.size == figures.size == problem.tree.size() and 0 <= count <= rival.size

  spec moves = moves_to(rival, parts, figures)
  claim problem.misfit(rival, parts, count) - parts * parts * problem.misfit(figures, 1, count)
    >= dot(moves, moves, count) + 2 * parts * dot(problem.pulls(figures), moves, count)
  if count > 0 {
    last = count - 1
    misfit_grows(problem, rival, parts, figures, last)
    one_misfit_grows(
      problem.weights[last].value(),
      problem.forecasts[last].value(),
      figures[last],
      rival[last],
      parts,
      moves[last],
      problem.pulls(figures)[last],
    )
  }
}

proof fn one_misfit_grows(
  weight: Int,
  forecast: Int,
  figure: Int,
  rival: Int,
  parts: Int,
  move: Int,
  pull: Int,
) {
  require weight >= 1 and move == rival - parts * figure and pull == (figure - forecast) * weight
  claim weight * (rival - parts * forecast) * (rival - parts * forecast)
      - parts * parts * (weight * (figure - forecast) * (figure - forecast))
    >= move * move + 2 * parts * (pull * move)
}

// `slope` can't make `move` gain more than `limit` for each tick that it moves, or else more than
// half of limit^2 in all.
spec fn gains_little(slope: Int, move: Int, parts: Int, limit: Int) -> Bool {
  parts * (slope * move) >= -limit * move.abs() or 2 * (parts * (slope * move)) >= -square(limit)
}

proof fn flat_gains_little(slope: Int, move: Int, parts: Int, tolerance: Int) {
  require slope.abs() <= tolerance and parts > 0
  claim gains_little(slope, move, parts, parts * tolerance)
}

// The rival isn't downhill of `end`, which is the entry's limit.
proof fn blocked_gains_little(
  slope: Int,
  figure: Int,
  rival: Int,
  end: Int,
  parts: Int,
  tolerance: Int,
) {
  require 2 * ((figure - end) * slope) <= tolerance * tolerance and parts > 0
  require slope > 0 and rival >= parts * end or slope < 0 and rival <= parts * end
  claim gains_little(slope, rival - parts * figure, parts, parts * tolerance)
}

proof fn rest_gains_little(
  problem: Problem,
  entry: Int,
  slope: Int,
  figure: Int,
  rival: Int,
  parts: Int,
  tolerance: Int,
) {
  require problem.rests(entry, figure, slope, tolerance) and rival >= 0 and parts > 0
  require limit_of(problem.limits, entry).is_kept_by(rival, parts * problem.unit.value())
  claim gains_little(slope, rival - parts * figure, parts, parts * tolerance)

  limit = limit_of(problem.limits, entry)
  if slope.abs() <= tolerance {
    // The prover finds this case alone, but it's the one for an entry that nothing holds.
    flat_gains_little(slope, rival - parts * figure, parts, tolerance)
  } else if slope < 0 and limit.max is some(high) {
    blocked_gains_little(
      slope,
      figure,
      rival,
      high.value() * problem.unit.value(),
      parts,
      tolerance,
    )
  } else if limit.min is some(low) and low.value() > 0 {
    blocked_gains_little(slope, figure, rival, low.value() * problem.unit.value(), parts, tolerance)
  } else {
    // The prover finds this case alone, but it's the one for a store that's held at zero.
    blocked_gains_little(slope, figure, rival, 0, parts, tolerance)
  }
}

spec fn square(n: Int) -> Int {
  claim result >= 0

  n * n
}

proof fn term_costs(slope: Int, move: Int, parts: Int, limit: Int) {
  require gains_little(slope, move, parts, limit) and limit >= 0
  claim move * move + 2 * parts * (slope * move) + square(limit)
    >= square(max(move.abs() - limit, 0))
}

// No entry gains more than limit^2, so `entry`'s loss is only offset by `count` times that.
proof fn one_move_costs(
  slopes: [Int],
  moves: [Int],
  parts: Int,
  limit: Int,
  entry: Int,
  count: Int,
) {
  require slopes.size == moves.size and 0 <= count <= moves.size
  require limit >= 0 and 0 <= entry < moves.size
  require every i in 0..moves.size { gains_little(slopes[i], moves[i], parts, limit) }
  claim dot(moves, moves, count) + 2 * parts * dot(slopes, moves, count) + count * square(limit)
    >= if entry < count { square(max(moves[entry].abs() - limit, 0)) } else { 0 }

  if count > 0 {
    last = count - 1
    one_move_costs(slopes, moves, parts, limit, entry, last)
    term_costs(slopes[last], moves[last], parts, limit)
  }
}

proof fn root_bound(distance: Int, limit: Int, count: Int) {
  require limit >= 0 and count >= 1 and square(max(distance - limit, 0)) <= count * square(limit)
  claim distance <= (count + 1) * limit
}

proof fn rival_is_near(
  problem: Problem,
  figures: [Int],
  prices: [Int],
  tolerance: Int,
  rival: [Int],
  parts: Int,
) {
  require is_settled_within(problem, figures, prices, tolerance)
  require problem.is_as_good(rival, parts, figures)
  claim problem.is_near(rival, parts, figures)

  tree = problem.tree
  count = tree.size()
  moves = moves_to(rival, parts, figures)
  limit = parts * tolerance
  slopes = problem.slopes(figures, prices)
  moves_add_up(tree, rival, parts, figures)
  prove are_slopes(tree, slopes, problem.pulls(figures), paid(tree, prices))
  prices_cancel(tree, slopes, problem.pulls(figures), paid(tree, prices), moves, count)
  misfit_grows(problem, rival, parts, figures, count)
  none_is_negative(tree, rival, 0)
  prove dot(moves, moves, count) + 2 * parts * dot(slopes, moves, count) <= 0
  prove every i in 0..count { gains_little(slopes[i], moves[i], parts, limit) } by {
    rest_gains_little(problem, i, slopes[i], figures[i], rival[i], parts, tolerance)
  }

  prove every entry in 0..count { moves[entry].abs() <= (count + 1) * limit } by {
    one_move_costs(slopes, moves, parts, limit, entry, count)
    root_bound(moves[entry].abs(), limit, count)
  }

  prove (count + 1) * limit * 1_000_000_000_000_000_000 <= parts * problem.unit.value()
}

spec fn is_settled_within(problem: Problem, figures: [Int], prices: [Int], tolerance: Int) -> Bool {
  tree = problem.tree
  is_allowed(tree, figures)
    and 0 <= tolerance * (tree.size() + 1) * 1_000_000_000_000_000_000 <= problem.unit.value()
    and tolerance >= 0
    and problem.all_rest(figures, prices, tolerance, tree.size())
}

proof fn settled_is_best(problem: Problem, figures: [Int], prices: [Int], tolerance: Int) {
  require is_settled_within(problem, figures, prices, tolerance)
  claim problem.is_best_fit(figures)
  prove every rival: [Int] {
    every parts: Int {
      if problem.is_as_good(rival, parts, figures) { problem.is_near(rival, parts, figures) }
    }
  } by {
    if problem.is_as_good(rival, parts, figures) {
      rival_is_near(problem, figures, prices, tolerance, rival, parts)
    }
  }
}
