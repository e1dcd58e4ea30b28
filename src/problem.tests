import ./helpers { integers, limits_of, tree_of }

fn in_ticks(units: [Int]) -> List<Integer> {
  integers(units).map(figure => figure.mul(Integer.from_int(10).pow(30)))
}

// A company and two stores, with weights 1, 1 and 2.
fn two_stores(forecasts: [Int]) -> Problem {
  Problem {
    tree: tree_of([2]),
    unit: in_ticks([1])[0],
    forecasts: in_ticks(forecasts),
    weights: integers([1, 1, 2]),
  }
}

// Returns the whole prices from -50 to 50 at which the figures pass the check.
fn settling_prices(problem: Problem, figures: [Integer]) -> List<Int> {
  List
    .filled_by(101, at => at - 50)
    .filter(price => { problem.is_settled(figures, in_ticks([price, 0, 0])) })
}

fn limited(entry: Int, low: Int?, high: Int?) -> Problem {
  Problem { ..two_stores([35, 10, 20]), limits: limits_of([(entry, low, high)]) }
}

test "the best fit is settled, and others that add up aren't" {
  problem = two_stores([35, 10, 20])
  expect settling_prices(problem, in_ticks([33, 12, 21])) == [2]
  expect settling_prices(problem, in_ticks([33, 11, 22])) == []
  expect settling_prices(problem, in_ticks([30, 10, 20])) == []
}

test "a store is settled at zero only if it would gain by going lower" {
  expect settling_prices(two_stores([0, 1, 30]), in_ticks([20, 0, 20])) == [-20]
  expect settling_prices(two_stores([0, 21, 30]), in_ticks([20, 0, 20])) == []
}

test "an entry is settled at a limit only if it would gain by passing it" {
  // With no limits, the company is at 33 and the first store at 12.
  expect settling_prices(limited(0, 36, none), in_ticks([36, 14, 22])) == [4]
  expect settling_prices(limited(0, none, 36), in_ticks([36, 14, 22])) == []
  expect settling_prices(limited(0, 35, 36), in_ticks([36, 14, 22])) == []
  expect settling_prices(limited(1, none, 9), in_ticks([31, 9, 22])) == [4]
  expect settling_prices(limited(1, 9, none), in_ticks([31, 9, 22])) == []
  expect settling_prices(limited(1, 9, 10), in_ticks([31, 9, 22])) == []
}

test "a few ticks of error are accepted, but 10^-17 of a unit isn't" {
  (error, is_accepted) = each((5, true), (10_000_000_000_000, false))
  problem = two_stores([35, 10, 20])
  var figures = in_ticks([33, 12, 21])
  figures[1] = figures[1].add_int(error)
  problem.tree.add_up(edit figures)
  expect problem.is_settled(figures, in_ticks([2, 0, 0])) == is_accepted
}

test "a figure that's a tick below zero or past a limit isn't within the limits" {
  problem = limited(1, 9, 12)
  for units in 0..15 {
    expect problem.is_within_limits(in_ticks([units, units, 0])) == (9 <= units <= 12)
  }

  (entry, units, error) = each((1, 9, -1), (1, 12, 1), (2, 9, -1))
  var figures = in_ticks([units, units, 0])
  figures[entry] = figures[entry].add_int(error)
  expect not problem.is_within_limits(figures)
}
