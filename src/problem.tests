import ./helpers { integers, tree_of }

fn in_ticks(units: [Int]) -> List<Integer> {
  integers(units).map(figure => figure.mul(Integer.from_int(10).pow(30)))
}

// A company and two stores, with weights 1, 1 and 2.
fn two_stores(forecasts: [Int]) -> Problem {
  Problem {
    tree: tree_of([2]),
    unit: in_ticks([1])[0],
    forecasts: in_ticks(forecasts),
    weights: integers([1, 1, 2]),
  }
}

test "the best fit is settled, and others that add up aren't" {
  problem = two_stores([35, 10, 20])
  expect problem.is_settled(in_ticks([33, 12, 21]))
  expect not problem.is_settled(in_ticks([33, 11, 22]))
  expect not problem.is_settled(in_ticks([30, 10, 20]))
}

test "a store is settled at zero only if it would gain by going lower" {
  expect two_stores([0, 1, 30]).is_settled(in_ticks([20, 0, 20]))
  expect not two_stores([0, 21, 30]).is_settled(in_ticks([20, 0, 20]))
}

test "a few ticks of error are accepted, but 10^-17 of a unit isn't" {
  (error, is_accepted) = each((5, true), (10_000_000_000_000, false))
  problem = two_stores([35, 10, 20])
  var figures = in_ticks([33, 12, 21])
  figures[1] = figures[1].add_int(error)
  problem.tree.add_up(edit figures)
  expect problem.is_settled(figures) == is_accepted
}
