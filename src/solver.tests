import random
import ./helpers { ChildCount, integers, tree_of }
import ./model
import ./tree { Tree }

fn problem_of(shape: Tree, forecasts: [Int], weights: [Integer]) -> Problem {
  unit = Integer.from_int(10).pow(places_needed(weights))
  Problem { tree: shape, unit, forecasts: forecasts.map(units => unit.mul_int(units)), weights }
}

fn fit_in_hundredths(counts: [ChildCount], forecasts: [Int], weights: [Int]) -> List<Integer> {
  posed = problem_of(tree_of(counts), forecasts, integers(weights))
  best_fit(posed).map(figure => divide(figure.mul_int(100), posed.unit))
}

test "forecasts that already add up don't move" {
  expect fit_in_hundredths([2], [30, 10, 20], [7, 1, 3]) == integers([3000, 1000, 2000])
}

test "trusted forecasts move less" {
  expect fit_in_hundredths([2], [35, 10, 20], [1, 1, 2]) == integers([3300, 1200, 2100])
}

test "a store that hits zero stays there, and the others are fitted again" {
  // With no floor, the figures would be 10.33, -9.33 and 19.67.
  expect fit_in_hundredths([2], [0, 1, 30], [1, 1, 1]) == integers([1500, 0, 1500])
}

test "holding one store at zero can push another there" {
  // The second store only goes negative once the first is held.
  expect fit_in_hundredths([3], [0, 0, 14, 40], [1, 1, 1, 1]) == integers([2000, 0, 0, 2000])
}

test "every store can end at zero" {
  expect fit_in_hundredths([2], [-5, 1, -2], [1, 1, 1]) == integers([0, 0, 0])
  expect fit_in_hundredths([], [-5], [1]) == integers([0])
}

type Power = Int where 0 <= it <= 40
type FewCounts = List<ChildCount> where it.size <= 6 and it.sum() <= 8

// The weights are up to `spread` powers of ten apart.
fn random_problem(
  shape: Tree,
  seed: u64,
  spread: Power,
  largest: Int,
) -> (List<Int>, List<Integer>) {
  var rng = random.new(seed)
  forecasts = List.filled_by(shape.size(), _ => rng.below(largest) - largest / 5)
  weights = List.filled_by(shape.size(), _ => {
    Integer.from_int(10).pow(rng.below(spread + 1)).mul_int(1 + rng.below(9))
  })

  (forecasts, weights)
}

test "is within 10^-18 of the exact model" (counts: FewCounts, seed: u64, spread: Power) {
  shape = tree_of(counts)
  (forecasts, weights) = random_problem(shape, seed, spread, largest: 50)
  exact = model.exact_fit(List.filled_by(shape.size(), at => model.Node {
    parent: shape.starts[1..].find_where(end => 0 < at < end),
    forecast: Integer.from_int(forecasts[at]),
    weight: weights[at],
  }))

  posed = problem_of(shape, forecasts, weights)
  for at, figure in best_fit(posed) {
    error = figure.mul(exact.denominator).sub(exact.numerators[at].mul(posed.unit)).abs()
    expect error.mul_int(10.pow(18)).compare(posed.unit.mul(exact.denominator)) <= 0
  }
}

test "larger trees pass the check too" (counts: List<ChildCount>, seed: u64, spread: Power) {
  shape = tree_of([4, 3, 2] + counts)
  (forecasts, weights) = random_problem(shape, seed, spread, largest: 10.pow(1 + Int(seed % 18)))
  posed = problem_of(shape, forecasts, weights)
  fit = fit_without_limits(posed)
  expect posed.is_settled(fit.figures, fit.prices)
}
