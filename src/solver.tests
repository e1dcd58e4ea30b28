import random
import ./helpers { ChildCount, FewCounts, integers, limits_of, number_of, parent_in, tree_of }
import ./limits { limit_of }
import ./model
import ./tree { Tree }

fn problem_of(
  shape: Tree,
  forecasts: [Int],
  weights: [Integer],
  ends: [(Int, Int?, Int?)] = [],
) -> Problem {
  given = limits_of(ends)
  places = places_needed(weights, given, at => number_of("{forecasts[at]}"))
  unit = Integer.from_int(10).pow(places)
  Problem {
    tree: shape,
    unit,
    forecasts: forecasts.map(units => unit.mul_int(units)),
    weights,
    limits: given,
  }
}

fn fit_in_hundredths(
  counts: [ChildCount],
  forecasts: [Int],
  weights: [Int],
  ends: [(Int, Int?, Int?)] = [],
) -> List<Integer> {
  posed = problem_of(tree_of(counts), forecasts, integers(weights), ends)
  best_fit(posed).map(figure => divide(figure.mul_int(100), posed.unit))
}

test "forecasts that already add up don't move" {
  expect fit_in_hundredths([2], [30, 10, 20], [7, 1, 3]) == integers([3000, 1000, 2000])
}

test "trusted forecasts move less" {
  expect fit_in_hundredths([2], [35, 10, 20], [1, 1, 2]) == integers([3300, 1200, 2100])
}

test "a store that hits zero stays there, and the others are fitted again" {
  // With no floor, the figures would be 10.33, -9.33 and 19.67.
  expect fit_in_hundredths([2], [0, 1, 30], [1, 1, 1]) == integers([1500, 0, 1500])
}

test "holding one store at zero can push another there" {
  // The second store only goes negative once the first is held.
  expect fit_in_hundredths([3], [0, 0, 14, 40], [1, 1, 1, 1]) == integers([2000, 0, 0, 2000])
}

test "every store can end at zero" {
  expect fit_in_hundredths([2], [-5, 1, -2], [1, 1, 1]) == integers([0, 0, 0])
  expect fit_in_hundredths([], [-5], [1]) == integers([0])
}

test "an entry that meets a limit moves those above it, beside it and below it" {
  // The company has a store, and a region of two.
  (forecasts, weights) = ([40, 10, 30, 10, 20], [1, 1, 1, 1, 1])
  expect fit_in_hundredths([2, 0, 2], forecasts, weights, [(2, none, 20)])
    == integers([3500, 1500, 2000, 500, 1500])
}

test "a limit can lift a store off zero" {
  expect fit_in_hundredths([2], [20, 1, 60], [1, 1, 1]) == integers([4000, 0, 4000])
  expect fit_in_hundredths([2], [20, 1, 60], [1, 1, 1], [(2, none, 5)])
    == integers([1300, 800, 500])
}

test "a min below zero holds nothing back, and a store still stops at zero" {
  low = each(-1, -1000)
  expect fit_in_hundredths([2], [0, 1, 30], [1, 1, 1], [(each(0..3), low, none)])
    == integers([1500, 0, 1500])
}

type Power = Int where 0 <= it <= 40

// The weights are up to `spread` powers of ten apart.
fn random_problem(
  shape: Tree,
  seed: u64,
  spread: Power,
  largest: Int,
) -> (List<Int>, List<Integer>) {
  var rng = random.new(seed)
  forecasts = List.filled_by(shape.size(), _ => rng.below(largest) - largest / 5)
  weights = List.filled_by(shape.size(), _ => {
    Integer.from_int(10).pow(rng.below(spread + 1)).mul_int(1 + rng.below(9))
  })

  (forecasts, weights)
}

// Returns limits that some whole figures keep. Many are at those figures or next to them, so that a
// parent's limit is often just what its children need or allow.
fn random_limits(shape: Tree, seed: u64, largest: Int) -> List<(Int, Int?, Int?)> {
  var rng = random.new(~seed)
  var kept = List.filled_by(shape.size(), _ => max(rng.below(largest) - largest / 5, 0))
  for entry in reverse 0..shape.size() {
    if not shape.is_store(entry) {
      kept[entry] = kept[shape.first_child(entry)..shape.children_end(entry)].sum()
    }
  }

  (rarity, width) = (1 + rng.below(3), [1, 2, largest][rng.below(3)])
  lowest = [0, -largest][rng.below(2)]
  List.filled_by(shape.size(), entry => {
    (low, high) = (max(kept[entry] - rng.below(width), lowest), kept[entry] + rng.below(width))
    (
      entry,
      if rng.below(2 * rarity) <= 1 { some(low) } else { none },
      if rng.below(2 * rarity) <= 1 { some(high) } else { none },
    )
  })
}

fn expect_the_models_fit(shape: Tree, seed: u64, spread: Power, ends: [(Int, Int?, Int?)]) {
  (forecasts, weights) = random_problem(shape, seed, spread, largest: 50)
  posed = problem_of(shape, forecasts, weights, ends)
  exact = model.exact_fit(List.filled_by(shape.size(), at => model.Node {
    parent: parent_in(shape, at),
    forecast: Integer.from_int(forecasts[at]),
    weight: weights[at],
    min: limit_of(posed.limits, at).min,
    max: limit_of(posed.limits, at).max,
  })) else panic("some figures keep the limits")

  for at, figure in best_fit(posed) {
    error = figure.mul(exact.denominator).sub(exact.numerators[at].mul(posed.unit)).abs()
    expect error.mul_int(10.pow(18)).compare(posed.unit.mul(exact.denominator)) <= 0
  }
}

test "is within 10^-18 of the exact model" (counts: FewCounts, seed: u64, spread: Power) {
  expect_the_models_fit(tree_of(counts), seed, spread, [])
}

// The model tries up to three choices for each entry.
type FewerCounts = List<ChildCount> where it.size <= 5 and it.sum() <= 5

test "is within 10^-18 of the exact model, with limits" (
  counts: FewerCounts,
  seed: u64,
  spread: Power,
) {
  shape = tree_of(counts)
  expect_the_models_fit(shape, seed, spread, random_limits(shape, seed, largest: 30))
}

test "larger trees pass the check too" (counts: List<ChildCount>, seed: u64, spread: Power) {
  shape = tree_of([4, 3, 2] + counts)
  (forecasts, weights) = random_problem(shape, seed, spread, largest: 10.pow(1 + Int(seed % 18)))
  posed = problem_of(shape, forecasts, weights)
  fit = fit_without_limits(posed)
  expect posed.is_settled(fit.figures, fit.prices)
}

test "larger trees pass the checks with limits too" (
  counts: List<ChildCount>,
  seed: u64,
  spread: Power,
) {
  shape = tree_of([4, 3, 2] + counts)
  (forecasts, weights) = random_problem(shape, seed, spread, largest: 10.pow(1 + Int(seed % 18)))
  ends = random_limits(shape, seed, largest: 10.pow(1 + Int(seed / 18 % 12)))
  posed = problem_of(shape, forecasts, weights, ends)
  fit = fit_within_limits(posed)
  expect posed.is_within_limits(fit.figures) and posed.is_settled(fit.figures, fit.prices)
}
