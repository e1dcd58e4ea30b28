import ./helpers { ChildCount, integers, limits_of, tree_of }

// Returns where each entry is held, in units. Every weight is 1.
fn held_in(counts: [ChildCount], forecasts: [Int], ends: [(Int, Int?, Int?)]) -> List<Int?> {
  unit = Integer.from_int(1_000_000)
  posed = Problem {
    tree: tree_of(counts),
    unit,
    forecasts: forecasts.map(units => unit.mul_int(units)),
    weights: integers(forecasts.map(_ => 1)),
    limits: limits_of(ends),
  }

  find(posed, ceiling: unit.mul_int(1000), scale: unit.mul_int(100_000))
    .map(held => held?.to_int().map(ticks => ticks / 1_000_000))
}

test "limits that the best fit keeps anyway hold nothing" {
  expect held_in([2], [33, 10, 20], [(0, 31, 33), (1, 10, 12)]) == [none, none, none]
  expect held_in([], [5], [(0, 4, 6)]) == [none]
}

test "an entry is held at the limit that it would pass, at any level" {
  expect held_in([2], [33, 10, 20], [(0, 40, 50)]) == [40, none, none]
  expect held_in([2], [33, 10, 20], [(0, 20, 25)]) == [25, none, none]
  expect held_in([2], [33, 10, 20], [(1, 2, 5), (2, 30, 35)]) == [none, 5, 30]
  expect held_in([], [5], [(0, 7, 7)]) == [7]
}

test "a limit can lift a store off zero, or push one there" {
  expect held_in([2], [0, 1, 30], [(2, none, 99)]) == [none, 0, none]
  expect held_in([2], [0, 1, 30], [(0, 40, none)]) == [40, none, none]
  expect held_in([2], [20, 1, 60], [(2, none, 5)]) == [none, none, 5]
  expect held_in([2], [33, 10, 20], [(0, none, 8)]) == [8, 0, none]
}

test "a min that takes all that the children allow is met, though the curve is rounded" {
  held = held_in([1, 3], [0, 0, 1, 2, 3], [(0, 21, none), (2, 0, 7), (3, 0, 7), (4, 0, 7)])
  expect held == [21, none, none, 7, 7]
}
