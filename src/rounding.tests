import ./helpers { ChildCount, integers, tree_of }

// Rounds figures that are given in tenths. The parents' are worked out from the stores'.
fn round_tenths(child_counts: [ChildCount], tenths: [Int]) -> List<Integer> {
  shape = tree_of(child_counts)
  var fractional = integers(tenths)
  shape.add_up(edit fractional)
  round_to_units(shape, fractional, Integer.from_int(10))
}

test "the company goes to the nearest unit, and a half goes up" {
  expect round_tenths([], [24]) == integers([2])
  expect round_tenths([], [25]) == integers([3])
  expect round_tenths([], [30]) == integers([3])
}

test "spare units go to the largest remainders" {
  expect round_tenths([3], [0, 13, 24, 33]) == integers([7, 1, 3, 3])
}

test "a tie goes to the earlier sibling, and a whole figure stays as it is" {
  expect round_tenths([4], [0, 10, 5, 5, 0]) == integers([2, 1, 1, 0, 0])
}

test "stores follow their region, where rounding each alone wouldn't add up" {
  // The regions are at 1.8 and 1.2. Alone, the last three stores would all go down to 0.
  expect round_tenths([2, 3, 3], [0, 0, 0, 6, 6, 6, 4, 4, 4])
    == integers([3, 2, 1, 1, 1, 0, 1, 0, 0])
}

test "a difference past the twelfth place doesn't break a tie" {
  unit = 1_000_000_000_000_000
  fractional = integers([unit, unit / 2 - 1, unit / 2 + 1])
  expect round_to_units(tree_of([2]), fractional, Integer.from_int(unit)) == integers([1, 1, 0])
}

test "a region can't take a unit that none of its stores may take" {
  // The company is at a half. Each store of the first region is within 10^-18 of zero, though the
  // region itself isn't, so it has only one choice. The second region has two.
  shape = tree_of([2, 3, 1])
  unit = Integer.from_int(10).pow(20)
  var fractional = integers([0, 0, 0, 90, 90, 90]) + [Integer.from_int(10).pow(19).mul_int(5)]
  shape.add_up(edit fractional)
  expect choices(shape, fractional, unit)
    == (integers([0, 0, 0, 0, 0, 0, 0]), integers([1, 0, 1, 0, 0, 0, 1]))
}
