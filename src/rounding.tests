import random
import ./helpers { ChildCount, integers, tree_of }

// Rounds figures that are given in tenths. The parents' are worked out from the stores'.
fn round_tenths(child_counts: [ChildCount], tenths: [Int]) -> List<Integer> {
  shape = tree_of(child_counts)
  var fractional = integers(tenths)
  shape.add_up(edit fractional)
  round_to_units(shape, fractional, Integer.from_int(10))
}

test "the company goes to the nearest unit, and a half goes up" {
  expect round_tenths([], [24]) == integers([2])
  expect round_tenths([], [25]) == integers([3])
  expect round_tenths([], [30]) == integers([3])
}

test "spare units go to the largest remainders" {
  expect round_tenths([3], [0, 13, 24, 33]) == integers([7, 1, 3, 3])
}

test "a tie goes to the earlier sibling, and a whole figure stays as it is" {
  expect round_tenths([4], [0, 10, 5, 5, 0]) == integers([2, 1, 1, 0, 0])
}

test "stores follow their region, where rounding each alone wouldn't add up" {
  // The regions are at 1.8 and 1.2. Alone, the last three stores would all go down to 0.
  expect round_tenths([2, 3, 3], [0, 0, 0, 6, 6, 6, 4, 4, 4])
    == integers([3, 2, 1, 1, 1, 0, 1, 0, 0])
}

test "a difference past the twelfth place doesn't break a tie" {
  unit = 1_000_000_000_000_000
  fractional = integers([unit, unit / 2 - 1, unit / 2 + 1])
  expect round_to_units(tree_of([2]), fractional, Integer.from_int(unit)) == integers([1, 1, 0])
}

test "a region can't take a unit that none of its stores may take" {
  // The company is at a half. Each store of the first region is within 10^-18 of zero, though the
  // region itself isn't, so it has only one choice. The second region has two.
  shape = tree_of([2, 3, 1])
  unit = Integer.from_int(10).pow(20)
  var fractional = integers([0, 0, 0, 90, 90, 90]) + [Integer.from_int(10).pow(19).mul_int(5)]
  shape.add_up(edit fractional)
  expect choices(shape, fractional, unit)
    == (integers([0, 0, 0, 0, 0, 0, 0]), integers([1, 0, 1, 0, 0, 0, 1]))
}

// Each sibling's exact remainder is one of two, which are 10^-11 apart. They end in a half, where
// rounding is most easily tipped, and the solver's figures are up to 10^-18 off.
test "spare units go by the exact remainders and then by order, whatever the solver's error" (
  seed: u64,
) {
  var rng = random.new(seed)
  for places in 0..18 {
    step = 10.pow(18 - places)
    smaller = rng.below(10.pow(places)) * step + step / 2
    exact =
      List.filled_by(2 + rng.below(20), _ => (smaller + rng.below(2) * 10.pow(7)) % 10.pow(18))
    fractional = exact.map(rest => {
      Integer.from_int(10.pow(18) + rest).mul_int(100).add_int(rng.below(201) - 100)
    })

    shape = Tree { starts: [1] + List.filled(exact.size + 1, exact.size + 1) }
    wholes = round_to_units(shape, [total(fractional)] + fractional, Integer.from_int(10).pow(20))
    in_line = List.filled_by(exact.size, at => at).sorted_by(at => (-exact[at], at))
    spare = wholes[0].sub_int(exact.size).to_int() else panic("it's at most one for each sibling")
    expect in_line.map(at => wholes[at + 1])
      == integers(List.filled_by(exact.size, turn => if turn < spare { 2 } else { 1 }))
  }
}
