import ./helpers { integers, tree_of }

test "parents become sums at every level, and stores keep their figures" {
  // The company has a region of two stores, and a store of its own.
  var figures = integers([99, 99, 5, 1, 2])
  tree_of([2, 2]).add_up(edit figures)
  expect figures == integers([8, 3, 5, 1, 2])
}

test "a layout gives every entry but the company one parent, which comes before it" {
  expect is_layout([1, 1]) and is_layout([1, 3, 3, 3])
  expect not is_layout([]) and not is_layout([1])
  expect not is_layout([1, 1, 2])     // Entry 1 is its own child.
  expect not is_layout([1, 2, 2, 2])  // Entry 2 has no parent.
  expect not is_layout([1, 3, 3])     // Entry 2 doesn't exist.
}
