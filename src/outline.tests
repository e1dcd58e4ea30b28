import ./helpers { tree_of }

test "an entry's children, and theirs, come before its next sibling" {
  places = outline_of(tree_of([2, 2, 1, 1]))
  expect places.map(place => place.entry) == [0, 1, 3, 6, 4, 2, 5]
  expect places.map(place => place.level) == [0, 1, 2, 3, 2, 1, 2]
}
