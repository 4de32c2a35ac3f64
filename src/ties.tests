fn held_on(ends: [(Int, Int)]) -> List<Int> {
  ties = ends.map(((bundle, anchor)) => Tie { bundle, anchor, knotted_by: 0, known_to: [] })
  connected(ties).keys().sorted()
}

expect held_on([]) == [dancer]
expect held_on([(3, 2), (2, 1), (1, dancer)]) == [dancer, 1, 2, 3]

test "a later bundle can hold an earlier one on" {
  expect held_on([(1, dancer), (3, 1), (3, 2)]) == [dancer, 1, 2, 3]
}

test "a ring of bundles can't hold itself on" {
  expect held_on([(1, dancer), (3, 2), (4, 3), (4, 2)]) == [dancer, 1]
}
