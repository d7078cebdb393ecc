import ./graphs { barrier, search_edges }

test "the short way is shown, though the long way is written first" {
  found = search_edges(5, [0], [(0, 1), (1, 2), (2, 3), (0, 2)])
  expect shortest(found, 3) == [Hop { from: 0, reference: 1 }, Hop { from: 2, reference: 0 }]
  expect shortest(found, 0) is some([])
  expect shortest(found, 4) is none
}

test "a chain begins at the nearest start" {
  found = search_edges(4, [0, 2], [(0, 1), (1, 2), (2, 3)])
  expect shortest(found, 3) == [Hop { from: 2, reference: 0 }]
}

test "the long way is shown if the short way is shut" {
  found = search_edges(3, [0], [(0, 2), (0, 1), (1, 2)], [barrier([0], [2])])
  expect shortest(found, 2) == [Hop { from: 0, reference: 1 }, Hop { from: 1, reference: 0 }]
}
