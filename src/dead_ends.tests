import ./graphs { barrier, search_edges }

test "a dead end is known by its first reference, and a file that ships isn't one" {
  edges: List<(Size, Size)> = [(0, 1), (0, 2), (0, 3), (0, 2), (1, 3), (2, 4)]
  found = search_edges(5, [0], edges, [barrier([0, 2], [2, 3, 4])])
  expect of(found, 0).map((to, index) => (to, index)) == [(2, 1)]
  expect of(found, each(1..5)).is_empty()
  expect count(found) == 1
}
