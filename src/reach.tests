import ./graphs { barrier, search_edges }

fn Reach.depths(self) -> List<Int> { @visits.map(visit => Int(visit?.depth else -1)) }

test "files that only refer to each other stay behind" {
  expect search_edges(4, [0], [(0, 1), (1, 0), (2, 3), (3, 2), (2, 1)]).depths() == [0, 1, -1, -1]
}

test "each reached file is read once, and no other is read" {
  var asked = List<Size>()
  _ = search(4, [1, 1], [], file => {
    asked.push(file)
    [Reference { line: 1, spelling: "*", targets: Frozen.of([0, 1, 2]) }]
  })

  expect asked == [1, 0, 2]
}

test "a shut door isn't followed, but its reference's other doors are" {
  reach = search(4, [0], [barrier([0], [2])], file => {
    if file == 0 {
      [Reference { line: 1, spelling: "*", targets: Frozen.of([1, 2, 3]) }]
    } else {
      []
    }
  })

  expect reach.depths() == [0, 1, -1, 1]
}

test "a door is only shut by both sides of one barrier, and a start needs no door" {
  barriers = [barrier([0], [0, 2]), barrier([3], [1])]
  expect search_edges(4, [0], [(0, 0), (0, 1), (0, 2)], barriers).depths() == [0, 1, -1, -1]
}

type SmallFile = Int where 0 <= it < 7

test "depths agree with trying every open edge again and again" (
  starts: List<SmallFile>,
  edges: List<(SmallFile, SmallFile)>,
  shut: List<(SmallFile, SmallFile)>,
) {
  var depths = List.filled(7, -1)
  for start in starts.first_items(2) { depths[start] = 0 }
  for depth in 0..7 {
    for (from, to) in edges {
      if shut.has((from, to)) { continue }
      if depths[from] == depth and depths[to] == -1 { depths[to] = depth + 1 }
    }
  }

  reach = search_edges(
    7,
    starts.first_items(2).map(start => Size(start)),
    edges.map(edge => (Size(edge.0), Size(edge.1))),
    shut.map(edge => barrier([edge.0], [edge.1])),
  )
  expect reach.depths() == depths
}
