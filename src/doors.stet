// A door leads from a text file to a file that a reference in it could match, and may be shut.

// A `shut` line of the plan, with the numbers of the files that each of its sides covers.
pub data Barrier { line: Size, from: Frozen<Set<Size>>, to: Frozen<Set<Size>> }

pub spec fn is_shut(barriers: [Barrier], from: Size, to: Size) -> Bool {
  any barrier in barriers { barrier.from.has(from) and barrier.to.has(to) }
}

// Returns the barriers that could shut one of the file's doors.
pub fn around(barriers: [Barrier], from: Size) -> List<Barrier> {
  claim every to: Size { blocks(result, to) == is_shut(barriers, from, to) }

  barriers.filter(barrier => barrier.from.has(from))
}

// Whether one of the barriers around a file shuts its door to `to`.
pub fn blocks(nearby: [Barrier], to: Size) -> Bool { nearby.any(barrier => barrier.to.has(to)) }

// Returns the plan line of the first barrier that shuts the door.
pub fn line_that_shuts(barriers: [Barrier], from: Size, to: Size) -> Size? {
  claim (result is not none) == is_shut(barriers, from, to)

  barriers.first_where(barrier => barrier.from.has(from) and barrier.to.has(to))?.line
}
