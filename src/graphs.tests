// A helper for the tests of the search and of its chains.
import ./doors { Barrier }
import ./reach { Reach, Reference, search }

// Searches files that each have one reference for each of their edges.
pub fn search_edges(
  file_count: Size,
  starts: [Size],
  edges: [(Size, Size)],
  barriers: [Barrier] = [],
) -> Reach {
  search(file_count, starts, barriers, file => {
    edges.filter(edge => edge.0 == file).map(edge => {
      Reference { line: 1, spelling: "", targets: Frozen.of([edge.1]) }
    })
  })
}

pub fn barrier(from: [Size], to: [Size]) -> Barrier {
  Barrier { line: 1, from: Frozen.of(Set.of(from)), to: Frozen.of(Set.of(to)) }
}
