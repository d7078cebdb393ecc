// A helper for the tests of the search and of its chains.
import ./reach { Reach, Reference, search }

// Searches files that each have one reference for each of their edges.
pub fn search_edges(file_count: Size, starts: [Size], edges: [(Size, Size)]) -> Reach {
  search(file_count, starts, file => {
    edges.filter(edge => edge.0 == file).map(edge => {
      Reference { line: 1, spelling: "", targets: Frozen.of([edge.1]) }
    })
  })
}
