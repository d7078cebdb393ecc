// The chains of references that bring files in.
import ./doors { is_shut }
import ./reach { Hop, Reach, depth_of, found_in, leads_to }

// These references lead one after another from a starting file to `file`, through open doors.
pub spec fn is_chain(found: Reach, hops: [Hop], file: Size) -> Bool {
  last = hops.last() else return found.starts.has(file)
  leads_to(found_in(found.references, last.from), last.reference, file)
    and not is_shut(found.barriers, last.from, file)
    and is_chain(found, hops[..hops.size - 1], last.from)
}

// Returns a shortest chain to the file, or none if the file wasn't reached.
pub fn shortest(found: Reach, file: Size) -> List<Hop>? {
  claim (result is not none) == found.has(file)

  // A file is only reached by a real chain, so files that only refer to each other stay behind.
  claim if result is some(hops) { is_chain(found, hops, file) }

  // A file is reached if any chain leads to it, and no chain is shorter than this one.
  claim every other: List<Hop> {
    if is_chain(found, other, file) { result is some(hops) and hops.size <= other.size }
  }

  prove every other: List<Hop> {
    if is_chain(found, other, file) { 0 <= depth_of(found.visits, file) <= other.size }
  } by {
    chain_limits_depth(found, other, file)
  }

  var visit = try found.visits[file]
  var hops = List.filled(visit.depth, Hop { from: 0, reference: 0 })
  spec var current = file
  while visit.hop is some(hop) {
    invariant current < found.visits.size and found.visits[current] == visit
    invariant hops.size == depth_of(found.visits, file) and visit.depth <= hops.size
    invariant trail(found, current, visit.depth) + hops[visit.depth..]
      == trail(found, file, hops.size)

    hops[visit.depth - 1] = hop
    spec current = hop.from
    visit = found.visits[hop.from] else panic("a hop comes from a file that was reached")
  }

  proof trail_is_chain(found, file, hops.size)
  hops
}

// The last `count` hops by which the search came to the file.
spec fn trail(found: Reach, file: Size, count: Int) -> [Hop] {
  if count > 0
      and file < found.visits.size
      and found.visits[file] is some(visit)
      and visit.hop is some(hop) {
    trail(found, hop.from, count - 1) + [hop]
  } else {
    []
  }
}

proof fn trail_is_chain(found: Reach, file: Size, depth: Int) {
  require depth == depth_of(found.visits, file), depth >= 0
  claim is_chain(found, trail(found, file, depth), file)

  if found.visits[file] is some(visit) and visit.hop is some(hop) {
    trail_is_chain(found, hop.from, depth - 1)
  }
}

proof fn chain_limits_depth(found: Reach, hops: [Hop], file: Size) {
  claim if is_chain(found, hops, file) { 0 <= depth_of(found.visits, file) <= hops.size }

  if hops.last() is some(last) { chain_limits_depth(found, hops[..hops.size - 1], last.from) }
}
