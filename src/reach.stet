// A breadth-first search from the starting files. Files are known here by their numbers.
import ./doors { Barrier, blocks, is_shut }

// A name in a file's text, and the files that it could match. Many files may have the same wide
// pattern in them, so they share one list of its matches.
pub data Reference { line: Size, spelling: Text, targets: Frozen<List<Size>> }

// How a file was first reached: by the reference at this index in the file `from`.
pub data Hop { from: Size, reference: Size }

// `depth` counts the references since a starting file, and a starting file has no `hop`.
pub data Visit { depth: Size, hop: Hop? }

// What a search found. `visits` and `references` have an item for every file, which is none if the
// file wasn't reached. A reference keeps all of its targets, even those behind shut doors.
pub type Reach {
  pub readonly starts: List<Size>,
  pub readonly barriers: List<Barrier>,
  pub readonly visits: List<Visit?>,
  pub readonly references: List<List<Reference>?>,
}
  claim @references.size == @visits.size
  claim every start in @starts { depth_of(@visits, start) == 0 }
  claim every file, visit in @visits { (visit is none) == (@references[file] is none) }
  claim every file in 0..@visits.size { is_followed(@barriers, @visits, @references, file) }
  claim every file in 0..@visits.size {
    is_explained(@starts, @barriers, @visits, @references, file)
  }

// This is -1 for a file that wasn't reached.
pub spec fn depth_of(visits: [Visit?], file: Int) -> Int {
  if 0 <= file < visits.size and visits[file] is some(visit) { visit.depth } else { -1 }
}

pub spec fn found_in(references: [List<Reference>?], file: Int) -> [Reference] {
  if 0 <= file < references.size and references[file] is some(found) { found } else { [] }
}

pub spec fn leads_to(found: [Reference], index: Int, file: Int) -> Bool {
  0 <= index < found.size and any target in found[index].targets { target == file }
}

// All that the file's open doors lead to was reached, at most one step later than the file itself.
spec fn is_followed(
  barriers: [Barrier],
  visits: [Visit?],
  references: [List<Reference>?],
  file: Size,
) -> Bool {
  every reference in found_in(references, file) {
    every target in reference.targets {
      is_shut(barriers, file, target) or 0 <= depth_of(visits, target) <= depth_of(visits, file) + 1
    }
  }
}

// If the file was reached, it's a start, or its hop is an open door to it from one step nearer.
spec fn is_explained(
  starts: [Size],
  barriers: [Barrier],
  visits: [Visit?],
  references: [List<Reference>?],
  file: Size,
) -> Bool {
  if file >= visits.size { return true }
  visit = visits[file] else return true
  hop = visit.hop else return visit.depth == 0 and any start in starts { start == file }
  visit.depth > 0
    and depth_of(visits, hop.from) == visit.depth - 1
    and leads_to(found_in(references, hop.from), hop.reference, file)
    and not is_shut(barriers, hop.from, file)
}

// The visits so far. The deepest of them are the ones whose files are still to be read.
type Frontier { visits: List<Visit?>, depth: Size = 0, deepest: List<Size> = [] }
  claim every file in 0..@visits.size { depth_of(@visits, file) <= @depth }
  claim lists_depth(@deepest, @visits, @depth)

// These are the files at that depth, each once.
spec fn lists_depth(files: [Size], visits: [Visit?], depth: Int) -> Bool {
  (every file in files { depth_of(visits, file) == depth })
    and (every file in 0..visits.size {
      if depth_of(visits, file) == depth { files.has(file) }
    })
    and every j in 0..files.size {
      every i in 0..j { files[i] != files[j] }
    }
}

// Visits each of these files that has no visit yet, unless one of the barriers is in the way.
fn Frontier.add(edit self, files: [Size], nearby: [Barrier], hop: Hop?) {
  claim @depth == old @depth and @visits.size == old @visits.size
  claim every file in files { blocks(nearby, file) or depth_of(@visits, file) >= 0 }
  claim only_adds(old @visits, @visits, files, nearby, Visit { depth: @depth, hop })

  for file in files {
    if @visits[file] is none and not blocks(nearby, file) {
      @visits[file] = Visit { depth: @depth, hop }
      @deepest.push(file)
    }
  }
}

spec fn only_adds(
  before: [Visit?],
  after: [Visit?],
  files: [Size],
  nearby: [Barrier],
  visit: Visit,
) -> Bool {
  after.size == before.size and every file in 0..after.size {
    after[file] == before[file]
      or (before[file] is none
        and after[file] == visit
        and files.has(file)
        and not blocks(nearby, file))
  }
}

// Visits all that one file's open doors lead to.
fn Frontier.follow(edit self, barriers: [Barrier], from: Size, found: [Reference]) {
  claim @depth == old @depth
  claim only_follows(old @visits, @visits, @depth, barriers, from, found)
  claim are_reached(@visits, barriers, from, found)

  nearby = doors.around(barriers, from)
  for index, reference in found {
    @add(reference.targets, nearby, Hop { from, reference: index })
  }
}

spec fn only_follows(
  before: [Visit?],
  after: [Visit?],
  depth: Int,
  barriers: [Barrier],
  from: Size,
  found: [Reference],
) -> Bool {
  after.size == before.size and every file in 0..after.size {
    after[file] == before[file]
      or (before[file] is none
        and after[file] is some(visit)
        and visit.depth == depth
        and visit.hop is some(hop)
        and hop.from == from
        and leads_to(found, hop.reference, file)
        and not is_shut(barriers, from, file))
  }
}

spec fn are_reached(visits: [Visit?], barriers: [Barrier], from: Size, found: [Reference]) -> Bool {
  every reference in found {
    every target in reference.targets {
      is_shut(barriers, from, target) or depth_of(visits, target) >= 0
    }
  }
}

// Goes one step deeper, and returns the files to read for that.
fn Frontier.advance(edit self) -> List<Size> {
  @depth += 1
  replace(edit @deepest, [])
}

// Follows open doors from the starts. It calls `references_in` once for each file that it reaches.
pub fn search<E>(
  file_count: Size,
  starts: [Size],
  barriers: [Barrier],
  references_in: fn(Size) -> List<Reference> fails E,
) -> Reach {
  claim if succeeds {
    result.starts == starts and result.barriers == barriers and result.visits.size == file_count
  }

  var references = List.filled<List<Reference>?>(file_count, none)
  var frontier = Frontier { visits: List.filled<Visit?>(file_count, none) }
  frontier.add(starts, [], none)

  while not frontier.deepest.is_empty() {
    invariant frontier.visits.size == file_count and references.size == file_count
    invariant every start in starts { depth_of(frontier.visits, start) == 0 }
    invariant every file in 0..file_count {
      is_followed(barriers, frontier.visits, references, file)
    }

    invariant every file in 0..file_count {
      is_explained(starts, barriers, frontier.visits, references, file)
    }

    invariant every file in 0..file_count {
      (references[file] is not none) == (0 <= depth_of(frontier.visits, file) < frontier.depth)
    }

    layer = frontier.advance()
    for done, from in layer {
      invariant frontier.visits.size == file_count and references.size == file_count
      invariant frontier.depth > 0 and lists_depth(layer, frontier.visits, frontier.depth - 1)
      invariant every start in starts { depth_of(frontier.visits, start) == 0 }
      invariant every file in 0..file_count {
        is_followed(barriers, frontier.visits, references, file)
      }

      invariant every file in 0..file_count {
        is_explained(starts, barriers, frontier.visits, references, file)
      }

      invariant every file in 0..file_count {
        (references[file] is not none)
          == (0 <= depth_of(frontier.visits, file) < frontier.depth - 1 or layer[..done].has(file))
      }

      prove references[from] is none
      found = references_in(from)
      frontier.follow(barriers, from, found)
      references[from] = found
    }
  }

  Reach { starts, barriers, visits: frontier.visits, references }
}

pub fn Reach.has(self, file: Size) -> Bool { @visits[file] is not none }

// Returns the files that were reached, in order of their numbers.
pub fn Reach.files(self) -> List<Size> {
  claim every file: Size { result.has(file) == (file < @visits.size and @has(file)) }

  var files = List<Size>()
  for file in 0..@visits.size {
    if @has(file) { files.push(file) }
  }

  files
}

// Whether the barrier shuts a door of a file that was reached, whatever the other barriers do.
pub fn Reach.meets(self, barrier: Barrier) -> Bool {
  claim result == any from in barrier.from {
    any reference in found_in(@references, from) {
      any target in reference.targets { barrier.to.has(target) }
    }
  }

  for from in barrier.from {
    found = @references[from] else continue
    if found.any(reference => reference.targets.any(target => barrier.to.has(target))) {
      return true
    }
  }

  false
}
