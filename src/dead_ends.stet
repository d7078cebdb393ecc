// The places where the demo could ask for a file that it doesn't have.
import ./doors { is_shut }
import ./reach { Reach, found_in, leads_to }

// Maps each file that a reference in `from` could match, but that stays behind, to the index of the
// first such reference. This goes a file at a time, as wide patterns can have millions between
// them.
pub fn of(found: Reach, from: Size) -> Map<Size, Size> {
  // All that a reached file could ask for was either reached too, or is among these.
  claim every reference in found_in(found.references, from) {
    every target in reference.targets { result.has(target) or found.has(target) }
  }

  // Each is a real door that's shut, and leads to a file that stays behind.
  claim every to, index in result {
    leads_to(found_in(found.references, from), index, to)
      and is_shut(found.barriers, from, to)
      and not found.has(to)
  }

  claim every to, index in result {
    every earlier in 0..index { not leads_to(found_in(found.references, from), earlier, to) }
  }

  var ends = Map<Size, Size>()
  references = found.references[from] else return ends
  if doors.around(found.barriers, from).is_empty() { return ends }
  for index, reference in references {
    for to in reference.targets {
      if not found.has(to) { _ = ends.get_or_insert(to, index) }
    }
  }

  ends
}

pub fn count(found: Reach) -> Int { found.files().sum(from => of(found, from).size) }
