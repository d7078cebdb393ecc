// One file's references so far, and how each name in it has matched.
import ./catalog { are_targets }
import ./finder { Finder }
import ./fits { Fit, fit_of }
import ./names
import ./reach { Reference }
import ./scanner

pub type Findings {
  pub readonly folder: Text,  // the file's own, which its names are also read from
  line: Size = 0,
  references: List<Reference> = [],
  pub readonly fits: Map<Text, Fit> = Map(),
}

pub fn Findings.new(folder: Str) -> Findings { Findings { folder } }

pub fn Findings.begin_line(edit self, line: Size) { @line = line }

pub fn Findings.into_references(take self) -> List<Reference> { @references }

// Adds the name's references if this is its first use, and returns how it matches. If that's as a
// pattern, its plain words are added too.
pub fn Findings.add_name(edit self, edit finder: Finder, spelling: Str) -> Fit {
  if @fits.get(spelling) is some(known) { return known }
  has_matched = @add_references(edit finder, spelling)
  fit: Fit = if has_matched { fit_of(edit finder, spelling, @folder) } else { :unmatched }
  @fits[spelling] = fit
  if fit is :pattern {
    for word in scanner.names_in(names.starred(spelling)) {
      if not word.has('*') { _ = @add_name(edit finder, word) }
    }
  }

  fit
}

// Adds a reference for each reading of the name that matches something, and says whether any did.
fn Findings.add_references(edit self, edit finder: Finder, spelling: Str) -> Bool {
  claim (old @references).is_prefix_of(@references)

  // No reading of the name is left out.
  claim every pattern in names.readings(spelling, @folder) {
    are_targets(finder.catalog, pattern, [])
      or any reference in @references { are_targets(finder.catalog, pattern, reference.targets) }
  }

  // Each new reference says where it was written, and leads to just what one reading could match.
  claim every reference in @references[old @references.size..] {
    reference.line == @line
      and reference.spelling == spelling
      and any pattern in names.readings(spelling, @folder) {
        are_targets(finder.catalog, pattern, reference.targets)
      }
  }

  var has_matched = false
  for pattern in names.readings(spelling, @folder) {
    targets = finder.targets_of(pattern) else continue
    @references.push(Reference { line: @line, spelling, targets })
    has_matched = true
  }

  has_matched
}
