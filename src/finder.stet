// Finds a pattern's targets in the catalog, and remembers them for the next file that has it.
import ./catalog { Catalog, are_targets }
import ./index { Index, is_index_of }
import ./pattern { Pattern }

pub type Finder {
  pub readonly catalog: read Catalog,
  index: Index = Index(),
  known_targets: Map<Pattern, Frozen<List<Size>>> = Map(),
}
  // What's remembered about a pattern is never wrong.
  claim every pattern, targets in @known_targets { are_targets(@catalog, pattern, targets) }
  claim is_index_of(@index, @catalog)

pub fn Finder.new(catalog: Catalog) -> Finder { Finder { catalog } }

// Most plain words match nothing and are quick to look up, so those aren't remembered.
pub fn Finder.targets_of(edit self, pattern: Pattern) -> Frozen<List<Size>>? {
  claim if result is some(files) { are_targets(@catalog, pattern, files) }
  claim (result is none) == are_targets(@catalog, pattern, [])

  // The catalog is only searched once for a pattern with a variable part.
  claim if not pattern.parts.is_empty() { @known_targets.has(pattern) }
  claim if (old @known_targets).has(pattern) {
    Catalog.targets never called and Index.targets never called
  }

  if not @known_targets.has(pattern) {
    found = @index.targets(@catalog, pattern)
    if found.is_empty() and pattern.parts.is_empty() { return none }
    @known_targets[pattern] = Frozen.of(found)
  }

  targets = @known_targets[pattern]
  if targets.is_empty() { none } else { targets }
}

// Whether the pattern matches a name that can be seen.
pub fn Finder.has_name_for(edit self, pattern: Pattern) -> Bool {
  files = @targets_of(pattern) else return false
  files.any(file => pattern.matches(@catalog.name_of(file)))
}
