// What a file, a folder or a pattern covers, in a `start`, `forbid` or `shut` line of the plan.
import ./catalog { Asset, Catalog }
import ./names
import ./pattern { Pattern, could_be, could_be_inside }
import ./variables

// A name in a line of the plan. It covers what has that name, and all that's inside such a folder.
pub data Rule { line: Size, spelling: Text, patterns: List<Pattern> }

// Returns none unless the spelling is a path in the assets.
pub fn parse(line: Size, spelling: Str) -> Rule? {
  // A line covers the file whose name it spells, even if that looks like a pattern.
  claim if result is some(rule) { covers(rule, spelling) }

  names.RelativePath { ups, path, .. } = names.normalize(spelling)
  if ups > 0 or path.is_empty() { return none }
  var patterns: List<Pattern> = [Pattern { prefix: spelling }]
  patterns.push_unique(variables.parse(path))
  patterns.push_unique(variables.parse("{path}/**"))
  patterns.push_unique(Pattern { prefix: path })
  patterns.push_unique(Pattern { prefix: "{path}/", parts: [:run(:anything)] })
  Rule { line, spelling, patterns }
}

pub spec fn covers(rule: Rule, name: Str) -> Bool {
  any pattern in rule.patterns { could_be(pattern, name.bytes) }
}

pub fn Rule.matches(self, name: Str) -> Bool { @patterns.any(pattern => pattern.matches(name)) }

// The line covers the asset's name, or the one that its links lead to.
pub spec fn covers_asset(rule: Rule, asset: Asset) -> Bool {
  covers(rule, asset.name) or (asset.content is :file(original) and covers(rule, original.path))
}

pub fn Rule.matches_asset(self, asset: Asset) -> Bool {
  @matches(asset.name) or (asset.content is :file(original) and @matches(original.path))
}

// The line covers the asset's name, or could cover a name inside it that we can't see.
pub spec fn may_cover(rule: Rule, asset: Asset) -> Bool {
  covers(rule, asset.name)
    or (asset.content is :unseen(_)
      and any pattern in rule.patterns { could_be_inside(pattern, asset.name.bytes) })
}

pub fn Rule.targets(self, catalog: Catalog) -> List<Size> {
  claim every file: Size {
    result.has(file) == (file < catalog.assets.size and may_cover(self, catalog.assets[file]))
  }

  @patterns.flat_map(pattern => catalog.targets(pattern))
}
