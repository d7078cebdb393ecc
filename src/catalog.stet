// All that's in the assets folder, sorted by name. A file's number is its position here.
import io
import ./pattern { Pattern, could_be, could_be_inside }

// Where a file really is once links are followed, and how it looked when it was listed.
pub data Original { path: Text, stat: io.Stat }

// Why we can't see into a folder or a link.
pub data Obstacle { reason: Text, leaves_assets: Bool = false }

// An unseen place is a locked folder, or a link that isn't followed. Anything could be inside it.
pub type Content = file(Original) | unseen(Obstacle)

// `name` is the path below the assets folder, as the game would open it.
pub data Asset { name: Text, content: Content }

// A device and an inode, which all of a file's names share, by symbolic or hard links.
pub type FileId = (Int, Int)

// An unseen place has none.
pub fn Asset.identity(self) -> FileId? {
  :file(original) = @content else return none
  (original.stat.device, original.stat.inode)
}

pub fn Asset.is_same_file(self, other: Asset) -> Bool {
  @identity() is some(identity) and other.identity() == identity
}

pub spec fn are_one_file(a: Asset, b: Asset) -> Bool {
  a.content is :file(first)
    and b.content is :file(second)
    and first.stat.device == second.stat.device
    and first.stat.inode == second.stat.inode
}

pub type Catalog { pub readonly assets: List<Asset>, unseen_places: List<Size> }
  claim every j in 0..@assets.size {
    every i in 0..j { @assets[i].name <= @assets[j].name }
  }
  claim every place: Size {
    @unseen_places.has(place) == (place < @assets.size and @assets[place].content is :unseen(_))
  }

pub fn Catalog.new(take assets: List<Asset>) -> Catalog {
  claim is_permutation(result.assets, old assets)

  assets.sort_with((a, b) => a.name < b.name)
  var unseen_places = List<Size>()
  for file, asset in assets {
    if asset.content is :unseen(_) { unseen_places.push(file) }
  }

  Catalog { assets, unseen_places }
}

pub fn Catalog.name_of(self, file: Size) -> Str { @assets[file].name }

// Finds the file that has just this name. An unseen place isn't a file.
pub fn Catalog.file_named(self, name: Str) -> Size? {
  claim if result is some(file) { file < @assets.size and is_file_named(@assets[file], name) }
  claim (result is not none) == any asset in @assets { is_file_named(asset, name) }

  (first, end) = @candidates(Pattern { prefix: name })
  for file in first..end {
    if @assets[file].content is :file(_) { return file }
  }

  none
}

pub spec fn is_file_named(asset: Asset, name: Str) -> Bool {
  asset.name == name and asset.content is :file(_)
}

// The pattern could match the asset's name, or a name inside it that we can't see.
pub spec fn is_target(pattern: Pattern, asset: Asset) -> Bool {
  could_be(pattern, asset.name.bytes)
    or (asset.content is :unseen(_) and could_be_inside(pattern, asset.name.bytes))
}

pub spec fn are_targets(catalog: Catalog, pattern: Pattern, files: [Size]) -> Bool {
  every file: Size {
    files.has(file) == (file < catalog.assets.size and is_target(pattern, catalog.assets[file]))
  }
}

// Returns the files that the pattern could match, and the unseen places where more could be.
pub fn Catalog.targets(self, pattern: Pattern) -> List<Size> {
  claim are_targets(self, pattern, result)

  @matching(pattern) + @unseen_places_for(pattern)
}

// The same, for a caller who knows that no other file's name could match.
pub fn Catalog.targets_among(self, suspects: [Size], pattern: Pattern) -> List<Size> {
  proved require every file, asset in @assets {
    if could_be(pattern, asset.name.bytes) { suspects.has(file) }
  }

  claim are_targets(self, pattern, result)

  suspects.filter(file => pattern.matches(@name_of(file))) + @unseen_places_for(pattern)
}

fn Catalog.unseen_places_for(self, pattern: Pattern) -> List<Size> {
  @unseen_places.filter(place => pattern.may_match_inside(@name_of(place)))
}

pub fn Catalog.count_with_prefix(self, prefix: Str) -> Int {
  @assets.partition_point(asset => asset.name < prefix or asset.name.starts_with(prefix))
    - @assets.partition_point(asset => asset.name < prefix)
}

// Returns just what has a name that the pattern matches.
pub fn Catalog.matching(self, pattern: Pattern) -> List<Size> {
  claim every file, asset in @assets { result.has(file) == could_be(pattern, asset.name.bytes) }
  claim every file in result { file < @assets.size }

  // A plain word isn't compared with all the names that it begins.
  claim before Pattern.matches(_, name) {
    if pattern.parts.is_empty() { name == pattern.prefix.bytes }
  }

  var found = List<Size>()
  (first, end) = @candidates(pattern)
  for at in first..end {
    if pattern.matches(@assets[at].name) { found.push(at) }
  }

  found
}

// In sorted order, the names with a prefix come together, straight after the prefix itself.
fn Catalog.candidates(self, pattern: Pattern) -> (Size, Size) {
  claim result.0 <= result.1 <= @assets.size
  claim every file, asset in @assets {
    is_candidate(pattern, asset.name) == (result.0 <= file < result.1)
  }

  first = @assets.partition_point(asset => asset.name < pattern.prefix)
  var end = first
  while end < @assets.size and is_candidate(pattern, @assets[end].name) { end += 1 }

  (first, end)
}

fn is_candidate(pattern: Pattern, name: Str) -> Bool {
  if pattern.parts.is_empty() { name == pattern.prefix } else { name.starts_with(pattern.prefix) }
}
