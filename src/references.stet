// Turns a file's text into its references.
import ./arithmetic
import ./catalog { Catalog, are_targets }
import ./escapes
import ./joins
import ./names
import ./pattern { Pattern }
import ./reach { Reference }
import ./scanner

pub table Doubt  | message: Str {
  unmatched      | "matches no file"                 // It looks like an asset's name, though.
  only_extension | "is known only by its extension"  // It's joined, so the rest may have been lost.
}

pub data Warning { file: Size, line: Size, spelling: Text, doubt: Doubt }

pub type Resolver {
  catalog: read Catalog,
  extensions: Set<Text>,
  top_folders: Set<Text>,
  known_targets: Map<Pattern, Frozen<List<Size>>> = Map(),
  pub readonly warnings: List<Warning> = [],
}
  // What's remembered about a pattern is never wrong.
  claim every pattern, targets in @known_targets { are_targets(@catalog, pattern, targets) }

pub fn Resolver.new(catalog: Catalog) -> Resolver {
  var extensions = Set<Text>(), top_folders = Set<Text>()
  for asset in catalog.assets {
    if extension_of(asset.name) is some(extension) { extensions.add(extension) }
    if top_folder_of(asset.name) is some(folder) { top_folders.add(folder) }
  }

  Resolver { catalog, extensions, top_folders }
}

// One file's references so far, and whether each name in it has matched anything.
data Findings {
  file: Size,
  folder: Text,
  references: List<Reference> = [],
  has_matched: Map<Text, Bool> = Map(),
  warned: Set<Text> = Set(),
}

// Returns the references for the first use of each name in the text.
pub fn Resolver.references_in(edit self, file: Size, text: Str) -> List<Reference> {
  var findings = Findings { file, folder: names.folder_of(@catalog.name_of(file)) }
  for index, line in text.lines() {
    @read_line(edit findings, escapes.from_line(line), index + 1)
  }

  findings.references
}

fn Resolver.read_line(edit self, edit findings: Findings, text: Str, line: Size) {
  // The pieces of a join get no warning if the whole name matched, or got one itself.
  var excused = Set<Text>(), variables = List<joins.Span>()
  for name in joins.names_in(text) {
    matched = @look_up_joined(edit findings, name.spelling, line)
    if not matched.is_empty() {
      for whole in matched {
        if names.has_only_extension(whole) { @warn(edit findings, whole, line, :only_extension) }
      }

      excused.extend(pieces_of(name, matched))
      may_be_list = @may_be_list(name.spelling, findings.folder)
      variables.extend(if may_be_list { name.inner_variables() } else { name.variables })
    } else if not name.strings.any(string => @look_up(edit findings, string, line))
        and @looks_like_asset(name.spelling) {
      excused.extend(pieces_of(name, [name.spelling]))
      @warn(edit findings, name.spelling, line, :unmatched)
    }
  }

  scanner.scan_line(arithmetic.blank_out(text, variables), spelling => {
    if @look_up(edit findings, spelling, line) { return true }
    for missing in @look_within(edit findings, spelling, line) {
      if not excused.has(missing) { @warn(edit findings, missing, line, :unmatched) }
    }

    false
  })

  // A word of the arithmetic still counts if it names a file, but its * or % is an operator.
  if variables.is_empty() { return }
  scanner.scan_line(text, spelling => {
    if findings.has_matched.get(spelling) is some(has_matched) { return has_matched }
    not spelling.has('*') and not spelling.has('%') and @resolve(edit findings, spelling, line)
  })
}

// Returns the words in a join's strings that are pieces of these names.
fn pieces_of(join: joins.Joined, wholes: [Text]) -> List<Text> {
  var pieces = List<Text>()
  for string in join.strings {
    scanner.scan_line(string, word => {
      if wholes.any(whole => whole.contains(word)) { pieces.push(word) }
      false
    })
  }

  pieces
}

// Says whether the name matches anything. Only its first use adds references.
fn Resolver.look_up(edit self, edit findings: Findings, spelling: Str, line: Size) -> Bool {
  findings.has_matched.get(spelling) else @resolve(edit findings, spelling, line)
}

// For a word that names no file, looks up the names within it. Returns what deserves a warning.
fn Resolver.look_within(edit self, edit findings: Findings, word: Str, line: Size) -> List<Text> {
  if not scanner.is_word(word) { return [] }
  var missing = List<Text>(), has_matched = false
  for name in scanner.names_within(word) {
    if @look_up(edit findings, name, line) {
      has_matched = true
    } else if @looks_like_asset(name) {
      missing.push(name)
    }
  }

  if not has_matched and @looks_like_asset(word) { [word] } else { missing }
}

// Returns the joined name if it matches, or else its words that do, as in <img src="run_{}.png">.
// One that begins with a variable doesn't count, or "can't load " .. name .. ".png" would bring in
// every picture.
fn Resolver.look_up_joined(
  edit self,
  edit findings: Findings,
  spelling: Str,
  line: Size,
) -> List<Text> {
  if @look_up(edit findings, spelling, line) { return [spelling] }
  var matched = List<Text>()
  scanner.scan_line(spelling, part => {
    is_match =
      part.contains(`{}`) and not part.starts_with(`{}`) and @look_up(edit findings, part, line)
    if is_match { matched.push(part) }
    is_match
  })

  matched
}

fn Resolver.warn(edit self, edit findings: Findings, spelling: Str, line: Size, doubt: Doubt) {
  if findings.warned.has(spelling) { return }
  findings.warned.add(spelling)
  @warnings.push(Warning { file: findings.file, line, spelling, doubt })
}

// In "sky.png" + run_%d.png the string is a whole name already, so the rest may be another one.
fn Resolver.may_be_list(edit self, spelling: Str, folder: Str) -> Bool {
  inner = spelling.trim_prefix(`{}`).trim_suffix(`{}`)
  inner != spelling
    and names.readings(inner, folder).any(pattern => @targets_of(pattern) is not none)
}

// Adds a reference for each reading of the name that matches something, and says whether any did.
fn Resolver.resolve(edit self, edit findings: Findings, spelling: Str, line: Size) -> Bool {
  claim (old findings.references).is_prefix_of(findings.references)

  // No reading of the name is left out.
  claim every pattern in names.readings(spelling, findings.folder) {
    are_targets(@catalog, pattern, [])
      or any reference in findings.references { are_targets(@catalog, pattern, reference.targets) }
  }

  // Each new reference says where it was written, and leads to just what one reading could match.
  claim every reference in findings.references[old findings.references.size..] {
    reference.line == line
      and reference.spelling == spelling
      and any pattern in names.readings(spelling, findings.folder) {
        are_targets(@catalog, pattern, reference.targets)
      }
  }

  var has_matched = false
  for pattern in names.readings(spelling, findings.folder) {
    targets = @targets_of(pattern) else continue
    findings.references.push(Reference { line, spelling, targets })
    has_matched = true
  }

  findings.has_matched[spelling] = has_matched
  has_matched
}

// Most plain words match nothing and are quick to look up, so those aren't remembered.
fn Resolver.targets_of(edit self, pattern: Pattern) -> Frozen<List<Size>>? {
  claim if result is some(files) { are_targets(@catalog, pattern, files) }
  claim (result is none) == are_targets(@catalog, pattern, [])

  // The catalog is only searched once for a pattern with a variable part.
  claim if not pattern.parts.is_empty() { @known_targets.has(pattern) }
  claim if (old @known_targets).has(pattern) { Catalog.targets never called }

  if not @known_targets.has(pattern) {
    found = @catalog.targets(pattern)
    if found.is_empty() and pattern.parts.is_empty() { return none }
    @known_targets[pattern] = Frozen.of(found)
  }

  targets = @known_targets[pattern]
  if targets.is_empty() { none } else { targets }
}

// A quoted string of several words doesn't count, since each of its words is tried too.
fn Resolver.looks_like_asset(self, spelling: Str) -> Bool {
  is_url = spelling.starts_with("//")
  scanner.is_word(spelling)
    and ((top_folder_of(spelling) is some(folder) and @top_folders.has(folder))
      or (not is_url and extension_of(spelling) is some(extension) and @extensions.has(extension)))
}

// These two ignore case, to notice a name that would only work on Windows.
fn extension_of(name: Str) -> Text? {
  extension = try name.cut_last('.').1
  if extension.bytes.any(byte => byte.is_letter()) { extension.lower_ascii() } else { none }
}

fn top_folder_of(name: Str) -> Text? {
  (folder, some(_)) = name.trim_prefix("/").trim_prefix("/").cut('/') else return none
  folder.lower_ascii()
}
