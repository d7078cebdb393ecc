// Turns a file's text into its references.
import ./arithmetic
import ./catalog { Catalog, are_targets }
import ./escapes
import ./finder { Finder }
import ./joins
import ./names
import ./reach { Reference }
import ./scanner
import ./variables

pub table Concern | message: Str {
  unmatched       | "matches no file"  // It looks like an asset's name, though.
  only_extension  | "is known only by its extension"  // It's joined, so the rest may have been lost.
}

pub data Warning { file: Size, line: Size, spelling: Text, concern: Concern }

pub type Resolver {
  finder: Finder,
  extensions: Set<Text>,
  top_folders: Set<Text>,
  pub readonly warnings: List<Warning> = [],
}

pub fn Resolver.new(catalog: Catalog) -> Resolver {
  var extensions = Set<Text>(), top_folders = Set<Text>()
  for asset in catalog.assets {
    if extension_of(asset.name) is some(extension) { extensions.add(extension) }
    if top_folder_of(asset.name) is some(folder) { top_folders.add(folder) }
  }

  Resolver { finder: Finder(catalog), extensions, top_folders }
}

// How a string or a word matches. That decides which of the words in it count as well.
table Fit   | is_whole: Bool {
  unmatched | false
  name      | true   // It's a file's name, or has no other word in it.
  pattern   | true   // It matches a file as a pattern. Only its plain words count.
  ambiguous | false  // It matches, but a list of names could do that by accident.
}

// One file's references so far, and how each name in it has matched.
data Findings {
  file: Size,
  folder: Text,
  references: List<Reference> = [],
  fits: Map<Text, Fit> = Map(),
  warned: Set<Text> = Set(),
}

// Returns the references for the first use of each name in the text.
pub fn Resolver.references_in(edit self, file: Size, text: Str) -> List<Reference> {
  var findings = Findings { file, folder: names.folder_of(@finder.catalog.name_of(file)) }
  for index, line in text.lines() {
    @read_line(edit findings, escapes.from_line(line), index + 1)
  }

  findings.references
}

fn Resolver.read_line(edit self, edit findings: Findings, text: Str, line: Size) {
  // The pieces of a join get no warning if the whole name matched, or got one itself.
  var excused = Set<Text>(), spans = List<joins.Span>()
  for name in joins.joins_in(text) {
    matched = @look_up_joined(edit findings, name, line)
    if not matched.is_empty() {
      for whole in matched {
        if names.has_only_extension(whole) { @warn(edit findings, whole, line, :only_extension) }
      }

      excused.extend(pieces_of(name, matched))
      may_be_list = @may_be_list(name.spelling, matched, findings.folder)
      spans.extend(if may_be_list { name.inner_variables() } else { name.variables })
    } else if not name.strings.any(string => @is_found(edit findings, string, line))
        and @looks_like_asset(name.spelling) {
      excused.extend(pieces_of(name, [name.spelling]))
      @warn(edit findings, name.spelling, line, :unmatched)
    }
  }

  scanner.scan_line(arithmetic.blank_out(text, spans), spelling => {
    fit = @look_up(edit findings, spelling, line)
    if fit.is_whole { return true }
    if fit is :ambiguous {
      excused.add(spelling)
      if not looks_like_list(spelling) { excused.extend(scanner.names_in(spelling)) }
    }

    for missing in @look_within(edit findings, spelling, line, excused) {
      @warn(edit findings, missing, line, :unmatched)
    }

    false
  })

  // A word of the arithmetic still counts if it names a file, but its * or % is an operator.
  if spans.is_empty() { return }
  scanner.scan_line(text, spelling => {
    if findings.fits.get(spelling) is some(fit) { return fit.is_whole }
    not spelling.has('*')
      and not spelling.has('%')
      and @look_up(edit findings, spelling, line).is_whole
  })
}

// Returns the words in a join's strings that are pieces of these names.
fn pieces_of(join: joins.Joined, wholes: [Text]) -> List<Text> {
  words_of(join).filter(word => wholes.any(whole => whole.contains(word)))
}

fn words_of(join: joins.Joined) -> List<Text> {
  join.strings.flat_map(string => scanner.names_in(string))
}

// Only a name's first use adds references.
fn Resolver.look_up(edit self, edit findings: Findings, spelling: Str, line: Size) -> Fit {
  if findings.fits.get(spelling) is some(known) { return known }
  has_matched = @resolve(edit findings, spelling, line)
  fit: Fit = if has_matched { @fit_of(spelling, findings.folder) } else { :unmatched }
  findings.fits[spelling] = fit
  if fit is :pattern {
    for word in scanner.names_in(names.starred(spelling)) {
      if not word.has('*') { _ = @look_up(edit findings, word, line) }
    }
  }

  fit
}

fn Resolver.is_found(edit self, edit findings: Findings, spelling: Str, line: Size) -> Bool {
  @look_up(edit findings, spelling, line) is not :unmatched
}

// For a spelling that matches something. Anything at all could be inside an unseen place, so
// matching there says nothing about where a name ends.
fn Resolver.fit_of(edit self, spelling: Str, folder: Str) -> Fit {
  if scanner.is_word(spelling) and scanner.names_within(spelling).is_empty() { return :name }
  if @undoes_other_words(spelling) { return :ambiguous }
  if names.literal_readings(spelling, folder).any(pattern => @finder.has_name_for(pattern)) {
    return :name
  }

  if names.readings(spelling, folder).any(pattern => @finder.has_name_for(pattern)) {
    return :pattern
  }

  :ambiguous
}

// Read as one path, "sky.png, ../../art/hills.png" is art/hills.png. A backslash may begin a \n.
fn Resolver.undoes_other_words(edit self, spelling: Str) -> Bool {
  names.normalize(spelling).undone.any(step => {
    (spelling.has('\\') or not scanner.is_word(step))
      and not @finder.has_name_for(variables.parse("**/{step}/**"))
  })
}

// For a word that isn't whole, looks up the names within it. Returns what deserves a warning.
fn Resolver.look_within(
  edit self,
  edit findings: Findings,
  word: Str,
  line: Size,
  excused: Set<Text>,
) -> List<Text> {
  var missing = List<Text>(), has_matched = false
  for name in scanner.names_within(word) {
    if @is_found(edit findings, name, line) or excused.has(name) {
      has_matched = true
    } else if @looks_like_asset(name) {
      missing.push(name)
    }
  }

  if not has_matched and not excused.has(word) and @looks_like_asset(word) {
    [word]
  } else {
    missing
  }
}

// Returns the joined name if it matches and, unless it's whole, its words that do, as in
// <img src="run_{}.png">. Only the first may begin with a variable, or
// "can't load " .. name .. ".png" would bring in every picture. A word that's all in one string is
// left to be read with that string.
fn Resolver.look_up_joined(
  edit self,
  edit findings: Findings,
  join: joins.Joined,
  line: Size,
) -> List<Text> {
  whole = @look_up(edit findings, join.spelling, line)
  var matched: List<Text> = if whole is :unmatched { [] } else { [join.spelling] }
  if whole.is_whole { return matched }

  leading = scanner.names_at_start(join.spelling)
  unjoined = if join.has_seam { Set.of(words_of(join)) } else { Set() }
  scanner.scan_line(join.spelling, word => {
    if not word.contains(`{}`) and not join.has_seam { return false }
    for name in [word] + scanner.names_within(word) {
      if name.starts_with(`{}`) and not leading.has(name) { continue }
      if not name.contains(`{}`) and (not join.has_seam or unjoined.has(name)) { continue }
      fit = @look_up(edit findings, name, line)
      if fit is not :unmatched { matched.push(name) }
      if name == word and fit.is_whole { return true }
    }

    false
  })

  matched
}

fn Resolver.warn(edit self, edit findings: Findings, spelling: Str, line: Size, concern: Concern) {
  if findings.warned.has(spelling) { return }
  findings.warned.add(spelling)
  @warnings.push(Warning { file: findings.file, line, spelling, concern })
}

// In "sky.png" + run_%d.png the string is a whole name already, so the rest may be another one.
fn Resolver.may_be_list(edit self, spelling: Str, matched: [Text], folder: Str) -> Bool {
  (spelling.starts_with(`{}`) or spelling.ends_with(`{}`)) and matched.any(name => {
    inner = name.trim_prefix(`{}`).trim_suffix(`{}`)
    names.readings(inner, folder).any(pattern => @finder.targets_of(pattern) is not none)
  })
}

// Adds a reference for each reading of the name that matches something, and says whether any did.
fn Resolver.resolve(edit self, edit findings: Findings, spelling: Str, line: Size) -> Bool {
  claim (old findings.references).is_prefix_of(findings.references)

  // No reading of the name is left out.
  claim every pattern in names.readings(spelling, findings.folder) {
    are_targets(@finder.catalog, pattern, []) or any reference in findings.references {
      are_targets(@finder.catalog, pattern, reference.targets)
    }
  }

  // Each new reference says where it was written, and leads to just what one reading could match.
  claim every reference in findings.references[old findings.references.size..] {
    reference.line == line
      and reference.spelling == spelling
      and any pattern in names.readings(spelling, findings.folder) {
        are_targets(@finder.catalog, pattern, reference.targets)
      }
  }

  var has_matched = false
  for pattern in names.readings(spelling, findings.folder) {
    targets = @finder.targets_of(pattern) else continue
    findings.references.push(Reference { line, spelling, targets })
    has_matched = true
  }

  has_matched
}

// A quoted string of several words doesn't count, since each of its words is tried too.
fn Resolver.looks_like_asset(self, spelling: Str) -> Bool {
  is_url = spelling.starts_with("//")
  scanner.is_word(spelling)
    and ((top_folder_of(spelling) is some(folder) and @top_folders.has(folder))
      or (not is_url and extension_of(spelling) is some(extension) and @extensions.has(extension)))
}

// Tells "music/a.ogg, gone.png" from "music/main theme.ogg", whose words deserve no warning.
fn looks_like_list(spelling: Str) -> Bool {
  words = scanner.names_in(spelling).filter(word => scanner.names_within(word).is_empty())
  words.count(word => extension_of(word) is not none) > 1
}

// These two ignore case, to notice a name that would only work on Windows.
fn extension_of(name: Str) -> Text? {
  extension = try name.cut_last('.').1
  if extension.bytes.any(byte => byte.is_letter()) { extension.lower_ascii() } else { none }
}

fn top_folder_of(name: Str) -> Text? {
  (folder, some(_)) = name.trim_prefix("/").trim_prefix("/").cut('/') else return none
  folder.lower_ascii()
}
