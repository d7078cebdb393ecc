// Turns a file's text into its references.
import ./arithmetic
import ./catalog { Catalog, are_targets }
import ./escapes
import ./finder { Finder }
import ./joins
import ./names
import ./reach { Reference }
import ./scanner
import ./variables
import ./warnings { Warner }

pub type Resolver { finder: Finder, pub readonly warner: Warner }

pub fn Resolver.new(catalog: Catalog) -> Resolver {
  Resolver { finder: Finder(catalog), warner: Warner(catalog) }
}

// How a string or a word matches. That decides which of the words in it count as well.
table Fit   | is_whole: Bool {
  unmatched | false
  name      | true   // It's a file's name, or has no other word in it.
  pattern   | true   // It matches a file as a pattern. Only its plain words count.
  ambiguous | false  // It matches, but a list of names could do that by accident.
}

// One file's references so far, and how each name in it has matched.
data Findings { folder: Text, references: List<Reference> = [], fits: Map<Text, Fit> = Map() }

// Returns the references for the first use of each name in the text.
pub fn Resolver.references_in(edit self, file: Size, text: Str) -> List<Reference> {
  var findings = Findings { folder: names.folder_of(@finder.catalog.name_of(file)) }
  @warner.begin_file(file)
  for index, line in text.lines() {
    @warner.begin_line(index + 1)
    @read_line(edit findings, escapes.from_line(line), index + 1)
  }

  findings.references
}

fn Resolver.read_line(edit self, edit findings: Findings, text: Str, line: Size) {
  var spans = List<joins.Span>()
  for name in joins.joins_in(text) {
    matched = @look_up_joined(edit findings, name, line)
    if not matched.is_empty() {
      @warner.check_matched_join(name, matched)
      may_be_list = @may_be_list(name.spelling, matched, findings.folder)
      spans.extend(if may_be_list { name.inner_variables() } else { name.variables })
    } else if not name.strings.any(string => @is_found(edit findings, string, line)) {
      @warner.check_unmatched_join(name)
    }
  }

  scanner.scan_line(arithmetic.blank_out(text, spans), spelling => {
    fit = @look_up(edit findings, spelling, line)
    if fit.is_whole { return true }
    if fit is :ambiguous { @warner.excuse_ambiguous(spelling) }
    @read_parts(edit findings, spelling, line)
    false
  })

  // A word of the arithmetic still counts if it names a file, but its * or % is an operator.
  if spans.is_empty() { return }
  scanner.scan_line(text, spelling => {
    if findings.fits.get(spelling) is some(fit) { return fit.is_whole }
    not spelling.has('*')
      and not spelling.has('%')
      and @look_up(edit findings, spelling, line).is_whole
  })
}

// Only a name's first use adds references.
fn Resolver.look_up(edit self, edit findings: Findings, spelling: Str, line: Size) -> Fit {
  if findings.fits.get(spelling) is some(known) { return known }
  has_matched = @resolve(edit findings, spelling, line)
  fit: Fit = if has_matched { @fit_of(spelling, findings.folder) } else { :unmatched }
  findings.fits[spelling] = fit
  if fit is :pattern {
    for word in scanner.names_in(names.starred(spelling)) {
      if not word.has('*') { _ = @look_up(edit findings, word, line) }
    }
  }

  fit
}

fn Resolver.is_found(edit self, edit findings: Findings, spelling: Str, line: Size) -> Bool {
  @look_up(edit findings, spelling, line) is not :unmatched
}

// For a spelling that matches something. Anything at all could be inside an unseen place, so
// matching there says nothing about where a name ends.
fn Resolver.fit_of(edit self, spelling: Str, folder: Str) -> Fit {
  if scanner.is_word(spelling) and scanner.names_within(spelling).is_empty() { return :name }
  if @undoes_other_words(spelling) { return :ambiguous }
  if names.literal_readings(spelling, folder).any(pattern => @finder.has_name_for(pattern)) {
    return :name
  }

  if names.readings(spelling, folder).any(pattern => @finder.has_name_for(pattern)) {
    return :pattern
  }

  :ambiguous
}

// Read as one path, "sky.png, ../../art/hills.png" is art/hills.png. A backslash may begin a \n.
fn Resolver.undoes_other_words(edit self, spelling: Str) -> Bool {
  names.normalize(spelling).undone.any(step => {
    (spelling.has('\\') or not scanner.is_word(step))
      and not @finder.has_name_for(variables.parse("**/{step}/**"))
  })
}

// For a word that isn't whole, looks up the names within it.
fn Resolver.read_parts(edit self, edit findings: Findings, word: Str, line: Size) {
  var unmatched = List<Str>(), has_match = false
  for part in scanner.names_within(word) {
    if @is_found(edit findings, part, line) { has_match = true } else { unmatched.push(part) }
  }

  @warner.check_word(word, unmatched, has_match)
}

// Returns the joined name if it matches and, unless it's whole, its words that do, as in
// <img src="run_{}.png">. Only the first may begin with a variable, or
// "can't load " .. name .. ".png" would bring in every picture. A word that's all in one string is
// left to be read with that string.
fn Resolver.look_up_joined(
  edit self,
  edit findings: Findings,
  join: joins.Joined,
  line: Size,
) -> List<Text> {
  whole = @look_up(edit findings, join.spelling, line)
  var matched: List<Text> = if whole is :unmatched { [] } else { [join.spelling] }
  if whole.is_whole { return matched }

  leading = scanner.names_at_start(join.spelling)
  unjoined = if join.has_seam { Set.of(join.words()) } else { Set() }
  scanner.scan_line(join.spelling, word => {
    if not word.contains(`{}`) and not join.has_seam { return false }
    for name in [word] + scanner.names_within(word) {
      if name.starts_with(`{}`) and not leading.has(name) { continue }
      if not name.contains(`{}`) and (not join.has_seam or unjoined.has(name)) { continue }
      fit = @look_up(edit findings, name, line)
      if fit is not :unmatched { matched.push(name) }
      if name == word and fit.is_whole { return true }
    }

    false
  })

  matched
}

// In "sky.png" + run_%d.png the string is a whole name already, so the rest may be another one.
fn Resolver.may_be_list(edit self, spelling: Str, matched: [Text], folder: Str) -> Bool {
  (spelling.starts_with(`{}`) or spelling.ends_with(`{}`)) and matched.any(name => {
    inner = name.trim_prefix(`{}`).trim_suffix(`{}`)
    names.readings(inner, folder).any(pattern => @finder.targets_of(pattern) is not none)
  })
}

// Adds a reference for each reading of the name that matches something, and says whether any did.
fn Resolver.resolve(edit self, edit findings: Findings, spelling: Str, line: Size) -> Bool {
  claim (old findings.references).is_prefix_of(findings.references)

  // No reading of the name is left out.
  claim every pattern in names.readings(spelling, findings.folder) {
    are_targets(@finder.catalog, pattern, []) or any reference in findings.references {
      are_targets(@finder.catalog, pattern, reference.targets)
    }
  }

  // Each new reference says where it was written, and leads to just what one reading could match.
  claim every reference in findings.references[old findings.references.size..] {
    reference.line == line
      and reference.spelling == spelling
      and any pattern in names.readings(spelling, findings.folder) {
        are_targets(@finder.catalog, pattern, reference.targets)
      }
  }

  var has_matched = false
  for pattern in names.readings(spelling, findings.folder) {
    targets = @finder.targets_of(pattern) else continue
    findings.references.push(Reference { line, spelling, targets })
    has_matched = true
  }

  has_matched
}
