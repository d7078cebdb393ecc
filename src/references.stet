// Turns a file's text into its references.
import ./arithmetic
import ./catalog { Catalog }
import ./escapes
import ./finder { Finder }
import ./findings { Findings }
import ./joins
import ./names
import ./reach { Reference }
import ./scanner
import ./warnings { Warner }

pub type Resolver { finder: Finder, pub readonly warner: Warner }

pub fn Resolver.new(catalog: Catalog) -> Resolver {
  Resolver { finder: Finder(catalog), warner: Warner(catalog) }
}

// Returns the references for the first use of each name in the text.
pub fn Resolver.references_in(edit self, file: Size, text: Str) -> List<Reference> {
  var findings = Findings(names.folder_of(@finder.catalog.name_of(file)))
  @warner.begin_file(file)
  for index, line in text.lines() {
    findings.begin_line(index + 1)
    @warner.begin_line(index + 1)
    @read_line(edit findings, escapes.from_line(line))
  }

  findings.into_references()
}

fn Resolver.read_line(edit self, edit findings: Findings, text: Str) {
  var spans = List<joins.Span>()
  for name in joins.joins_in(text) {
    matched = @look_up_joined(edit findings, name)
    if not matched.is_empty() {
      @warner.check_matched_join(name, matched)
      may_be_list = @may_be_list(name.spelling, matched, findings.folder)
      spans.extend(if may_be_list { name.inner_variables() } else { name.variables })
    } else if name.strings.all(string => findings.add_name(edit @finder, string) is :unmatched) {
      @warner.check_unmatched_join(name)
    }
  }

  scanner.scan_line(arithmetic.blank_out(text, spans), spelling => {
    fit = findings.add_name(edit @finder, spelling)
    if fit.is_whole { return true }
    if fit is :ambiguous { @warner.excuse_ambiguous(spelling) }
    @read_parts(edit findings, spelling)
    false
  })

  // A word of the arithmetic still counts if it names a file, but its * or % is an operator.
  if spans.is_empty() { return }
  scanner.scan_line(text, spelling => {
    if findings.fits.get(spelling) is some(fit) { return fit.is_whole }
    not spelling.has('*')
      and not spelling.has('%')
      and findings.add_name(edit @finder, spelling).is_whole
  })
}

// For a word that isn't whole, looks up the names within it.
fn Resolver.read_parts(edit self, edit findings: Findings, word: Str) {
  var unmatched = List<Str>(), has_match = false
  for part in scanner.names_within(word) {
    fit = findings.add_name(edit @finder, part)
    if fit is :unmatched { unmatched.push(part) } else { has_match = true }
  }

  @warner.check_word(word, unmatched, has_match)
}

// Returns the joined name if it matches and, unless it's whole, its words that do, as in
// <img src="run_{}.png">. Only the first may begin with a variable, or
// "can't load " .. name .. ".png" would bring in every picture. A word that's all in one string is
// left to be read with that string.
fn Resolver.look_up_joined(edit self, edit findings: Findings, join: joins.Joined) -> List<Text> {
  whole = findings.add_name(edit @finder, join.spelling)
  var matched: List<Text> = if whole is :unmatched { [] } else { [join.spelling] }
  if whole.is_whole { return matched }

  leading = scanner.names_at_start(join.spelling)
  unjoined = if join.has_seam { Set.of(join.words()) } else { Set() }
  scanner.scan_line(join.spelling, word => {
    if not word.contains(`{}`) and not join.has_seam { return false }
    for name in [word] + scanner.names_within(word) {
      if name.starts_with(`{}`) and not leading.has(name) { continue }
      if not name.contains(`{}`) and (not join.has_seam or unjoined.has(name)) { continue }
      fit = findings.add_name(edit @finder, name)
      if fit is not :unmatched { matched.push(name) }
      if name == word and fit.is_whole { return true }
    }

    false
  })

  matched
}

// In "sky.png" + run_%d.png the string is a whole name already, so the rest may be another one.
fn Resolver.may_be_list(edit self, spelling: Str, matched: [Text], folder: Str) -> Bool {
  (spelling.starts_with(`{}`) or spelling.ends_with(`{}`)) and matched.any(name => {
    inner = name.trim_prefix(`{}`).trim_suffix(`{}`)
    names.readings(inner, folder).any(pattern => @finder.targets_of(pattern) is not none)
  })
}
