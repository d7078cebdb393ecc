// Turns a file's text into its references, by choosing which of its joins, strings and words count.
import ./arithmetic
import ./catalog { Catalog }
import ./escapes
import ./finder { Finder }
import ./findings { Findings }
import ./joins { Joined, JoinedWords, Span }
import ./names
import ./reach { Reference }
import ./scanner
import ./warnings { Warner }

pub type Resolver { finder: Finder, pub readonly warner: Warner }

pub fn Resolver.new(catalog: Catalog) -> Resolver {
  Resolver { finder: Finder(catalog), warner: Warner(catalog) }
}

// Returns the references for the first use of each name in the text.
pub fn Resolver.references_in(edit self, file: Size, text: Str) -> List<Reference> {
  var findings = Findings(names.folder_of(@finder.catalog.name_of(file)))
  @warner.begin_file(file)
  for index, line in text.lines() {
    findings.begin_line(index + 1)
    @warner.begin_line(index + 1)
    @read_line(edit findings, escapes.from_line(line))
  }

  findings.into_references()
}

// Joins come first, since only one that matches shows that its variable parts are arithmetic. Those
// are hidden from the reading of words, which would take `n*2` for a pattern, and warn of `y.png`.
fn Resolver.read_line(edit self, edit findings: Findings, text: Str) {
  var variables = List<Span>()
  for join in joins.joins_in(text) { variables.append(@read_join(edit findings, join)) }

  @read_words(edit findings, arithmetic.blank_out(text, variables))
  if not variables.is_empty() { @read_words_of_arithmetic(edit findings, text) }
}

// Returns those of the join's variable parts that may be arithmetic.
fn Resolver.read_join(edit self, edit findings: Findings, join: Joined) -> List<Span> {
  matched = @add_joined_names(edit findings, join)
  if matched.is_empty() {
    // If one of its strings matches alone, the join isn't a missing name.
    for string in join.strings {
      if findings.add_name(edit @finder, string) is not :unmatched { return [] }
    }

    @warner.check_unmatched_join(join)
    return []
  }

  @warner.check_matched_join(join, matched)
  if @extends_whole_name(join, matched, findings.folder) {
    join.inner_variables()
  } else {
    join.variables
  }
}

// Adds the joined name and, unless it's whole, the words that the join makes in it, as in
// <img src="run_{}.png">. Returns those that match.
fn Resolver.add_joined_names(edit self, edit findings: Findings, join: Joined) -> List<Text> {
  var matched = List<Text>()
  if @add_noting_match(edit findings, join.spelling, edit matched) { return matched }

  joined_words = JoinedWords(join)
  scanner.scan_line(join.spelling, word => {
    if joined_words.is_in_one_string(word) { return false }
    if joined_words.has(word) and @add_noting_match(edit findings, word, edit matched) {
      return true
    }

    for part in scanner.names_within(word) {
      if joined_words.has(part) { _ = @add_noting_match(edit findings, part, edit matched) }
    }

    false
  })

  matched
}

// Returns whether the name is whole.
fn Resolver.add_noting_match(
  edit self,
  edit findings: Findings,
  name: Str,
  edit matched: List<Text>,
) -> Bool {
  fit = findings.add_name(edit @finder, name)
  if fit is not :unmatched { matched.push(name) }
  fit.is_whole
}

// In "sky.png" + run_%d.png the string is a whole name already, so the rest may be another one.
fn Resolver.extends_whole_name(edit self, join: Joined, matched: [Text], folder: Str) -> Bool {
  (join.spelling.starts_with(`{}`) or join.spelling.ends_with(`{}`)) and matched.any(name => {
    inner = name.trim_prefix(`{}`).trim_suffix(`{}`)
    names.readings(inner, folder).any(pattern => @finder.targets_of(pattern) is not none)
  })
}

// Adds each string and word and, unless it's whole, what's within it.
fn Resolver.read_words(edit self, edit findings: Findings, text: Str) {
  scanner.scan_line(text, spelling => {
    fit = findings.add_name(edit @finder, spelling)
    if fit.is_whole { return true }
    if fit is :ambiguous { @warner.excuse_ambiguous(spelling) }
    @read_parts_of_word(edit findings, spelling)
    false
  })
}

fn Resolver.read_parts_of_word(edit self, edit findings: Findings, word: Str) {
  var unmatched = List<Str>(), has_match = false
  for part in scanner.names_within(word) {
    fit = findings.add_name(edit @finder, part)
    if fit is :unmatched { unmatched.push(part) } else { has_match = true }
  }

  @warner.check_word(word, unmatched, has_match)
}

// A word of the arithmetic still counts if it names a file, but its * or % is an operator, and it
// gets no warning. The line's other words have been added already.
fn Resolver.read_words_of_arithmetic(edit self, edit findings: Findings, text: Str) {
  scanner.scan_line(text, spelling => {
    if findings.fits.get(spelling) is some(fit) { return fit.is_whole }
    not spelling.has('*')
      and not spelling.has('%')
      and findings.add_name(edit @finder, spelling).is_whole
  })
}
