// Finds names that a script joins together, as in "run_" .. frame .. ".png" or dir + "/a.png".
import ./literals
import ./scanner { quotes }

const blanks = ascii_set(" \t")
const operators = ascii_set("+-*/%^")
const between_terms = ascii_set(" \t+-*/%^")
const name_openers = ascii_set(`./\{$%*#`)
const code_marks = ascii_set(",;=()[]<>")

pub data Span { from: Size, to: Size }

// The spelling has {} for every part that isn't a quoted string. `quoted` runs from the first of
// those strings to the last. A seam is where two of them meet, which may be inside a word.
pub data Joined {
  spelling: Text = "",
  strings: List<Text> = [],
  variables: List<Span> = [],
  quoted: Span,
  has_seam: Bool = false,
}

// The variable parts that have a string on each side.
pub fn Joined.inner_variables(self) -> List<Span> {
  @variables.filter(variable => @quoted.from <= variable.from < @quoted.to)
}

// The words of each of its strings, read alone.
pub fn Joined.words(self) -> List<Text> { @strings.flat_map(string => scanner.names_in(string)) }

// Tells which words of a join's spelling count as joined names.
pub type JoinedWords {
  leading: List<Str>,
  uncut: Set<Text>?,  // the strings' own words, or none if there's no seam that could cut one
}

pub fn JoinedWords.new(join: Joined) -> JoinedWords {
  JoinedWords {
    leading: scanner.names_at_start(join.spelling),
    uncut: if join.has_seam { Set.of(join.words()) } else { none },
  }
}

// Such a word, and any part of it, is left to be read with that string.
pub fn JoinedWords.is_in_one_string(self, word: Str) -> Bool {
  if word.contains(`{}`) { return false }
  if @uncut is some(words) { words.has(word) } else { true }
}

// Only the first word may begin with a variable, or "can't load " .. name .. ".png" would bring in
// every picture.
pub fn JoinedWords.has(self, word: Str) -> Bool {
  if word.starts_with(`{}`) { @leading.has(word) } else { not @is_in_one_string(word) }
}

// A line, or what's between brackets in a variable part. In "art/" .. lower(name .. ".png"), what
// the brackets hold continues a name, and read alone it would match every picture.
data Region { span: Span, may_continue_name: Bool }

type Reader {
  line: Str,  // cut off at the end of the region that's being read
  pending: List<Region>,
  bracket_ends: Map<Size, Size> = Map(),  // so that nested brackets are only matched once
  found: List<Joined> = [],
}

pub fn joins_in(line: Str) -> List<Joined> {
  if not line.has('+') and not line.contains("..") { return [] }
  whole = Region { span: Span { from: 0, to: line.size }, may_continue_name: false }
  var reader = Reader { line, pending: [whole] }
  while reader.pending.pop() is some(region) {
    reader.line = line[..region.span.to]
    reader.read_region(region)
  }

  reader.found
}

// A string that isn't joined, or that ends a join, is read into. It may hold a script, or a stray
// quote may have paired it wrongly.
fn Reader.read_region(edit self, region: Region) {
  var at = region.span.from, previous_end = region.span.from, enclosing_ends = List<Size>()
  while at < @line.size {
    first = literals.starting_at(@line, at) else {
      at += 1
      continue
    }

    // The quote in "it's", or one that seems to close a string, only opens what looks like a name.
    enclosing_ends.retain(end => end > at)
    is_apostrophe = @line[at] == '\'' and at > 0 and @line[at - 1].is_letter()
    is_sure = not is_apostrophe and enclosing_ends.all(end => first.end < end)
    if (is_sure or may_begin_name(first.text))
        and @read_join(region, at, previous_end) is some(last) {
      enclosing_ends.push(last.to)
      at = if literals.starting_at(@line, last.from) is some(string) {
        string.opening + 1
      } else {
        last.to
      }

      previous_end = at
    } else {
      if is_sure { enclosing_ends.push(first.end) }
      at = first.opening + 1
    }
  }
}

// This tells a piece of a name from the code between two strings. Any text may follow the end of a
// path, as in "/1.lvl?at=2".
fn may_begin_name(text: Str) -> Bool {
  first = text.get(0) else return false
  (is_in_identifier(first) or name_openers.has(first))
    and (text.bytes.find_in(code_marks) is none or begins_with_path(text))
}

// The code after a string may also have a dot, in a join or a method's call.
fn begins_with_path(text: Str) -> Bool {
  word = scanner.first_word(text)
  (word.has('/') or word.has('.')) and not word.starts_with("..") and text.get(word.size) != '('
}

// If the string at this position is joined to anything, notes the name and returns its last
// operand.
fn Reader.read_join(edit self, region: Region, at: Size, limit: Size) -> Span? {
  (name, last) = @read_operands(at)
  before = @line[..at].trim_end()
  if (before.strip_suffix("+") else before.strip_suffix("..")) is some(head) {
    first = Span { from: start_of_last_operand(head, limit), to: head.size }
    if not region.may_continue_name {
      @found.push(Joined {
        ..name,
        spelling: `{}` + name.spelling,
        variables: [first] + name.variables,
      })
    }
  } else if last.from == at {
    return none
  } else {
    @found.push(name)
  }

  last
}

// Returns the name that the operands from this position spell, and the last of them.
fn Reader.read_operands(edit self, from: Size) -> (Joined, Span) {
  var name = Joined { quoted: Span { from, to: from } }, at = from, follows_string = false
  loop {
    operand = Span { from: at, to: @end_of_operand(at) }
    if literals.starting_at(@line, at) is some(fixed) {
      name.spelling.add(fixed.text)
      name.strings.push(fixed.text)
      name.quoted.to = operand.to
      name.has_seam = name.has_seam or follows_string
      follows_string = true
    } else {
      name.spelling.add(`{}`)
      @queue_brackets(operand)
      name.variables.push(operand)
      follows_string = false
    }

    at = after_join(@line, operand.to) else return (name, operand)
  }
}

// A variable part's brackets may hold more names. If the part is a number, they can't be the rest
// of the outer name.
fn Reader.queue_brackets(edit self, variable: Span) {
  var insides = List<Span>(), is_number = false, at = variable.from
  while at < variable.to {
    var next = at + 1
    match @line.bytes[at..] {
      ['(' | '[', ..] => {
        next = @end_of_brackets(at)
        insides.push(Span { from: at + 1, to: next })
      }
      ['+', ..] | ['-', '>', ..] => {}
      else => is_number = is_number or operators.has(@line[at])
    }

    at = next
  }

  for span in insides {
    @pending.push(Region { span, may_continue_name: not is_number })
  }
}

// Returns where the next operand begins, if + or .. comes next.
pub fn after_join(line: Str, from: Size) -> Size? {
  at = line.bytes.skip(from, blanks)
  match line.bytes[at..] {
    ['+', ..] => line.bytes.skip(at + 1, blanks)
    ['.', '.', '/', ..] => none  // This begins a path.
    ['.', '.', ..] => line.bytes.skip(at + 2, blanks)
    else => none
  }
}

// An operand is a quoted string, or terms with arithmetic between them. So a + only joins where
// it's next to a string.
fn Reader.end_of_operand(edit self, from: Size) -> Size {
  if literals.starting_at(@line, from) is some(literal) { return literal.end }

  // A comment's signs would pass for operators, and the join tells which signs to expect. Lua joins
  // with .. and has -- comments. Where + joins, -- may be a decrement, and /* begins a comment.
  // A // doesn't end the operand, since it divides in Lua and Python.
  comment = if @line[..from].trim_end().ends_with("..") { "--" } else { "/*" }
  var end = @end_of_term(from)
  loop {
    next = @line.bytes.skip(end, between_terms)
    if is_string_at(@line, next) or @line[end..next].contains(comment) { return end }
    if not continues_across(@line, end, next) { return end }
    next_end = @end_of_term(next)
    if next_end == next { return end }
    end = next_end
  }
}

// Returns where the variable part that ends the text begins, looking back as far as `limit`.
fn start_of_last_operand(text: Str, limit: Size) -> Size {
  var depth = 0, at = text.trim_end().size
  while at > limit {
    var previous = at - 1
    match text[previous] {
      ')' | ']' => depth += 1
      '(' | '[' if depth > 0 => depth -= 1
      quote if depth > 0 and quotes.has(quote) =>
        previous = limit + (text.bytes[limit..previous].find_last(quote) else break)
      _ if depth > 0 => {}
      ' ' | '\t' => {
        previous = text[..at].trim_end().size
        if previous <= limit or not continues_across(text, previous, at) { break }
      }
      '.' | ':' | '#' | '$' | '@' => {}
      byte => if not is_in_identifier(byte) and not operators.has(byte) { break }
    }

    at = previous
  }

  at
}

fn is_string_at(line: Str, at: Size) -> Bool { literals.starting_at(line, at) is not none }

pub fn is_in_identifier(byte: u8) -> Bool {
  byte.is_letter() or byte.is_digit() or byte == '_' or byte >= 0x80
}

// An operator or a call's bracket carries an expression across a gap. After blanks alone, the next
// statement begins.
fn continues_across(line: Str, from: Size, to: Size) -> Bool {
  next = line.get(to) else return false
  next is '(' | '[' or line.bytes[from - 1..to + 1].find_in(operators) is not none
}

// A term runs as far as a blank or a join, as pad(self.frames["run"] + 1, 2) and n*2 do.
fn Reader.end_of_term(edit self, from: Size) -> Size {
  var at = from
  while at < @line.size and after_join(@line, at) is none {
    match @line[at] {
      ' ' | '\t' | ',' | ';' | '=' | ')' | ']' | '}' => break
      ':' if is_string_at(@line, at + 1) => break
      '(' | '[' => at = @end_of_brackets(at)
      else => at += 1
    }
  }

  at
}

// Returns the position after the bracket that closes this one, or else the end of the line.
fn Reader.end_of_brackets(edit self, from: Size) -> Size {
  if @bracket_ends.get(from) is some(end) and end <= @line.size { return end }
  var open: List<Size> = [from], at = from + 1
  while at < @line.size and not open.is_empty() {
    if @line[at] is '(' | '[' { open.push(at) }
    if @line[at] is ')' | ']' and open.pop() is some(bracket) { @bracket_ends[bracket] = at + 1 }
    at = end_of_string_argument(@line, at) else (at + 1)
  }

  for bracket in open { @bracket_ends[bracket] = at }
  at
}

// Only a string that's a whole argument counts, since a quote may also be escaped, or be part of a
// regular expression.
pub fn end_of_string_argument(line: Str, at: Size) -> Size? {
  end = (try literals.starting_at(line, at)).end
  is_whole = line[..at].trim_end().bytes.last() is some('(' | '[' | ',')
    and line[end..].trim_start().get(0) is some(')' | ']' | ',')
  if is_whole { end } else { none }
}
