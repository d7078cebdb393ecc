// Finds names that a script joins together, as in "run_" .. frame .. ".png" or dir + "/a.png".
import ./scanner { quoted_at }

const blanks = ascii_set(" \t")
const operators = ascii_set("+-*/%^")
const between_terms = ascii_set(" \t+-*/%^")

// Returns each such name in the line, with {} for every part that isn't a quoted string.
pub fn joined_names(line: Str) -> List<Text> {
  var found = List<Text>(), at: Size = 0
  if not line.has('+') and not line.contains("..") { return found }
  while at < line.size {
    // An apostrophe, as in "it's", doesn't begin a string.
    is_apostrophe = line[at] == '\'' and at > 0 and line[at - 1].is_letter()
    if is_apostrophe or quoted_at(line, at) is none {
      at += 1
      continue
    }

    (name, end) = read_operands(line, at)
    before = line[..at].trim_end()
    if before.ends_with("+") or before.ends_with("..") {
      found.push(`{}` + name)
    } else if end != end_of_operand(line, at) {
      found.push(name)
    }

    at = end
  }

  found
}

// Returns the name that the operands from this position spell, and where the last of them ends.
fn read_operands(line: Str, from: Size) -> (Text, Size) {
  var name = "", at = from
  loop {
    name.add(quoted_at(line, at) else `{}`)
    end = end_of_operand(line, at)
    at = after_join(line, end) else return (name, end)
  }
}

// Returns where the next operand begins, if + or .. comes next.
fn after_join(line: Str, from: Size) -> Size? {
  at = line.bytes.skip(from, blanks)
  match line.bytes[at..] {
    ['+', ..] => line.bytes.skip(at + 1, blanks)
    ['.', '.', ..] => line.bytes.skip(at + 2, blanks)
    else => none
  }
}

// An operand is a quoted string, or terms with arithmetic between them. So a + only joins where
// it's next to a string.
fn end_of_operand(line: Str, from: Size) -> Size {
  if quoted_at(line, from) is some(text) { return from + text.size + 2 }
  comment = if line[..from].trim_end().ends_with("..") { "--" } else { "/*" }
  var end = end_of_term(line, from)
  loop {
    next = line.bytes.skip(end, between_terms)
    if quoted_at(line, next) is not none or line[end..next].contains(comment) { return end }
    if not continues_across(line, end, next) { return end }
    next_end = end_of_term(line, next)
    if next_end == next { return end }
    end = next_end
  }
}

// An operator or a call's bracket carries an expression across a gap. After blanks alone, the next
// statement begins.
fn continues_across(line: Str, from: Size, to: Size) -> Bool {
  line.bytes[from - 1..to].find_in(operators) is not none or line.get(to) is some('(' | '[')
}

// A term runs as far as a blank or a join, as pad(self.frames["run"] + 1, 2) and n*2 do.
fn end_of_term(line: Str, from: Size) -> Size {
  var at = from
  while at < line.size and after_join(line, at) is none {
    match line[at] {
      ' ' | '\t' | ',' | ';' | '=' | ')' | ']' | '}' => break
      ':' if quoted_at(line, at + 1) is not none => break
      '(' | '[' => at = end_of_brackets(line, at)
      else => at += 1
    }
  }

  at
}

// Returns the position after the bracket that closes this one, or else the end of the line.
fn end_of_brackets(line: Str, from: Size) -> Size {
  var depth = 1, at = from + 1
  while at < line.size and depth > 0 {
    if line[at] is '(' | '[' { depth += 1 }
    if line[at] is ')' | ']' { depth -= 1 }
    at = end_of_string_argument(line, at) else (at + 1)
  }

  at
}

// Only a string that's a whole argument counts, since a quote may also be escaped, or be part of a
// regular expression.
fn end_of_string_argument(line: Str, at: Size) -> Size? {
  end = at + (try quoted_at(line, at)).size + 2
  is_whole = line[..at].trim_end().bytes.last() is some('(' | '[' | ',')
    and line[end..].trim_start().get(0) is some(')' | ']' | ',')
  if is_whole { end } else { none }
}
