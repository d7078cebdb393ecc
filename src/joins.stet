// Finds names that a script joins together, as in "run_" .. frame .. ".png" or dir + "/a.png".
import ./scanner { quoted_at }

const blanks = ascii_set(" \t")

// Returns each such name in the line, with {} for every part that isn't a quoted string.
pub fn joined_names(line: Str) -> List<Text> {
  var found = List<Text>(), at: Size = 0
  if not line.has('+') and not line.contains("..") { return found }
  while at < line.size {
    // An apostrophe, as in "it's", doesn't begin a string.
    is_apostrophe = line[at] == '\'' and at > 0 and line[at - 1].is_letter()
    if is_apostrophe or quoted_at(line, at) is none {
      at += 1
      continue
    }

    (name, end) = read_operands(line, at)
    before = line[..at].trim_end()
    if before.ends_with("+") or before.ends_with("..") {
      found.push(`{}` + name)
    } else if end != end_of_operand(line, at) {
      found.push(name)
    }

    at = end
  }

  found
}

// Returns the name that the operands from this position spell, and where the last of them ends.
fn read_operands(line: Str, from: Size) -> (Text, Size) {
  var name = "", at = from
  loop {
    name.add(quoted_at(line, at) else `{}`)
    end = end_of_operand(line, at)
    at = after_operator(line, end) else return (name, end)
  }
}

// Returns where the next operand begins, if + or .. comes next.
fn after_operator(line: Str, from: Size) -> Size? {
  at = line.bytes.skip(from, blanks)
  match line.bytes[at..] {
    ['+', ..] => line.bytes.skip(at + 1, blanks)
    ['.', '.', ..] => line.bytes.skip(at + 2, blanks)
    else => none
  }
}

// An operand is a quoted string, or an expression such as pad(self.frames["run"] + 1, 2).
fn end_of_operand(line: Str, from: Size) -> Size {
  if quoted_at(line, from) is some(text) { return from + text.size + 2 }
  var depth = 0
  for at in from..line.size {
    byte = line[at]
    if depth == 0
        and (byte is ' ' | '\t' | ',' | ';' | ')' | ']' | '}'
          or after_operator(line, at) is not none) {
      return at
    }

    if byte is '(' | '[' { depth += 1 }
    if byte is ')' | ']' { depth -= 1 }
  }

  line.size
}
