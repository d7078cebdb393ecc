// Reads the variable parts of a name, as format strings and globs write them.
import ./pattern { Part, Pattern, may_cross_folders }

const identifier_bytes = ascii_set_where(c => c is 'a'..='z' | 'A'..='Z' | '0'..='9' | '_')
const printf_options = ascii_set("0123456789$-+#.hlz")
const braces = ascii_set(`{}`)
const before_key = ascii_set(" \t\\")

// One variable part, and the position just after it.
data Variable { parts: List<Part>, end: Size }

// Reads a name that's relative to `folder`, which is empty or ends in a slash. The folder is taken
// as it is, even if its own name has a brace or a star in it.
pub fn parse(name: Str, folder: Str = "") -> Pattern {
  claim result.prefix.starts_with(folder)

  // Only ** crosses folders.
  claim if result.parts.any(may_cross_folders) { name.contains("**") }

  // A name with none of these signs is taken as it is.
  claim if not name.bytes.any(byte => byte is '*' | '{' | '$' | '%') {
    result.prefix.bytes == folder.bytes + name.bytes and result.parts.is_empty()
  }

  var pattern = Pattern { prefix: folder }, fixed_from: Size = 0, at: Size = 0
  while at < name.size {
    if variable_at(name, at) is some(variable) {
      add_fixed(edit pattern, name[fixed_from..at])
      pattern.parts.extend(variable.parts)
      (fixed_from, at) = (variable.end, variable.end)
    } else {
      at += 1
    }
  }

  add_fixed(edit pattern, name[fixed_from..])
  pattern
}

// If the name begins with a variable part for any text without a slash, returns what follows that.
pub fn after_leading_text(name: Str) -> Str? {
  variable = try variable_at(name, 0)
  if variable.parts is [:run(:within_name)] { name[variable.end..] } else { none }
}

fn add_fixed(edit pattern: Pattern, text: Str) {
  if text.is_empty() { return }
  if pattern.parts.is_empty() { pattern.prefix.add(text) } else { pattern.parts.push(:fixed(text)) }
}

// `parse` calls this for every byte.
inline fn variable_at(name: Str, at: Size) -> Variable? {
  match name.bytes[at..] {
    ['*', '*', '/', ..] if at == 0 or name[at - 1] == '/' => Variable {
      parts: [:folders],
      end: at + 3,
    }
    ['*', '*', ..] => Variable { parts: [:run(:anything)], end: at + 2 }
    ['*', ..] => any_text(at + 1)
    ['{', ..] => any_text(try end_of_braces(name, at))
    ['$' | '#', '{', ..] => any_text(try end_of_braces(name, at + 1))
    ['$', next, ..] if identifier_bytes.has(next) => any_text(name.skip(at + 1, identifier_bytes))
    ['%', ..] => printf_variable(name, at)
    else => none
  }
}

fn any_text(end: Size) -> Variable { Variable { parts: [:run(:within_name)], end } }

fn printf_variable(name: Str, at: Size) -> Variable? {
  letter_at = name.skip(at + 1, printf_options)
  end = letter_at + 1
  match try name.get(letter_at) {
    'd' | 'i' | 'u' => Variable { parts: [:run(:padding), :digit, :run(:digits)], end }
    's' | 'c' | 'x' | 'X' | 'o' | 'f' | 'g' | 'v' => any_text(end)
    else => none
  }
}

// Returns the position after the {frame} or {{frame}} that begins at `at`, if one does. Braces
// that begin with a string are JSON's.
pub fn end_of_braces(text: Str, at: Size) -> Size? {
  closing = if text.bytes[at..].starts_with(`{{`) { "}}" } else { "}" }
  inside = at + closing.size
  if text.get(text.bytes.skip(inside, before_key)) == '"' { return none }
  close_at = inside + try text.bytes[inside..].find_in(braces)
  if text.bytes[close_at..].starts_with(closing) { close_at + closing.size } else { none }
}
