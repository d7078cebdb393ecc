// What a name in a file's text could mean, as paths below the assets folder.
import ./pattern { Pattern }
import ./variables

const slashes = ascii_set(`/\`)

// A path with no `.` or `..` in it, which begins `ups` folders above wherever it's read from.
// `undone` has the steps that a later `..` took back.
pub data RelativePath { ups: Size, path: Text, undone: List<Text> }

pub fn normalize(name: Str) -> RelativePath {
  var ups: Size = 0, kept = List<Str>(), undone = List<Text>()
  for step in name.split_in(slashes) {
    match step {
      "" | "." => {}
      ".." => if kept.pop() is some(last) { undone.push(last) } else { ups += 1 }
      else => kept.push(step)
    }
  }

  RelativePath { ups, path: kept.join("/"), undone }
}

// Returns "a/b/" for "a/b/c", and "" for "c".
pub fn folder_of(name: Str) -> Str {
  if name.find_last('/') is some(slash) { name[..slash + 1] } else { "" }
}

// We don't know how the game reads a name, so this gives every way: from the top and from the
// file's own folder, and both as it's written and with variable parts. A variable that's its
// whole first folder may also be a dot, as in "{root}/art/sky.png".
pub fn readings(spelling: Str, folder: Str) -> List<Pattern> {
  var patterns = readings_as_spelled(spelling, folder)
  if variables.after_leading_text(spelling) is some(rest) and rest.bytes is ['/' | '\\', ..] {
    for pattern in readings_as_spelled(".{rest}", folder) { patterns.push_unique(pattern) }
  }

  patterns
}

// The readings in which nothing is a variable part.
pub fn literal_readings(spelling: Str, folder: Str) -> List<Pattern> {
  readings_as_spelled(spelling, folder).filter(pattern => pattern.parts.is_empty())
}

fn readings_as_spelled(spelling: Str, folder: Str) -> List<Pattern> {
  RelativePath { ups, path, .. } = normalize(spelling.trim_prefix("res://"))
  is_pattern = is_file_pattern(spelling, path)
  var patterns = List<Pattern>()
  for origin in ["", folder] {
    base = folder_above(origin, ups) else continue
    patterns.push_unique(Pattern { prefix: base + path })
    if is_pattern { patterns.push_unique(variables.parse(path, base)) }
  }

  patterns
}

fn folder_above(folder: Str, ups: Size) -> Str? {
  var above = folder
  for _ in 0..ups { above = folder_of(try above.strip_suffix("/")) }
  above
}

// Text such as "%s", "{x}/{y}" or "w*h" is everywhere, and would match files by accident. So the
// fixed text needs a letter or a digit, and a dot or a slash, which may be in a leading ../ too.
fn is_file_pattern(spelling: Str, path: Str) -> Bool {
  pattern = variables.parse(path)
  not pattern.parts.is_empty()
    and fixed_text(pattern).bytes.any(byte => byte.is_letter() or byte.is_digit() or byte >= 0x80)
    and fixed_text(variables.parse(spelling.trim_chars(slashes))).bytes
      .any(byte => byte == '.' or slashes.has(byte))
}

// Whether the name's fixed text is just a dot and an extension, after a variable part.
pub fn has_only_extension(spelling: Str) -> Bool {
  pattern = variables.parse(spelling)
  [:fixed(text)] = pattern.parts.filter(part => part is :fixed(_)) else return false
  extension = text.strip_prefix(".") else return false
  pattern.prefix.is_empty()
    and not extension.is_empty()
    and not extension.has('.')
    and extension.bytes.find_in(slashes) is none
}

// Puts a star in place of each variable part.
pub fn starred(spelling: Str) -> Text { fixed_text(variables.parse(spelling), "*") }

fn fixed_text(pattern: Pattern, for_variable: Str = "") -> Text {
  var fixed = copy pattern.prefix
  for part in pattern.parts {
    if part is :fixed(text) { fixed.add(text) } else { fixed.add(for_variable) }
  }

  fixed
}
