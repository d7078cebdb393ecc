// Finds the pieces of a text that might be names, without knowing its format.
import system
import ./escapes
import ./variables { end_of_braces }

pub const quotes = ascii_set("\"'`")
const punctuation = ascii_set(",;:=()[]\{}<>|#?!")

// As in git, a file with no zero byte this near its start is text.
pub const sniffed_bytes = 8000

pub fn is_text(head: [u8]) -> Bool { is_utf16(head) or not head.first_items(sniffed_bytes).has(0) }

fn is_utf16(head: [u8]) -> Bool { head is [0xff, 0xfe, ..] | [0xfe, 0xff, ..] }

// Bytes that aren't UTF-8 are escaped just as in a file's name, so that they still match it.
pub fn decode(contents: [u8]) -> Text {
  if not is_utf16(contents) {
    return system.decode_file_name(contents.strip_prefix([0xef, 0xbb, 0xbf]) else contents)
  }

  is_little_endian = contents[0] == 0xff
  units = contents[2..].chunks(2)
    .filter_map(pair => if is_little_endian { pair.le16(0) } else { pair.be16(0) })
  Text.from_utf16(units)
}

// Offers each quoted string and each word in the line to `try_name`, which says whether it took
// that as one name. The words inside a quoted string are offered only if the whole string wasn't.
pub fn scan_line(line: Str, try_name: fn(Str) -> Bool) {
  var at: Size = 0
  while at < line.size {
    if offer_string(line, at, try_name) is some(after) {
      string = line[at + 1..after - 1]
      if string.bytes.find_in(quotes) is not none { scan_inside_braces(string, try_name) }
      at = after
      continue
    }

    end = end_of_word(line, at)
    if end == at {
      at += 1
      continue
    }

    word = line[at..end].trim_suffix(`\`)  // An escaped quote may have ended it.
    _ = try_name(word)
    if word.has('{') { scan_inside_braces(word, try_name) }
    at = end
  }
}

// Returns the end of the string that opens here, if it's taken whole. We can't tell whether the
// format has escapes, so a string with a backslash is offered both ways.
fn offer_string(line: Str, at: Size, try_name: fn(Str) -> Bool) -> Size? {
  plain = try quoted_at(line, at)
  if plain.has('\\') and escapes.string_at(line, at) is some(string) and try_name(string.text) {
    return string.end
  }

  if try_name(plain.trim_suffix(`\`)) { at + plain.size + 2 } else { none }
}

// Braces may hold a list, as in {a.png, b.png}, or a variable part with names of its own.
fn scan_inside_braces(word: Str, try_name: fn(Str) -> Bool) {
  for piece in word.split('{') {
    (inside, some(_)) = piece.cut('}') else continue
    scan_line(inside, try_name)  // This goes only one level deep, as `inside` has no braces.
  }
}

// Returns what's between the quote at `at` and the next one of its kind.
pub fn quoted_at(line: Str, at: Size) -> Str? {
  quote = try line.get(at)
  if not quotes.has(quote) { return none }
  rest = line[at + 1..]
  rest[..try rest.bytes.find(quote)]
}

pub fn is_word(text: Str) -> Bool { end_of_word(text, 0) == text.size }

pub fn first_word(text: Str) -> Str { text[..end_of_word(text, 0)] }

// Every string and word in the text, and the names within those words.
pub fn names_in(text: Str) -> List<Text> {
  var names = List<Text>()
  scan_line(text, word => {
    names.push(word)
    for name in names_within(word) { names.push(name) }
    false
  })

  names
}

// The word that begins the text, and the name within it that does.
pub fn names_at_start(text: Str) -> List<Str> {
  word = first_word(text).trim_suffix(`\`)
  [word] + names_within(word).first_items(1).filter(name => word.starts_with(name))
}

// What a word may mean if it isn't a name itself: its lines, if it has an escape such as \n, each
// without a comment's dashes or a sentence's dots. A string of several words has none.
pub fn names_within(word: Str) -> List<Str> {
  if not word.has('\\') and not word.starts_with("--") and not word.ends_with(".") { return [] }
  if not is_word(word) { return [] }
  escapes.split_at_blanks(word).map(trim_marks).filter(part => not part.is_empty() and part != word)
}

fn trim_marks(word: Str) -> Str {
  text = if word.starts_with("--") { word.trim_start_chars("-") } else { word }
  text.trim_end_chars(".")
}

fn end_of_word(line: Str, from: Size) -> Size {
  var at = from
  while at < line.size {
    byte = line[at]
    if byte == '{' and end_of_braces(line, at) is some(end) {
      at = end
    } else if is_in_word(byte) or line.bytes[at..].starts_with(`#{`) {
      at += 1
    } else {
      break
    }
  }

  at
}

fn is_in_word(byte: u8) -> Bool {
  byte > ' ' and not quotes.has(byte) and not punctuation.has(byte)
}
