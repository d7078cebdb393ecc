// Undoes the escapes that hide a name, or the quotes around it, inside another format's string.

const backslash = ascii_set(`\`)

// A string's text without its escapes, and the position after its closing quote.
pub data Quoted { text: Text, end: Size }

// Reads the string that opens with the quote at `at`. A quote with more backslashes than that one
// is part of the text, so this reads both 'king\'s hall' and the \"sky\" in "show(\"sky\")".
pub fn string_at(line: Str, at: Size) -> Quoted? {
  require line.get(at) is some('"' | '\'' | '`')

  quote = line[at]
  depth = at - line[..at].trim_end_chars(backslash).size
  var text = "", from = at + 1
  loop {
    next = from + try line.bytes[from..].find(quote)
    piece = line[from..next].trim_end_chars(backslash)
    text.add(piece)
    if next - from - piece.size <= depth {
      return Quoted { text: text.replace(`\'`, "'"), end: next + 1 }
    }

    text.add(line[next..next + 1])
    from = next + 1
  }
}

// Splits the text at each \n, \r and \t.
pub fn split_at_blanks(text: Str) -> List<Str> {
  var parts = List<Str>(), from: Size = 0, at: Size = 0
  while at < text.size {
    match text.bytes[at..] {
      ['\\', 'n' | 'r' | 't', ..] => {
        parts.push(text[from..at])
        (from, at) = (at + 2, at + 2)
      }
      ['\\', '\\', ..] => at += 2
      else => at += 1
    }
  }

  parts.push(text[from..])
  parts
}

// Undoes the escapes that can be told from a path's backslashes without knowing the format.
pub fn from_line(line: Str) -> Text {
  text = from_xml(line)
  if not text.has('\\') { return text }

  // A script that's held in JSON has \t for each tab, which would keep a join from being read. But
  // art\title.png has a \t too, so it's only taken for a tab before a blank or beside a plus.
  from_json(text).replace(`\t `, " ").replace(`\t+`, " +").replace(`+\t`, "+ ")
}

// Replaces each \u00e9, or pair of them, with its letter.
fn from_json(line: Str) -> Text {
  var text = "", rest = line
  while rest.find('\\') is some(at) {
    text.add(rest[..at])
    rest = rest[at..]
    var units = List<u16>()
    while json_unit(rest) is some(unit) {
      units.push(unit)
      rest = rest[6..]
    }

    for letter in Text.from_utf16(units).chars { add_letter(edit text, letter) }
    if units.is_empty() {
      size = if rest.starts_with(`\\`) { 2 } else { 1 }
      text.add(rest[..size])
      rest = rest[size..]
    }
  }

  text + rest
}

fn json_unit(text: Str) -> u16? {
  digits = try (try text.strip_prefix(`\u`)).slice(0, 4)
  u16.of(try digits.parse_digits(16))
}

// A quote gets a backslash, so that it doesn't end the string or the attribute that it's in.
fn add_letter(edit text: Text, letter: Char) {
  if letter is '"' | '\'' { text.add(`\`) }
  text.push_char(letter)
}

// Replaces XML's &amp;, &#233; and the like.
fn from_xml(line: Str) -> Text {
  (first, some(others)) = line.cut('&') else return line
  var text: Text = first
  for piece in others.split('&') {
    if piece.cut(';') is (name, some(rest)) and xml_letter(name) is some(letter) {
      add_letter(edit text, letter)
      text.add(rest)
    } else {
      text.add("&{piece}")
    }
  }

  text
}

fn xml_letter(name: Str) -> Char? {
  match name {
    "amp" => '&'
    "apos" => '\''
    "gt" => '>'
    "lt" => '<'
    "quot" => '"'
    else => {
      digits = try name.strip_prefix("#")
      code = if digits.strip_prefix("x") is some(hex) {
        hex.parse_digits(16)
      } else {
        digits.parse_digits(10)
      }

      Char.of(try u32.of(try code))
    }
  }
}
