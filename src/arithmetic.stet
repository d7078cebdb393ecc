// Tells the arithmetic in a joined name from the patterns and paths that it looks like, as
// (n)*p.lvl and frames/2 do. Whatever is in doubt isn't arithmetic, so that no file is lost.
import ./joins { Span, after_join, end_of_string_argument, is_in_identifier }

// Puts blanks in place of those variable parts that are arithmetic, apart from their strings.
pub fn blank_out(line: Str, variables: [Span]) -> Text {
  var bytes = copy line.bytes
  for variable in variables {
    ends_name = after_join(line, variable.to) is none
    tokens = unquoted_tokens(line[..variable.to], variable.from, ends_name) else continue
    for token in tokens {
      for at in token.from..token.to { bytes[at] = ' ' }
    }
  }

  bytes.into_text() else panic("a token holds whole characters")
}

// Returns none unless terms and operators take turns, from this position to the end of the text.
fn unquoted_tokens(text: Str, from: Size, ends_name: Bool) -> List<Span>? {
  var tokens = List<Span>(), needs_term = true, at = from
  while at < text.size {
    if end_of_string_argument(text, at) is some(after) {
      (at, needs_term) = (after, false)
      continue
    }

    var end = at + 1
    match text.bytes[at..] {
      // This may begin a comment, as in "sfx/" + n // art/run_%d.png.
      ['/', '/', ..] | ['-', '-', ..] if ends_name => break
      [' ' | '\t', ..] => {}
      ['#' | '$' | '@', ..] if needs_term => {}
      ['(', ')', ..] => (end, needs_term) = (at + 2, false)
      ['(' | '[' | ',' | '+' | '-', ..] => needs_term = true
      [')' | ']', ..] if not needs_term => {}
      ['/', '/', ..] if not needs_term => (end, needs_term) = (at + 2, true)
      ['*' | '/' | '%' | '^' | '.' | ':', ..] if not needs_term => needs_term = true
      [first, ..] if needs_term and is_in_identifier(first) => {
        while end < text.size and is_in_identifier(text[end]) { end += 1 }
        needs_term = false
      }
      else => return none
    }

    tokens.push(Span { from: at, to: end })
    at = end
  }

  if needs_term { none } else { tokens }
}
