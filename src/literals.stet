// Reads a script's string as one operand, whatever its language and however it's escaped.
import ./escapes
import ./scanner { quoted_at }

// As in f"run_{n}", r'art' and @"art\".
const prefixes = ascii_set("bfFLrRuU@$")

// `opening` is the position of the first quote, and `end` is just after the last.
pub data Literal { text: Text, opening: Size, end: Size }

// The string may have a prefix, and may be inside another string, as \"run_\" is.
pub fn starting_at(line: Str, from: Size) -> Literal? {
  previous = line.bytes[..from].last() else ' '
  if previous == '\\' { return none }
  after_prefix = if previous.is_letter() {
    from
  } else {
    line.bytes.first_items(from + 2).skip(from, prefixes)
  }

  opening = line.bytes.skip(after_prefix, `\`)
  plain = try quoted_at(line, opening)
  text = if opening > after_prefix { plain.trim_suffix(`\`) } else { plain }
  end = opening + plain.size + 2
  if is_quote_escaped(text, line[end..]) and escapes.string_at(line, opening) is some(whole) {
    return Literal { text: whole.text, opening, end: whole.end }
  }

  Literal { text, opening, end }
}

// Only what follows can tell "5\" disk" from @"art\" + name, in a language without escapes.
fn is_quote_escaped(text: Str, rest: Str) -> Bool {
  text.ends_with(`\`)
    and not text.ends_with(`\\`)
    and rest.trim_start().bytes is not ['+' | ',' | ';' | ')' | ']', ..] | ['.', '.', ..]
}
