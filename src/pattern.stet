// A file's name with variable parts, and the names that it could stand for.
part proofs/pattern

// The bytes that a variable part may be made of.
pub type Alphabet = digits | padding | within_name | anything

table allows(alphabet: Alphabet, byte: u8) -> Bool {
  :digits      | '0'..='9'         => true
  :padding     | ' ' or '+' or '-' => true
  :within_name | '/'               => false
  :within_name | _                 => true
  :anything    | _                 => true
  _            | _                 => false
}

claim every byte: u8 {
  allows(:anything, byte)
    and allows(:within_name, byte) == (byte != '/')
    and allows(:digits, byte) == byte.is_digit()
}

pub type Part =
  | fixed(Text)
  | digit
  | run(Alphabet)  // any number of these bytes, or none
  | folders        // any number of folders, each with its slash, or none

// The fixed text before the first variable part is kept apart, to look names up by.
pub data Pattern { prefix: Text, parts: List<Part> = [] }

// Whether the part could stand for name[from..to].
spec fn fits(part: Part, name: [u8], from: Int, to: Int) -> Bool {
  0 <= from <= to <= name.size and match part {
    :fixed(text) => to == from + text.size and name[from..to] == text.bytes
    :digit => to == from + 1 and '0' <= name[from] <= '9'
    :run(alphabet) => every at in from..to { allows(alphabet, name[at]) }
    :folders => from == to or name[to - 1] == '/'
  }
}

// Whether name[..end] can be cut into pieces that fit the parts, one each.
spec fn spells(parts: [Part], name: [u8], end: Int) -> Bool {
  last = parts.last() else return end == 0
  any cut in 0..=end {
    spells(parts[..parts.size - 1], name, cut) and fits(last, name, cut, end)
  }
}

// Whether some choice of the variable parts gives this name.
pub spec fn could_be(pattern: Pattern, name: [u8]) -> Bool {
  name.starts_with(pattern.prefix.bytes)
    and spells(pattern.parts, name[pattern.prefix.size..], name.size - pattern.prefix.size)
}

pub spec fn may_cross_folders(part: Part) -> Bool { part is :folders | :run(:anything) }

spec fn fixed_slashes(part: Part) -> Int {
  if part is :fixed(text) { text.bytes.count_of('/') } else { 0 }
}

// No other variable part can lead into a folder: a matching name has only the fixed text's slashes.
pub proof fn stays_at_its_depth(pattern: Pattern, name: [u8]) {
  require could_be(pattern, name), not pattern.parts.any(may_cross_folders)
  claim name.count_of('/') == pattern.prefix.bytes.count_of('/') + pattern.parts.sum(fixed_slashes)

  spec rest = name[pattern.prefix.size..]
  counts_slashes(pattern.parts, rest, rest.size)
}

// A matching name has the text of each fixed part in it.
pub proof fn keeps_fixed_text(pattern: Pattern, name: [u8]) {
  require could_be(pattern, name)
  claim every part in pattern.parts {
    if part is :fixed(text) {
      any at in 0..=name.size { appears_at(name, text.bytes, at) }
    }
  }

  spec rest = name[pattern.prefix.size..]
  has_fixed_text(pattern.parts, rest, rest.size)
}

// This never backtracks, so many variable parts in one name can't make it slow.
pub fn Pattern.matches(self, name: [u8]) -> Bool {
  claim result == could_be(self, name)

  if not name.starts_with(@prefix.bytes) { return false }
  rest = name[@prefix.size..]

  // Most names are ruled out by their endings or by text that they lack, which needs no table.
  if @parts.last() is some(:fixed(ending)) and not rest.ends_with(ending.bytes) { return false }
  proof if spells(@parts, rest, rest.size) { has_fixed_text(@parts, rest, rest.size) }
  for part in @parts {
    if part is :fixed(text) and rest.find_bytes(text.bytes) is none { return false }
  }

  var ends = List.filled(rest.size + 1, false)
  ends[0] = true
  for done, part in @parts {
    invariant every end in 0..=rest.size { ends[end] == spells(@parts[..done], rest, end) }

    ends = ends_of(part, rest, ends)
  }

  ends[rest.size]
}

// Given the positions in the name at which a part may begin, marks those at which it may end.
fn ends_of(part: Part, name: [u8], begins: [Bool]) -> List<Bool> {
  require begins.size == name.size + 1
  claim result.size == begins.size
  claim every end in 0..=name.size { result[end] == may_end(part, name, begins, end) }

  var ends = List<Bool>(), has_begun = false
  for at in 0..begins.size {
    invariant has_begun == any cut in 0..at { begins[cut] }

    is_end = match part {
      :fixed(text) =>
        at >= text.size and begins[at - text.size] and name[at - text.size..at] == text.bytes
      :digit => at > 0 and begins[at - 1] and name[at - 1].is_digit()
      :run(alphabet) => begins[at] or (at > 0 and ends[at - 1] and allows(alphabet, name[at - 1]))
      :folders => begins[at] or (has_begun and name[at - 1] == '/')
    }

    ends.push(is_end)
    has_begun = has_begun or begins[at]
  }

  ends
}

spec fn may_end(part: Part, name: [u8], begins: [Bool], end: Int) -> Bool {
  any cut in 0..=end {
    cut < begins.size and begins[cut] and fits(part, name, cut, end)
  }
}

// Any bytes at all, with no limit on their number.
pub spec data Ending { bytes: List<u8> }

// Whether some choice of the variable parts gives a name that's inside the folder.
pub spec fn could_be_inside(pattern: Pattern, folder: [u8]) -> Bool {
  any ending: Ending { could_be(pattern, folder + ['/'] + ending.bytes) }
}

// Whether this could match a name inside the folder, whatever that holds.
pub fn Pattern.may_match_inside(self, folder: Str) -> Bool {
  claim result == could_be_inside(self, folder.bytes)

  inside = "{folder}/"
  proof inside_means_begun(self, folder.bytes)
  if @prefix.starts_with(inside) { return true }

  // Try each beginning of the pattern that could end with a slash.
  spec has_prefix = inside.bytes.starts_with(@prefix.bytes)
  spec rest = if has_prefix { inside.bytes[@prefix.size..] } else { inside.bytes[..0] }
  var beginning = Pattern { prefix: @prefix }
  for done, part in @parts {
    invariant beginning.prefix == @prefix and beginning.parts == @parts[..done]
    invariant every index in 0..done { not (has_prefix and ends_within(@parts, index, rest)) }

    if part is :fixed(text) {
      for at, byte in text.bytes {
        invariant every size in 1..=at {
          not (has_prefix and ends_in_text(@parts[..done], text.bytes, size, rest))
        }

        if byte != '/' { continue }
        beginning.parts.push(:fixed(text[..at + 1]))
        prove beginning.parts[..beginning.parts.size - 1] == @parts[..done]
        if beginning.matches(inside) { return true }
        _ = beginning.parts.pop()
      }
    }

    beginning.parts.push(part)
    if beginning.matches(inside) { return true }
  }

  false
}
