// Lemmas about patterns. Most say why trying a pattern's beginnings tells whether it could match
// inside a folder.
part of pattern

// The name is what the parts spell, and then the text's first `size` bytes, which end in a slash.
spec fn ends_in_text(parts: [Part], text: [u8], size: Int, name: [u8]) -> Bool {
  0 < size <= text.size
    and size <= name.size
    and text[size - 1] == '/'
    and name[name.size - size..] == text[..size]
    and spells(parts, name, name.size - size)
}

// The name runs out at the end of the part with this index, or at a slash inside it.
spec fn ends_within(parts: [Part], index: Int, name: [u8]) -> Bool {
  0 <= index < parts.size
    and (spells(parts[..index + 1], name, name.size)
      or (parts[index] is :fixed(text)
        and any size in 1..=text.size { ends_in_text(parts[..index], text.bytes, size, name) }))
}

// A pattern could match inside a folder just when the folder's name and slash run out within the
// pattern's prefix, or within one of its parts.
proof fn inside_means_begun(pattern: Pattern, folder: [u8]) {
  spec inside = folder + ['/']
  spec prefix = pattern.prefix.bytes
  claim could_be_inside(pattern, folder)
    == (prefix.starts_with(inside)
      or (inside.starts_with(prefix) and any index in 0..pattern.parts.size {
        ends_within(pattern.parts, index, inside[prefix.size..])
      }))

  prove every ending: Ending {
    if could_be(pattern, inside + ending.bytes) and not prefix.starts_with(inside) {
      inside.starts_with(prefix) and any index in 0..pattern.parts.size {
        ends_within(pattern.parts, index, inside[prefix.size..])
      }
    }
  } by {
    spec name = (inside + ending.bytes)[prefix.size..]
    prove prefix.size < inside.size
    prove inside[prefix.size..].is_prefix_of(name)
    cut_short(pattern.parts, inside[prefix.size..], name, name.size)
  }

  if prefix.starts_with(inside) {
    complete(pattern.parts, 0, [])
    prove prefix + sample(pattern.parts) == inside + (prefix[inside.size..] + sample(pattern.parts))
    prove (prefix + sample(pattern.parts))[prefix.size..] == sample(pattern.parts)
    shows_inside(pattern, folder, Ending { bytes: prefix[inside.size..] + sample(pattern.parts) })
  } else if inside.starts_with(prefix) {
    spec rest = inside[prefix.size..]
    prove every index in 0..pattern.parts.size {
      if ends_within(pattern.parts, index, rest) { could_be_inside(pattern, folder) }
    } by {
      can_be_completed(pattern.parts, index, rest)
      prove every ending: Ending {
        if spells(pattern.parts, rest + ending.bytes, rest.size + ending.bytes.size) {
          could_be_inside(pattern, folder)
        }
      } by {
        prove (inside + ending.bytes)[prefix.size..] == rest + ending.bytes
        shows_inside(pattern, folder, ending)
      }
    }
  }
}

// This and `shows_ending` hand the prover the ending that an `any` asks for.
proof fn shows_inside(pattern: Pattern, folder: [u8], ending: Ending) {
  require could_be(pattern, folder + ['/'] + ending.bytes)
  claim could_be_inside(pattern, folder)
}

// What comes after `end` makes no difference.
proof fn ignores_rest(parts: [Part], short: [u8], long: [u8], end: Int) {
  require short.is_prefix_of(long), 0 <= end <= short.size
  claim spells(parts, short, end) == spells(parts, long, end)

  if parts.last() is some(last) {
    prove every cut in 0..=end {
      spells(parts[..parts.size - 1], short, cut) == spells(parts[..parts.size - 1], long, cut)
        and fits(last, short, cut, end) == fits(last, long, cut, end)
    } by {
      ignores_rest(parts[..parts.size - 1], short, long, cut)
    }
  }
}

// If a name that's spelled is cut short at a slash, it runs out within one of the parts.
proof fn cut_short(parts: [Part], short: [u8], long: [u8], end: Int) {
  require short.is_prefix_of(long), 0 < short.size <= end, short[short.size - 1] == '/'
  require spells(parts, long, end)
  claim any index in 0..parts.size { ends_within(parts, index, short) }

  spec before = parts[..parts.size - 1]
  spec last = parts[parts.size - 1]
  prove every cut in 0..=end {
    if spells(before, long, cut) and fits(last, long, cut, end) {
      any index in 0..parts.size { ends_within(parts, index, short) }
    }
  } by {
    if cut >= short.size {
      cut_short(before, short, long, cut)
    } else {
      ignores_rest(before, short, long, cut)
    }
  }
}

// One name that the parts spell.
spec fn sample(parts: [Part]) -> [u8] {
  last = parts.last() else return []
  sample(parts[..parts.size - 1]) + match last {
    :fixed(text) => text.bytes
    :digit => ['0']
    :run(_) | :folders => []
  }
}

// A name that the first parts spell can be given an ending that the others spell.
proof fn complete(parts: [Part], done: Int, name: [u8]) {
  require 0 <= done <= parts.size, spells(parts[..done], name, name.size)

  spec whole = name + sample(parts[done..])
  claim spells(parts, whole, whole.size)

  if done < parts.size {
    spec before = parts[..parts.size - 1]
    spec shorter = name + sample(before[done..])
    complete(before, done, name)
    ignores_rest(before, shorter, whole, shorter.size)
  }
}

// A name that runs out within a part is the beginning of one that all the parts spell.
proof fn can_be_completed(parts: [Part], index: Int, name: [u8]) {
  require ends_within(parts, index, name)
  claim any ending: Ending {
    spells(parts, name + ending.bytes, name.size + ending.bytes.size)
  }

  spec others = sample(parts[index + 1..])
  if spells(parts[..index + 1], name, name.size) {
    complete(parts, index + 1, name)
    shows_ending(parts, name, Ending { bytes: others })
  } else if parts[index] is :fixed(text) {
    prove every size in 1..=text.size {
      if ends_in_text(parts[..index], text.bytes, size, name) {
        any ending: Ending {
          spells(parts, name + ending.bytes, name.size + ending.bytes.size)
        }
      }
    } by {
      spec longer = name + text.bytes[size..]
      ignores_rest(parts[..index], name, longer, name.size - size)
      prove longer[name.size - size..longer.size] == text.bytes
      prove fits(parts[index], longer, name.size - size, longer.size)
      prove parts[..index + 1][..index] == parts[..index]
      complete(parts, index + 1, longer)
      prove longer + others == name + (text.bytes[size..] + others)
      shows_ending(parts, name, Ending { bytes: text.bytes[size..] + others })
    }
  }
}

proof fn shows_ending(parts: [Part], name: [u8], ending: Ending) {
  require spells(parts, name + ending.bytes, name.size + ending.bytes.size)
  claim any other: Ending {
    spells(parts, name + other.bytes, name.size + other.bytes.size)
  }
}

proof fn counts_slashes(parts: [Part], name: [u8], end: Int) {
  require 0 <= end <= name.size, spells(parts, name, end), not parts.any(may_cross_folders)
  claim name[..end].count_of('/') == parts.sum(fixed_slashes)

  if parts.last() is some(last) {
    spec before = parts[..parts.size - 1]
    prove every cut in 0..=end {
      if spells(before, name, cut) and fits(last, name, cut, end) {
        name[..end].count_of('/') == parts.sum(fixed_slashes)
      }
    } by {
      counts_slashes(before, name, cut)
    }
  }
}

// A name that the parts spell has each one's fixed text in it.
proof fn has_fixed_text(parts: [Part], name: [u8], end: Int) {
  require spells(parts, name, end)
  claim every part in parts {
    if part is :fixed(text) {
      any at in 0..=name.size { appears_at(name, text.bytes, at) }
    }
  }

  if parts.last() is some(last) {
    spec before = parts[..parts.size - 1]
    prove every cut in 0..=end {
      if spells(before, name, cut) and fits(last, name, cut, end) {
        every part in parts {
          if part is :fixed(text) {
            any at in 0..=name.size { appears_at(name, text.bytes, at) }
          }
        }
      }
    } by {
      has_fixed_text(before, name, cut)
    }
  }
}
