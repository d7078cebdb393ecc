// Finds a pattern's targets by its fixed text. Sorted order only helps with a pattern's prefix, and
// a story may have thousands of lines such as "{name} took the gold." that have none.
import ./catalog { Catalog, are_targets }
import ./pattern { Pattern, could_be, keeps_fixed_text }

// Most games have few such patterns, and making the index would cost more than it saved. So it's
// made once each name has been compared with about this many.
const comparisons_before_index = 100

// Three bytes in a row.
type Triple = Int

// For each triple, the files whose names have it, in order.
type Holders = Map<Triple, List<Size>>

pub type Index { comparisons: Int = 0, holders: Holders? = none }

pub fn Index.new() -> Index { Index {} }

pub spec fn is_index_of(index: Index, catalog: Catalog) -> Bool {
  if index.holders is some(holders) { are_holders(holders, catalog) } else { true }
}

spec fn are_holders(holders: Holders, catalog: Catalog) -> Bool {
  every file, asset in catalog.assets {
    every at in 0..asset.name.size - 2 { holds(holders, triple_at(asset.name.bytes, at), file) }
  }
}

spec fn has_triple(bytes: [u8], triple: Triple) -> Bool {
  any at in 0..bytes.size - 2 { triple_at(bytes, at) == triple }
}

spec fn is_fixed_in(pattern: Pattern, triple: Triple) -> Bool {
  any part in pattern.parts { part is :fixed(text) and has_triple(text.bytes, triple) }
}

proof fn must_have(pattern: Pattern, name: [u8], triple: Triple) {
  require could_be(pattern, name), is_fixed_in(pattern, triple)
  claim has_triple(name, triple)

  keeps_fixed_text(pattern, name)
}

spec fn holds(holders: Holders, triple: Triple, file: Int) -> Bool {
  holders.get(triple) is some(files) and any holder in files { holder == file }
}

fn triple_at(bytes: [u8], at: Size) -> Triple {
  (Int(bytes[at]) * 256 + bytes[at + 1]) * 256 + bytes[at + 2]
}

// Gives the same answer as `catalog.targets`.
pub fn Index.targets(edit self, catalog: Catalog, pattern: Pattern) -> List<Size> {
  proved require is_index_of(self, catalog)
  claim is_index_of(self, catalog)
  claim are_targets(catalog, pattern, result)

  if pattern.parts.is_empty() { return catalog.targets(pattern) }
  count = catalog.count_with_prefix(pattern.prefix)
  if @holders is none {
    @comparisons += count
    if @comparisons > comparisons_before_index * catalog.assets.size {
      @holders = holders_in(catalog)
    }
  }

  if @holders is some(holders) and rarest_triple(holders, pattern) is some(triple) {
    prove every file, asset in catalog.assets {
      if could_be(pattern, asset.name.bytes) { holds(holders, triple, file) }
    } by {
      must_have(pattern, asset.name.bytes, triple)
    }

    suspects = holders.get(triple) else return catalog.targets_among([], pattern)
    if suspects.size < count { return catalog.targets_among(suspects, pattern) }
  }

  catalog.targets(pattern)
}

fn holders_in(catalog: Catalog) -> Holders {
  claim are_holders(result, catalog)

  var holders = Holders()
  for file, asset in catalog.assets {
    for at in 0..asset.name.size - 2 {
      edit files = holders.get_or_insert(triple_at(asset.name.bytes, at), [])
      if files.last() != file { files.push(file) }
    }
  }

  holders
}

// Of the triples in the pattern's fixed parts, returns the one that the fewest names have.
fn rarest_triple(holders: Holders, pattern: Pattern) -> Triple? {
  claim if result is some(triple) { is_fixed_in(pattern, triple) }

  var rarest: Triple? = none, fewest = Size.largest()
  for part in pattern.parts {
    :fixed(text) = part else continue
    for at in 0..text.size - 2 {
      triple = triple_at(text.bytes, at)
      count = holders.get(triple)?.size else 0
      if count < fewest { (rarest, fewest) = (triple, count) }
    }
  }

  rarest
}
