// Which file's bytes the demo holds at each name that the plan swaps.
import ./catalog { Catalog, are_one_file, is_file_named }
import ./names
import ./plan { PlanError, Swap }

// The file that's copied in another's place, and the line of the plan that says so.
pub data StandIn { line: Size, file: Size }

// The one file that a side of a `swap` line names.
fn file_at(catalog: Catalog, spelling: Str) -> Size? {
  // It's never a folder, nor a file that the side only matches as a pattern.
  claim if result is some(file) {
    file < catalog.assets.size
      and (is_file_named(catalog.assets[file], spelling)
        or is_file_named(catalog.assets[file], names.normalize(spelling).path))
  }

  // Any file can be named by spelling it exactly.
  claim if any asset in catalog.assets { is_file_named(asset, spelling) } {
    result is some(file) and catalog.assets[file].name == spelling
  }

  if catalog.file_named(spelling) is some(file) { return file }
  name = names.normalize(spelling)
  if name.ups == 0 { catalog.file_named(name.path) } else { none }
}

// Each line names two separate files, and no two lines swap the same name.
spec fn are_valid(swaps: [Swap], catalog: Catalog) -> Bool {
  every index, swap in swaps {
    file_at(catalog, swap.name) is some(name)
      and file_at(catalog, swap.stand_in) is some(file)
      and not are_one_file(catalog.assets[name], catalog.assets[file])
      and every earlier in swaps[..index] {
        file_at(catalog, earlier.name) != file_at(catalog, swap.name)
      }
  }
}

// Each line's name has that line's stand-in, which is a separate file, and no other name has one.
pub spec fn are_stand_ins(swaps: [Swap], catalog: Catalog, found: Map<Size, StandIn>) -> Bool {
  (every swap in swaps {
    file_at(catalog, swap.name) is some(name)
      and file_at(catalog, swap.stand_in) is some(file)
      and not are_one_file(catalog.assets[name], catalog.assets[file])
      and found.get(name) == StandIn { line: swap.line, file }
  })
    and every name, _ in found {
      any swap in swaps { file_at(catalog, swap.name) == name }
    }
}

// Maps the number of each swapped name to its stand-in, in the plan's order.
pub fn stand_ins(swaps: [Swap], catalog: Catalog) -> Map<Size, StandIn> {
  claim succeeds == are_valid(swaps, catalog)
  claim if succeeds { are_stand_ins(swaps, catalog, result) }

  var found = Map<Size, StandIn>()
  for swap in swaps {
    name = file_at(catalog, swap.name) else fail PlanError.not_a_file(swap.line, swap.name)
    file = file_at(catalog, swap.stand_in) else fail PlanError.not_a_file(swap.line, swap.stand_in)
    if found.has(name) { fail PlanError.swapped_twice(swap.line, swap.name) }
    if catalog.assets[name].is_same_file(catalog.assets[file]) {
      fail PlanError.swapped_for_itself(swap.line, swap.name)
    }

    found[name] = StandIn { line: swap.line, file }
  }

  found
}

pub spec fn is_swapped(swaps: [Swap], catalog: Catalog, file: Size) -> Bool {
  any swap in swaps { file_at(catalog, swap.name) == file }
}

// `source` is the stand-in that a line gives for `file`, or is `file` itself if no line swaps it.
pub spec fn is_source(swaps: [Swap], catalog: Catalog, file: Size, source: Size) -> Bool {
  (every swap in swaps {
    if file_at(catalog, swap.name) == file { file_at(catalog, swap.stand_in) == source }
  }) and (source == file or is_swapped(swaps, catalog, file))
}

// The file whose bytes belong at this one's name. A stand-in's own swap doesn't count.
pub fn source_of(stand_ins: Map<Size, StandIn>, file: Size) -> Size {
  stand_ins.get(file)?.file else file
}
