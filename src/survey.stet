// What the starting levels reach in an assets folder, and whether that may be shipped.
import io
import ./assets
import ./blind_spots { BlindSpot, are_blind_spots, forbids_link_out }
import ./catalog { Catalog }
import ./coverage { are_starts, is_all_matched }
import ./forbids { is_forbidden }
import ./plan { Plan }
import ./reach { Reach, search }
import ./references { Resolver }
import ./shuts { are_barriers }
import ./swaps { StandIn, are_stand_ins, is_source }
import ./warnings { Warning }

pub type Survey {
  pub readonly plan: Plan,
  pub readonly catalog: Catalog,
  pub readonly stand_ins: Map<Size, StandIn>,  // for each swapped name, even if it wasn't reached
  pub readonly reach: Reach,
  pub readonly forbidden: List<Bool>,
  pub readonly blind_spots: List<BlindSpot>,
  pub readonly unreadable: Map<Size, Text>,  // the reason, for each such file that was reached
  pub readonly warnings: List<Warning>,
}
  claim @reach.visits.size == @catalog.assets.size and @forbidden.size == @catalog.assets.size
  claim is_all_matched(@plan, @catalog)
  claim are_stand_ins(@plan.swaps, @catalog, @stand_ins)
  claim are_starts(@plan, @catalog, @reach.starts)
  claim are_barriers(@plan, @catalog, @reach.barriers)
  claim every file, asset in @catalog.assets {
    @forbidden[file] == is_forbidden(@plan, @catalog, asset)
  }
  claim are_blind_spots(@plan, @catalog, @blind_spots)
  // An unseen place that's reached counts as unreadable, so it stops the export.
  claim every file, asset in @catalog.assets {
    if @reach.has(file) and asset.content is :unseen(_) { @unreadable.has(file) }
  }

// The search goes on through forbidden files, so that every file's chain can be shown. A swapped
// name has its stand-in's references, which are read from the name's folder, as in the demo.
pub fn Survey.new(top: io.Folder, take catalog: Catalog, plan: Plan) -> Survey {
  claim if succeeds { result.plan == plan and result.catalog == old catalog }

  coverage.check(plan, catalog)
  stand_ins = swaps.stand_ins(plan.swaps, catalog)
  var resolver = Resolver(catalog), unreadable = Map<Size, Text>()
  reach = search(
    catalog.assets.size,
    coverage.starting_files(plan, catalog),
    shuts.barriers(plan, catalog),
    file => {
      source = swaps.source_of(stand_ins, file)
      :file(original) = catalog.assets[source].content else return []
      text = assets.read_text(top, original) catch e {
        unreadable[file] = e.unquoted()
        none
      }

      if text is some(contents) { resolver.references_in(file, contents) } else { [] }
    },
  )

  for file, asset in catalog.assets {
    if reach.has(file) and asset.content is :unseen(obstacle) { unreadable[file] = obstacle.reason }
  }

  forbidden = forbids.forbidden_files(plan, catalog)
  spots = blind_spots.find(plan, catalog)
  warnings = copy resolver.warner.warnings
  Survey { plan, catalog, stand_ins, reach, forbidden, blind_spots: spots, unreadable, warnings }
}

// Searches again, as if the plan had no `shut` lines. The files keep their numbers.
pub fn Survey.with_doors_open(self, top: io.Folder) -> Survey {
  claim if succeeds {
    result.catalog == @catalog
      and result.plan.starts == @plan.starts
      and result.plan.swaps == @plan.swaps
      and result.reach.barriers.is_empty()
  }

  Survey(top, @catalog, Plan { ..@plan, shuts: [] })
}

pub fn Survey.source_of(self, file: Size) -> Size {
  claim is_source(@plan.swaps, @catalog, file, result)

  swaps.source_of(@stand_ins, file)
}

// Whether the demo would hold a forbidden file at this name.
pub fn Survey.holds_forbidden(self, file: Size) -> Bool {
  require file < @catalog.assets.size
  claim result == is_forbidden(@plan, @catalog, @catalog.assets[@source_of(file)])

  @forbidden[@source_of(file)]
}

// Returns the files to ship, in order of their names, or none if the export has to stop.
pub fn Survey.cargo(self) -> List<Size>? {
  // It stops just when a name that was reached would hold a file that's forbidden, or couldn't be
  // read, or when a `forbid` line covers a link that leaves the assets.
  claim (result is none)
    == (forbids_link_out(@plan, @catalog) or any file in 0..@catalog.assets.size {
      @reach.has(file) and (@holds_forbidden(file) or @unreadable.has(file))
    })

  // Otherwise it ships all that was reached, and nothing else.
  claim if result is some(files) {
    every file: Size {
      files.has(file) == (file < @catalog.assets.size and @reach.has(file))
    }
  }

  if @blind_spots.any(spot => spot.stops_export) { return none }
  files = @reach.files()
  if files.any(file => @holds_forbidden(file) or @unreadable.has(file)) { none } else { files }
}
