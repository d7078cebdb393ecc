// Turns the plan's `shut` lines into barriers between files.
import ./catalog { Catalog }
import ./doors { Barrier }
import ./plan { Plan }
import ./rules { Rule, covers }

// There's a barrier for each `shut` line, in the plan's order.
pub spec fn are_barriers(plan: Plan, catalog: Catalog, barriers: [Barrier]) -> Bool {
  barriers.size == plan.shuts.size and every index, shut in plan.shuts {
    barriers[index].line == shut.from.line
      and is_side(shut.from, catalog, barriers[index].from)
      and is_side(shut.to, catalog, barriers[index].to)
  }
}

// A side covers only the names that it matches: not a linked file's other names, nor an unseen
// place for what could be inside it.
spec fn is_side(rule: Rule, catalog: Catalog, files: Set<Size>) -> Bool {
  every file: Size {
    files.has(file) == (file < catalog.assets.size and covers(rule, catalog.assets[file].name))
  }
}

pub fn barriers(plan: Plan, catalog: Catalog) -> List<Barrier> {
  claim are_barriers(plan, catalog, result)

  plan.shuts.map(shut => {
    Barrier { line: shut.from.line, from: side(shut.from, catalog), to: side(shut.to, catalog) }
  })
}

fn side(rule: Rule, catalog: Catalog) -> Frozen<Set<Size>> {
  claim is_side(rule, catalog, result)

  Frozen.of(Set.of(rule.patterns.flat_map(pattern => catalog.matching(pattern))))
}
