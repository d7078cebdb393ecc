// Checks that each line of the plan covers something, and finds the files to start from.
import ./catalog { Catalog }
import ./plan { Plan, PlanError }
import ./rules { Rule, covers, covers_asset, may_cover }

// Fails if a line matches nothing, since a misspelled `forbid` would protect nothing. It isn't
// enough that a `forbid` could match in an unseen place, or one bad link would excuse most
// patterns.
pub fn check(plan: Plan, catalog: Catalog) {
  claim succeeds == is_all_matched(plan, catalog)

  for rule in plan.starts {
    targets = rule.targets(catalog)
    if targets.is_empty() { fail PlanError.no_match(rule.line, rule.spelling) }
    prove targets.has(targets[0]) and may_cover(rule, catalog.assets[targets[0]])
  }

  for rule in plan.forbids {
    if not catalog.assets.any(asset => rule.matches_asset(asset)) {
      fail PlanError.no_match(rule.line, rule.spelling)
    }
  }

  for shut in plan.shuts {
    check_side(shut.from, catalog)
    check_side(shut.to, catalog)
  }
}

fn check_side(rule: Rule, catalog: Catalog) {
  claim succeeds == covers_a_name(rule, catalog)

  if not catalog.assets.any(asset => rule.matches(asset.name)) {
    fail PlanError.no_match(rule.line, rule.spelling)
  }
}

spec fn covers_a_name(rule: Rule, catalog: Catalog) -> Bool {
  any asset in catalog.assets { covers(rule, asset.name) }
}

pub spec fn is_all_matched(plan: Plan, catalog: Catalog) -> Bool {
  (every rule in plan.starts {
    any asset in catalog.assets { may_cover(rule, asset) }
  })
    and (every rule in plan.forbids {
      any asset in catalog.assets { covers_asset(rule, asset) }
    })
    and every shut in plan.shuts {
      covers_a_name(shut.from, catalog) and covers_a_name(shut.to, catalog)
    }
}

// These are just the files that the `start` lines cover, and the unseen places where more could
// be.
pub spec fn are_starts(plan: Plan, catalog: Catalog, files: [Size]) -> Bool {
  every file: Size {
    files.has(file)
      == (file < catalog.assets.size
        and any rule in plan.starts { may_cover(rule, catalog.assets[file]) })
  }
}

pub fn starting_files(plan: Plan, catalog: Catalog) -> List<Size> {
  claim are_starts(plan, catalog, result)

  plan.starts.flat_map(rule => rule.targets(catalog))
}
