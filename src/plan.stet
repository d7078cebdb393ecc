// The plan file, which names the starting levels, the forbidden ones, the doors that are shut and
// the names that are swapped.
import ./catalog { Catalog }
import ./doors { Barrier }
import ./rules { Rule, covers, covers_asset, may_cover }

pub data Shut { from: Rule, to: Rule }

// The sides are as they were spelled, and are never patterns.
pub data Swap { line: Size, name: Text, stand_in: Text }

pub data Plan { starts: List<Rule>, forbids: List<Rule>, shuts: List<Shut>, swaps: List<Swap> }

pub type PlanError =
  | bad_keyword(line: Size)
  | bad_start_or_forbid(line: Size)
  | bad_shut(line: Size)
  | bad_swap(line: Size)
  | no_match(line: Size, spelling: Text)
  | not_a_file(line: Size, spelling: Text)
  | swapped_twice(line: Size, spelling: Text)
  | swapped_for_itself(line: Size, spelling: Text)
  | no_start

pub fn parse(text: Str) -> Plan {
  var plan = Plan { starts: [], forbids: [], shuts: [], swaps: [] }
  for index, raw_line in text.lines() {
    line = raw_line.trim()
    keyword = line.words().first() else continue
    if keyword.starts_with("#") { continue }
    rest = line[keyword.size..]
    number = index + 1
    match keyword {
      "start" | "forbid" => {
        rule = rules.parse(number, rest.trim()) else fail PlanError.bad_start_or_forbid(number)
        if keyword == "start" { plan.starts.push(rule) } else { plan.forbids.push(rule) }
      }
      "shut" => plan.shuts.push(parse_shut(number, rest) else fail PlanError.bad_shut(number))
      "swap" => {
        (name, stand_in) = sides_of(rest, " <- ") else fail PlanError.bad_swap(number)
        plan.swaps.push(Swap { line: number, name, stand_in })
      }
      else => fail PlanError.bad_keyword(number)
    }
  }

  if plan.starts.is_empty() { fail PlanError.no_start }
  plan
}

// Returns none unless there's just one arrow.
fn sides_of(text: Str, arrow: Str) -> (Str, Str)? {
  (left, some(right)) = text.cut_text(arrow) else return none
  if " {right}".contains(arrow) { return none }  // Two arrows may share a space.
  (left.trim(), right.trim())
}

fn parse_shut(line: Size, sides: Str) -> Shut? {
  (from, to) = try sides_of(sides, " -> ")
  Shut { from: try rules.parse(line, from), to: try rules.parse(line, to) }
}

// Fails if a line matches nothing, since a misspelled `forbid` would protect nothing. It isn't
// enough that a `forbid` could match in an unseen place, or one bad link would excuse most
// patterns.
pub fn Plan.check_against(self, catalog: Catalog) {
  claim succeeds == is_all_matched(self, catalog)

  for rule in @starts {
    targets = rule.targets(catalog)
    if targets.is_empty() { fail PlanError.no_match(rule.line, rule.spelling) }
    prove targets.has(targets[0]) and may_cover(rule, catalog.assets[targets[0]])
  }

  for rule in @forbids {
    if not catalog.assets.any(asset => rule.matches_asset(asset)) {
      fail PlanError.no_match(rule.line, rule.spelling)
    }
  }

  for shut in @shuts {
    check_side(shut.from, catalog)
    check_side(shut.to, catalog)
  }
}

fn check_side(rule: Rule, catalog: Catalog) {
  claim succeeds == covers_a_name(rule, catalog)

  if not catalog.assets.any(asset => rule.matches(asset.name)) {
    fail PlanError.no_match(rule.line, rule.spelling)
  }
}

spec fn covers_a_name(rule: Rule, catalog: Catalog) -> Bool {
  any asset in catalog.assets { covers(rule, asset.name) }
}

pub spec fn is_all_matched(plan: Plan, catalog: Catalog) -> Bool {
  (every rule in plan.starts {
    any asset in catalog.assets { may_cover(rule, asset) }
  })
    and (every rule in plan.forbids {
      any asset in catalog.assets { covers_asset(rule, asset) }
    })
    and every shut in plan.shuts {
      covers_a_name(shut.from, catalog) and covers_a_name(shut.to, catalog)
    }
}

// These are just the files that the `start` lines cover, and the unseen places where more could
// be.
pub spec fn are_starts(plan: Plan, catalog: Catalog, files: [Size]) -> Bool {
  every file: Size {
    files.has(file)
      == (file < catalog.assets.size
        and any rule in plan.starts { may_cover(rule, catalog.assets[file]) })
  }
}

pub fn Plan.starting_files(self, catalog: Catalog) -> List<Size> {
  claim are_starts(self, catalog, result)

  @starts.flat_map(rule => rule.targets(catalog))
}

// There's a barrier for each `shut` line, in the plan's order.
pub spec fn are_barriers(plan: Plan, catalog: Catalog, barriers: [Barrier]) -> Bool {
  barriers.size == plan.shuts.size and every index, shut in plan.shuts {
    barriers[index].line == shut.from.line
      and is_side(shut.from, catalog, barriers[index].from)
      and is_side(shut.to, catalog, barriers[index].to)
  }
}

// A side covers only the names that it matches: not a linked file's other names, nor an unseen
// place for what could be inside it.
spec fn is_side(rule: Rule, catalog: Catalog, files: Set<Size>) -> Bool {
  every file: Size {
    files.has(file) == (file < catalog.assets.size and covers(rule, catalog.assets[file].name))
  }
}

pub fn Plan.barriers(self, catalog: Catalog) -> List<Barrier> {
  claim are_barriers(self, catalog, result)

  @shuts.map(shut => {
    Barrier { line: shut.from.line, from: side(shut.from, catalog), to: side(shut.to, catalog) }
  })
}

fn side(rule: Rule, catalog: Catalog) -> Frozen<Set<Size>> {
  claim is_side(rule, catalog, result)

  Frozen.of(Set.of(rule.patterns.flat_map(pattern => catalog.matching(pattern))))
}
