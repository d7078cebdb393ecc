// The plan file, which names the starting levels, the forbidden ones, the doors that are shut and
// the names that are swapped.
import ./catalog { Asset, Catalog, FileId, are_one_file }
import ./doors { Barrier }
import ./rules { Rule, covers, covers_asset, may_cover }

pub data Shut { from: Rule, to: Rule }

// The sides are as they were spelled, and are never patterns.
pub data Swap { line: Size, name: Text, stand_in: Text }

pub data Plan { starts: List<Rule>, forbids: List<Rule>, shuts: List<Shut>, swaps: List<Swap> }

pub type PlanError =
  | bad_keyword(line: Size)
  | bad_start_or_forbid(line: Size)
  | bad_shut(line: Size)
  | bad_swap(line: Size)
  | no_match(line: Size, spelling: Text)
  | not_a_file(line: Size, spelling: Text)
  | swapped_twice(line: Size, spelling: Text)
  | swapped_for_itself(line: Size, spelling: Text)
  | no_start

pub fn parse(text: Str) -> Plan {
  var plan = Plan { starts: [], forbids: [], shuts: [], swaps: [] }
  for index, raw_line in text.lines() {
    line = raw_line.trim()
    keyword = line.words().first() else continue
    if keyword.starts_with("#") { continue }
    rest = line[keyword.size..]
    number = index + 1
    match keyword {
      "start" | "forbid" => {
        rule = rules.parse(number, rest.trim()) else fail PlanError.bad_start_or_forbid(number)
        if keyword == "start" { plan.starts.push(rule) } else { plan.forbids.push(rule) }
      }
      "shut" => plan.shuts.push(parse_shut(number, rest) else fail PlanError.bad_shut(number))
      "swap" => {
        (name, stand_in) = sides_of(rest, " <- ") else fail PlanError.bad_swap(number)
        plan.swaps.push(Swap { line: number, name, stand_in })
      }
      else => fail PlanError.bad_keyword(number)
    }
  }

  if plan.starts.is_empty() { fail PlanError.no_start }
  plan
}

// Returns none unless there's just one arrow.
fn sides_of(text: Str, arrow: Str) -> (Str, Str)? {
  (left, some(right)) = text.cut_text(arrow) else return none
  if " {right}".contains(arrow) { return none }  // Two arrows may share a space.
  (left.trim(), right.trim())
}

fn parse_shut(line: Size, sides: Str) -> Shut? {
  (from, to) = try sides_of(sides, " -> ")
  Shut { from: try rules.parse(line, from), to: try rules.parse(line, to) }
}

// Fails if a line matches nothing, since a misspelled `forbid` would protect nothing. It isn't
// enough that a `forbid` could match in an unseen place, or one bad link would excuse most
// patterns.
pub fn Plan.check_against(self, catalog: Catalog) {
  claim succeeds == is_all_matched(self, catalog)

  for rule in @starts {
    targets = rule.targets(catalog)
    if targets.is_empty() { fail PlanError.no_match(rule.line, rule.spelling) }
    prove targets.has(targets[0]) and may_cover(rule, catalog.assets[targets[0]])
  }

  for rule in @forbids {
    if not catalog.assets.any(asset => rule.matches_asset(asset)) {
      fail PlanError.no_match(rule.line, rule.spelling)
    }
  }

  for shut in @shuts {
    check_side(shut.from, catalog)
    check_side(shut.to, catalog)
  }
}

fn check_side(rule: Rule, catalog: Catalog) {
  claim succeeds == covers_a_name(rule, catalog)

  if not catalog.assets.any(asset => rule.matches(asset.name)) {
    fail PlanError.no_match(rule.line, rule.spelling)
  }
}

spec fn covers_a_name(rule: Rule, catalog: Catalog) -> Bool {
  any asset in catalog.assets { covers(rule, asset.name) }
}

pub spec fn is_all_matched(plan: Plan, catalog: Catalog) -> Bool {
  (every rule in plan.starts {
    any asset in catalog.assets { may_cover(rule, asset) }
  })
    and (every rule in plan.forbids {
      any asset in catalog.assets { covers_asset(rule, asset) }
    })
    and every shut in plan.shuts {
      covers_a_name(shut.from, catalog) and covers_a_name(shut.to, catalog)
    }
}

// These are just the files that the `start` lines cover, and the unseen places where more could
// be.
pub spec fn are_starts(plan: Plan, catalog: Catalog, files: [Size]) -> Bool {
  every file: Size {
    files.has(file)
      == (file < catalog.assets.size
        and any rule in plan.starts { may_cover(rule, catalog.assets[file]) })
  }
}

pub fn Plan.starting_files(self, catalog: Catalog) -> List<Size> {
  claim are_starts(self, catalog, result)

  @starts.flat_map(rule => rule.targets(catalog))
}

// There's a barrier for each `shut` line, in the plan's order.
pub spec fn are_barriers(plan: Plan, catalog: Catalog, barriers: [Barrier]) -> Bool {
  barriers.size == plan.shuts.size and every index, shut in plan.shuts {
    barriers[index].line == shut.from.line
      and is_side(shut.from, catalog, barriers[index].from)
      and is_side(shut.to, catalog, barriers[index].to)
  }
}

// A side covers only the names that it matches: not a linked file's other names, nor an unseen
// place for what could be inside it.
spec fn is_side(rule: Rule, catalog: Catalog, files: Set<Size>) -> Bool {
  every file: Size {
    files.has(file) == (file < catalog.assets.size and covers(rule, catalog.assets[file].name))
  }
}

pub fn Plan.barriers(self, catalog: Catalog) -> List<Barrier> {
  claim are_barriers(self, catalog, result)

  @shuts.map(shut => {
    Barrier { line: shut.from.line, from: side(shut.from, catalog), to: side(shut.to, catalog) }
  })
}

fn side(rule: Rule, catalog: Catalog) -> Frozen<Set<Size>> {
  claim is_side(rule, catalog, result)

  Frozen.of(Set.of(rule.patterns.flat_map(pattern => catalog.matching(pattern))))
}

pub spec fn is_named_forbidden(plan: Plan, asset: Asset) -> Bool {
  any rule in plan.forbids { covers_asset(rule, asset) }
}

// A file is forbidden under all of its names, so no symbolic or hard link can bring it aboard.
pub spec fn is_forbidden(plan: Plan, catalog: Catalog, asset: Asset) -> Bool {
  any other in catalog.assets {
    is_named_forbidden(plan, other) and are_one_file(other, asset)
  }
}

// Such a link may come back into the assets, or lead to a hard link, so any file may be forbidden.
pub spec fn forbids_link_out(plan: Plan, catalog: Catalog) -> Bool {
  any rule in plan.forbids {
    any asset in catalog.assets { covers_link_out(rule, asset) }
  }
}

spec fn covers_link_out(rule: Rule, asset: Asset) -> Bool {
  asset.content is :unseen(obstacle) and obstacle.leaves_assets and covers(rule, asset.name)
}

fn Plan.forbids_name(self, name: Str) -> Bool { @forbids.any(rule => rule.matches(name)) }

// Says for each file whether it's forbidden.
pub fn Plan.forbidden_files(self, catalog: Catalog) -> List<Bool> {
  claim result.size == catalog.assets.size
  claim every file, asset in catalog.assets { result[file] == is_forbidden(self, catalog, asset) }

  var identities = Set<FileId>()
  for done, asset in catalog.assets {
    invariant every each in catalog.assets {
      is_among(identities, each) == any other in catalog.assets[..done] {
        is_named_forbidden(self, other) and are_one_file(other, each)
      }
    }

    identity = asset.identity() else continue
    if @forbids.any(rule => rule.matches_asset(asset)) { identities.add(identity) }
  }

  catalog.assets.map(asset => is_among(identities, asset))
}

fn is_among(identities: Set<FileId>, asset: Asset) -> Bool {
  asset.identity() is some(identity) and identities.has(identity)
}

// For a file that's only forbidden under another of its names, returns that name.
pub fn Plan.forbidden_alias(self, catalog: Catalog, file: Size) -> Text? {
  asset = catalog.assets[file]
  if @forbids_name(asset.name) { return none }
  alias = try catalog.assets.first_where(other => {
    other.is_same_file(asset) and @forbids_name(other.name)
  })

  alias.name
}

// An unseen place that a `forbid` line covers, or could match inside.
pub data BlindSpot { rule: Rule, place: Size, stops_export: Bool }

pub spec fn are_blind_spots(plan: Plan, catalog: Catalog, spots: [BlindSpot]) -> Bool {
  (every rule in plan.forbids {
    every place, asset in catalog.assets {
      if is_blind(rule, asset) {
        any spot in spots { spot.rule == rule and spot.place == place }
      }
    }
  })
    and every spot in spots {
      plan.forbids.has(spot.rule)
        and spot.place < catalog.assets.size
        and is_blind(spot.rule, catalog.assets[spot.place])
        and spot.stops_export == covers_link_out(spot.rule, catalog.assets[spot.place])
    }
}

spec fn is_blind(rule: Rule, asset: Asset) -> Bool {
  asset.content is :unseen(_) and may_cover(rule, asset)
}

pub fn Plan.blind_spots(self, catalog: Catalog) -> List<BlindSpot> {
  claim are_blind_spots(self, catalog, result)

  var spots = List<BlindSpot>()
  for rule in @forbids {
    for place, asset in catalog.assets {
      :unseen(obstacle) = asset.content else continue
      is_covered = rule.matches(asset.name)
      if is_covered or rule.patterns.any(pattern => pattern.may_match_inside(asset.name)) {
        spots.push(BlindSpot { rule, place, stops_export: is_covered and obstacle.leaves_assets })
      }
    }
  }

  spots
}
