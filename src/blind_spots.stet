// The places where a `forbid` line can't be checked.
import ./catalog { Asset, Catalog }
import ./plan { Plan }
import ./rules { Rule, covers, may_cover }

// An unseen place that a `forbid` line covers, or could match inside.
pub data BlindSpot { rule: Rule, place: Size, stops_export: Bool }

// A link that leaves the assets may come back into them, or lead to a hard link, so any file may be
// forbidden.
pub spec fn forbids_link_out(plan: Plan, catalog: Catalog) -> Bool {
  any rule in plan.forbids {
    any asset in catalog.assets { covers_link_out(rule, asset) }
  }
}

spec fn covers_link_out(rule: Rule, asset: Asset) -> Bool {
  asset.content is :unseen(obstacle) and obstacle.leaves_assets and covers(rule, asset.name)
}

pub spec fn are_blind_spots(plan: Plan, catalog: Catalog, spots: [BlindSpot]) -> Bool {
  (every rule in plan.forbids {
    every place, asset in catalog.assets {
      if is_blind(rule, asset) {
        any spot in spots { spot.rule == rule and spot.place == place }
      }
    }
  })
    and every spot in spots {
      plan.forbids.has(spot.rule)
        and spot.place < catalog.assets.size
        and is_blind(spot.rule, catalog.assets[spot.place])
        and spot.stops_export == covers_link_out(spot.rule, catalog.assets[spot.place])
    }
}

spec fn is_blind(rule: Rule, asset: Asset) -> Bool {
  asset.content is :unseen(_) and may_cover(rule, asset)
}

pub fn find(plan: Plan, catalog: Catalog) -> List<BlindSpot> {
  claim are_blind_spots(plan, catalog, result)

  var spots = List<BlindSpot>()
  for rule in plan.forbids {
    for place, asset in catalog.assets {
      :unseen(obstacle) = asset.content else continue
      is_covered = rule.matches(asset.name)
      if is_covered or rule.patterns.any(pattern => pattern.may_match_inside(asset.name)) {
        spots.push(BlindSpot { rule, place, stops_export: is_covered and obstacle.leaves_assets })
      }
    }
  }

  spots
}
