// Which files the plan's `forbid` lines forbid.
import ./catalog { Asset, Catalog, FileId, are_one_file }
import ./plan { Plan }
import ./rules { covers_asset }

pub spec fn is_named_forbidden(plan: Plan, asset: Asset) -> Bool {
  any rule in plan.forbids { covers_asset(rule, asset) }
}

// A file is forbidden under all of its names, so no symbolic or hard link can bring it aboard.
pub spec fn is_forbidden(plan: Plan, catalog: Catalog, asset: Asset) -> Bool {
  any other in catalog.assets {
    is_named_forbidden(plan, other) and are_one_file(other, asset)
  }
}

fn forbids_name(plan: Plan, name: Str) -> Bool { plan.forbids.any(rule => rule.matches(name)) }

// Says for each file whether it's forbidden.
pub fn forbidden_files(plan: Plan, catalog: Catalog) -> List<Bool> {
  claim result.size == catalog.assets.size
  claim every file, asset in catalog.assets { result[file] == is_forbidden(plan, catalog, asset) }

  var identities = Set<FileId>()
  for done, asset in catalog.assets {
    invariant every each in catalog.assets {
      is_among(identities, each) == any other in catalog.assets[..done] {
        is_named_forbidden(plan, other) and are_one_file(other, each)
      }
    }

    identity = asset.identity() else continue
    if plan.forbids.any(rule => rule.matches_asset(asset)) { identities.add(identity) }
  }

  catalog.assets.map(asset => is_among(identities, asset))
}

fn is_among(identities: Set<FileId>, asset: Asset) -> Bool {
  asset.identity() is some(identity) and identities.has(identity)
}

// For a file that's only forbidden under another of its names, returns that name.
pub fn forbidden_alias(plan: Plan, catalog: Catalog, file: Size) -> Text? {
  asset = catalog.assets[file]
  if forbids_name(plan, asset.name) { return none }
  alias = try catalog.assets.first_where(other => {
    other.is_same_file(asset) and forbids_name(plan, other.name)
  })

  alias.name
}
