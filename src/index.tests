import ./catalogs { catalog_of }
import ./games { Level, all_names }
import ./variables

// The order decides which of two shortest chains is shown.
test "the index finds what the catalog does, in the same order, before and after it's made" {
  catalog = catalog_of(Level.all.map(level => level.path) + ["b/bossboss.lvl", "x", "locked/"])
  var index = Index()
  for name in all_names() {
    pattern = variables.parse(name.text())
    expect (name, index.targets(catalog, pattern)) == (name, catalog.targets(pattern))
  }

  expect index.holders is not none
}

test "no index is made for a few wide patterns, or for many with long prefixes" {
  names = List.filled_by(1000, n => "art/{n}_1.png")
  catalog = catalog_of(names.map(name => name[..]))
  var index = Index()
  for n in 0..20 { _ = index.targets(catalog, variables.parse("*/{n}_1.png")) }
  for n in 0..1000 {
    _ = index.targets(catalog, variables.parse("art/{n}_%d.png"))
  }

  expect index.holders is none
}
