import ./catalogs { catalog_of, worlds }
import ./forbids
import ./games { Level, all_names }
import ./plan { parse }
import ./shuts

test "a line that matches nothing is refused" {
  expect check(parse("start w3\nforbid W3"), worlds()) fails :no_match(2, "W3")
  expect check(parse("start w4"), worlds()) fails :no_match(1, "w4")
}

test "a start covers a file, a folder or a pattern, and what could be in an unreadable folder" {
  catalog = catalog_of(["locked/", "w3/1.lvl", "w3/art/sky.psd", "w30/1.lvl"])
  (lines, files) = each<(Str, List<Size>)>(
    ("start w3/1.lvl", [1]),
    ("start w3", [1, 2]),
    ("start w3/art\nstart w30", [2, 3]),
    ("start w%d/1.lvl\nforbid w3/art", [1, 3]),
    ("start */1.lvl", [0, 1, 3]),
    ("start locked/1.lvl", [0]),
  )

  expect Set.of(starting_files(parse(lines), catalog)) == Set.of(files)
}

test "a forbid line has to match something that can be seen" {
  catalog = catalog_of(["locked/", "w3/secret.lvl"])
  spelling = each("*/secrt.lvl", "**/*.pds", "locked/w3")
  expect check(parse("start w3\nforbid {spelling}"), catalog) fails :no_match(2, _)
  expect check(parse("start w3\nforbid {each("locked", "*/secret.lvl")}"), catalog) succeeds
}

test "each side of a shut line has to match something that can be seen" {
  catalog = catalog_of(["locked/", "w3/secret.lvl"])
  unseen = each("w4", "*/secrt.lvl", "locked/w3", "locked/**")
  sides = each("{unseen} -> w3", "w3 -> {unseen}")
  expect check(parse("start w3\nshut {sides}"), catalog) fails :no_match(2, _)
  expect check(parse("start w3\nshut locked -> locked"), catalog) succeeds
}

test "every short plan line covers just what the model says" {
  catalog = catalog_of(Level.all.map(level => level.path))
  for name in all_names() {
    covered = Level.all.map(level => name.covers(level))
    plan = parse("start {name.text()}\nforbid {name.text()}\nshut {name.text()} -> {name.text()}")
    starts = starting_files(plan, catalog)
    expect (name, Level.all.map(level => starts.has(Int(level)))) == (name, covered)
    expect (name, forbids.forbidden_files(plan, catalog)) == (name, covered)
    barrier = shuts.barriers(plan, catalog)[0]
    expect (name, Level.all.map(level => barrier.from.has(Int(level)))) == (name, covered)
    expect barrier.to == barrier.from
  }
}
