import ./catalogs { catalog_of, worlds }
import ./forbids
import ./games { Level, all_names }

test "a plan may have comments, blank lines, tabs and CR LF" {
  plan = parse("# The demo\r\n\r\n  start\ta b.lvl \r\nstart w%d/1.lvl")
  expect plan.starting_files(worlds()) == [0, 2, 4]
}

test "mistakes in a plan are refused" {
  expect parse("start a\n{each("forbit w3", "w3")}") fails :bad_keyword(2)
  expect parse("start a\n{each("forbid", "forbid ../w3")}") fails :bad_start_or_forbid(2)
  expect parse(each("", "forbid w3")) fails :no_start
  expect parse("start w3\nforbid W3").check_against(worlds()) fails :no_match(2, "W3")
  expect parse("start w4").check_against(worlds()) fails :no_match(1, "w4")
}

test "a start covers a file, a folder or a pattern, and what could be in an unreadable folder" {
  catalog = catalog_of(["locked/", "w3/1.lvl", "w3/art/sky.psd", "w30/1.lvl"])
  (lines, files) = each<(Str, List<Size>)>(
    ("start w3/1.lvl", [1]),
    ("start w3", [1, 2]),
    ("start w3/art\nstart w30", [2, 3]),
    ("start w%d/1.lvl\nforbid w3/art", [1, 3]),
    ("start */1.lvl", [0, 1, 3]),
    ("start locked/1.lvl", [0]),
  )

  expect Set.of(parse(lines).starting_files(catalog)) == Set.of(files)
}

test "a forbid line has to match something that can be seen" {
  catalog = catalog_of(["locked/", "w3/secret.lvl"])
  spelling = each("*/secrt.lvl", "**/*.pds", "locked/w3")
  expect parse("start w3\nforbid {spelling}").check_against(catalog) fails :no_match(2, _)
  expect parse("start w3\nforbid {each("locked", "*/secret.lvl")}").check_against(catalog) succeeds
}

test "a shut line has one arrow, with a path in the assets on each side" {
  sides = each(
    "",
    "a",
    "a b",
    "a->b",
    "a ->b",
    "a\t->\tb",
    "a -> ",
    "-> b",
    "a -> b -> c",
    "a -> -> b",
    "-> a -> b",
    "../a -> b",
    "a -> .",
  )

  expect parse("start a\nshut {sides}") fails :bad_shut(2)
}

test "a swap line has one arrow, with a space on each side" {
  sides =
    each("", "a b", "a<-b", "a <-b", "a\t<-\tb", "a <- ", "a -> b", "a <- b <- c", "a <- <- b")
  expect parse("start a\nswap {sides}") fails :bad_swap(2)
}

test "the sides of a shut line may have spaces in and around them" {
  barriers = parse("start w3\r\n shut\ta b.lvl  ->  ./w3/ \r\n").barriers(worlds())
  expect barriers
    == [Barrier { line: 2, from: Frozen.of(Set.of([0])), to: Frozen.of(Set.of([2, 3])) }]
}

test "each side of a shut line has to match something that can be seen" {
  catalog = catalog_of(["locked/", "w3/secret.lvl"])
  unseen = each("w4", "*/secrt.lvl", "locked/w3", "locked/**")
  sides = each("{unseen} -> w3", "w3 -> {unseen}")
  expect parse("start w3\nshut {sides}").check_against(catalog) fails :no_match(2, _)
  expect parse("start w3\nshut locked -> locked").check_against(catalog) succeeds
}

test "every short plan line covers just what the model says" {
  catalog = catalog_of(Level.all.map(level => level.path))
  for name in all_names() {
    covered = Level.all.map(level => name.covers(level))
    plan = parse("start {name.text()}\nforbid {name.text()}\nshut {name.text()} -> {name.text()}")
    starts = plan.starting_files(catalog)
    expect (name, Level.all.map(level => starts.has(Int(level)))) == (name, covered)
    expect (name, forbids.forbidden_files(plan, catalog)) == (name, covered)
    barrier = plan.barriers(catalog)[0]
    expect (name, Level.all.map(level => barrier.from.has(Int(level)))) == (name, covered)
    expect barrier.to == barrier.from
  }
}
