import ./catalogs { worlds }
import ./coverage

test "a plan may have comments, blank lines, tabs and CR LF" {
  plan = parse("# The demo\r\n\r\n  start\ta b.lvl \r\nstart w%d/1.lvl")
  expect coverage.starting_files(plan, worlds()) == [0, 2, 4]
}

test "mistakes in a plan are refused" {
  expect parse("start a\n{each("forbit w3", "w3")}") fails :bad_keyword(2)
  expect parse("start a\n{each("forbid", "forbid ../w3")}") fails :bad_start_or_forbid(2)
  expect parse(each("", "forbid w3")) fails :no_start
}

test "a shut line has one arrow, with a path in the assets on each side" {
  sides = each(
    "",
    "a",
    "a b",
    "a->b",
    "a ->b",
    "a\t->\tb",
    "a -> ",
    "-> b",
    "a -> b -> c",
    "a -> -> b",
    "-> a -> b",
    "../a -> b",
    "a -> .",
  )

  expect parse("start a\nshut {sides}") fails :bad_shut(2)
}

test "a swap line has one arrow, with a space on each side" {
  sides =
    each("", "a b", "a<-b", "a <-b", "a\t<-\tb", "a <- ", "a -> b", "a <- b <- c", "a <- <- b")
  expect parse("start a\nswap {sides}") fails :bad_swap(2)
}
