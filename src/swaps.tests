import ./catalogs { catalog_of }

// Each swapped name and its stand-in, as "name <- stand-in", for a plan with these lines.
fn swapped_by(lines: Str) -> List<Text> {
  catalog = catalog_of(["$a.png", "a b.png", "art/1.png", "art/2.png", `art\2.png`, "locked/"])
  stand_ins(plan.parse("start art\n{lines}").swaps, catalog).map((name, stand_in) => {
    "{catalog.name_of(name)} <- {catalog.name_of(stand_in.file)}"
  })
}

test "a side may be spelled as any path, with spaces in and around it" {
  side = each("art/1.png", "./art//1.png", `art\1.png`, "x/../art/1.png", "/art/1.png")
  expect swapped_by(" swap\t{side}  <-  a b.png \r\nswap a b.png <- {side}")
    == ["art/1.png <- a b.png", "a b.png <- art/1.png"]
}

test "a side is just the file that it spells, even if that looks like a pattern or another path" {
  expect swapped_by(`swap $a.png <- art\2.png`) == [`$a.png <- art\2.png`]
}

test "a side can't be a folder, a pattern, a missing file or a place that can't be seen into" {
  side =
    each("art", "art/", ".", "a*.png", "art/%d.png", "3.png", "../a b.png", "locked", "locked/a")
  expect swapped_by(
    each("swap {side} <- a b.png", "swap a b.png <- {side}")
  ) fails PlanError.not_a_file(2, _)
}

test "a name can only be swapped once, however it's spelled" {
  again = each("art/1.png <- a b.png", "art/1.png <- art/2.png", "./art/1.png <- art/2.png")
  expect swapped_by("swap art/1.png <- a b.png\n\nswap {again}") fails PlanError.swapped_twice(4, _)
}
