import ./catalogs { worlds }

fn forbidden_by(spelling: Str) -> List<Bool> {
  forbidden_files(plan.parse("start a b.lvl\nforbid {spelling}"), worlds())
}

test "a folder covers all that's inside it, however it's spelled" {
  expect forbidden_by(each("w3", "w3/", "./w3", "w30/../w3", "*3"))
    == [false, false, true, true, false]
}

expect forbidden_by("**/*.psd") == [false, true, false, true, false]
