test "a name with no variable part matches only itself" {
  exact = Pattern { prefix: "hero.png" }
  expect exact.matches("hero.png")
  expect not exact.matches(each("", "hero.png.bak", "Hero.png", "a/hero.png"))
}

test "a variable part may be empty, or hold the text that follows it, but no slash" {
  frames = Pattern { prefix: "run_", parts: [:run(:within_name), :fixed(".png")] }
  expect frames.matches(each("run_.png", "run_1.png", "run_é.png", "run_a.png.png"))
  expect not frames.matches(each("run_a/1.png", "run_1.pn", "run.png"))
}

test "a number has at least one digit" {
  tiles = Pattern { prefix: "t", parts: [:run(:padding), :digit, :run(:digits)] }
  expect tiles.matches(each("t0", "t0019", "t-3", "t  7", "t+1"))
  expect not tiles.matches(each("t", "t-", "t1a", "t1-1"))
}

test "folders are whole, and there may be none" {
  anywhere = Pattern { prefix: "a/", parts: [:folders, :fixed("x")] }
  expect anywhere.matches(each("a/x", "a/b/x", "a/b/c/x"))
  expect not anywhere.matches(each("a/bx", "a/b/cx", "x"))
}

test "many variable parts don't take long" {
  var parts = List<Part>()
  for _ in 0..60 { parts.append([:run(:anything), :fixed("a")]) }
  parts.push(:digit)
  expect not Pattern { prefix: "", parts }.matches("a".repeat(250))
}

test "which folders a pattern could look inside" {
  icons = Pattern { prefix: "art/", parts: [:run(:within_name), :fixed("/ui/icon.png")] }
  expect icons.may_match_inside(each("art", "art/hero", "art/hero/ui"))
  expect not icons.may_match_inside(each("ar", "arts", "art/hero/fx", "art/hero/ui/icon.png"))
  expect Pattern { prefix: "", parts: [:folders, :fixed("x")] }.may_match_inside("a/b")
  expect not Pattern { prefix: "", parts: [:run(:within_name)] }.may_match_inside("a")
}

test "a pattern looks inside every folder on the way to a name that it matches" {
  (parts, name) = each<(List<Part>, Str)>(
    ([:fixed("a/b/c")], "w/a/b/c"),
    ([:digit, :fixed("/"), :run(:within_name)], "w/1/a"),
    ([:run(:anything), :fixed(".png")], "w/a/b/c.png"),
    ([:run(:within_name), :fixed("/"), :folders, :digit], "w/a/b/c/1"),
  )

  pattern = Pattern { prefix: "w/", parts }
  expect pattern.matches(name) and not pattern.may_match_inside("x")
  for at, byte in name.bytes {
    if byte == '/' { expect pattern.may_match_inside(name[..at]) }
  }
}
