fn exact(names: [Str]) -> List<Pattern> { names.map(name => Pattern { prefix: name }) }

test "a name is read from the top and from its file's folder" {
  spelling = each(
    "a/b.png",
    "./a//b.png",
    "/a/b.png",
    "res://a/b.png",
    "a/x/../b.png",
    `a\b.png`,
    `a\\b.png`,
    `a\/b.png`,
  )
  expect readings(spelling, "levels/") == exact(["a/b.png", "levels/a/b.png"])
  expect readings(spelling, "") == exact(["a/b.png"])
}

test "a name can climb, but not out of the assets" {
  expect readings("../x", "a/b/") == exact(["a/x"])
  expect readings("../../x", "a/b/") == exact(["x"])
  expect readings("../../../x", "a/b/").is_empty()
}

test "a variable part may also be meant as it's written" {
  expect readings("100%d.png", "").any(pattern => pattern.matches("100%d.png"))
  expect readings("100%d.png", "").any(pattern => pattern.matches("1007.png"))
}

test "ordinary format strings aren't patterns" {
  text = each("%s", "*", `{name}`, "%d/%d", "%s.%s", "w*h", `{n}s`, "/**", "/*a*/")
  expect readings(text, "").all(pattern => pattern.parts.is_empty())
}

test "a digit or a letter of any alphabet is enough to make a pattern" {
  (spelling, name) = each(("1/*", "1/a"), ("é.*", "é.png"), ("*.a", "b.a"))
  expect readings(spelling, "").any(pattern => pattern.matches(name))
}

test "a file's own folder is never read as a pattern" {
  patterns = readings("*.png", `{old}/`)
  expect patterns.any(pattern => pattern.matches(`{old}/a.png`))
  expect not patterns.any(pattern => pattern.matches("secret/a.png"))
}

expect readings(`art\ui.png`, "") == exact(["art/ui.png"])

test "a path's variable part matches wherever the plain path would lead" {
  path = each("./X", "../X", `..\X`, "res://X", "x/../X", "./a/X", "../../X", "a/X")
  (variable, plain) = each(("level%d", "level1"), (`{n}_map`, "1_map"), ("w*", "w1.lvl"))
  patterns = readings(path.replace("X", variable), "a/b/")
  for reading in readings(path.replace("X", plain), "a/b/") {
    expect patterns.any(pattern => pattern.matches(reading.prefix))
  }
}

test "a leading variable for any text leads wherever a dot would, however it's written" {
  variable = each(`{root}`, `{}`, `{{ root }}`, `${dir("a/b")}`, `#{root}`, "$root", "%s", "*")
  rest = each("/x.png", `\x.png`, `\/x.png`, "/a/x_%d.png", "/../x.png", "/level%d", "/**/*.png")
  patterns = readings(variable + rest, "a/b/")
  expect readings("." + rest, "a/b/").all(pattern => patterns.has(pattern))
}

test "no other variable stands for a dot" {
  folder = each("%d", "%03d", `w{n}`, `{n}w`, `{a}{b}`, `{a}/{b}`, `./{a}`, `res://{a}`, `//{host}`)
  expect not readings("{folder}/x.png", "").any(pattern => pattern.matches("x.png"))
}
