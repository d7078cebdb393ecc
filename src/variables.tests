test "each way to write a variable part" {
  variable =
    each(`{n}`, `{}`, `{0:03}`, `{{ n }}`, `${n + 1}`, `#{n}`, `{é}`, "$n_1", "%s", "%2x", "*")
  expect parse("run_{variable}.png")
    == Pattern { prefix: "run_", parts: [:run(:within_name), :fixed(".png")] }
}

test "printf's numbers match only numbers" {
  frames = parse("run_{each("%d", "%03d", "%1$d", "%lu", "%i")}.png")
  expect frames.matches(each("run_7.png", "run_007.png", "run_1000.png", "run_-1.png"))
  expect not frames.matches(each("run_.png", "run_draft.png", "run_1b.png"))
}

test "each of printf's other letters stands for any text" {
  expect parse("run_%{each("s", "c", "x", "X", "o", "f", "g", "v")}.png").matches("run_a.5.png")
}

test "printf's flags, precisions and sizes belong to the variable part" {
  expect parse("run_%{each("-3", "+", "#", ".2", "h", "ll", "z")}d.png").matches("run_7.png")
}

test "only two stars cross folders" {
  expect not parse("sfx/*.wav").matches("sfx/ui/click.wav")
  expect parse(each("sfx/**.wav", "sfx/**/*.wav")).matches(each("sfx/a.wav", "sfx/ui/x/click.wav"))
}

test "the slash after two stars is only optional if they're a whole folder's name" {
  expect parse("w**/1.lvl").matches(each("w/1.lvl", "w1/1.lvl", "w1/cave/1.lvl"))
  expect not parse("w**/1.lvl").matches("w1.lvl")
  expect parse("**/1.lvl", folder: "w/").matches(each("w/1.lvl", "w/cave/1.lvl"))
}

test "what only begins like a variable part is fixed text" {
  name = each("100%.png", "a%", `a{b.png`, "a}.png", "a$.png", "#1.png", "é%é")
  expect parse(name) == Pattern { prefix: name }
}

test "the folder has no variable parts" {
  expect parse("a.png", folder: `{old}*/`) == Pattern { prefix: `{old}*/a.png` }
}

table Piece | text: Str {
  open      | `{`
  close     | "}"
  percent   | "%"
  dollar    | "$"
  star      | "*"
  letter    | "s"
  accent    | "é"
}

test "a name that has no number matches its own spelling" (pieces: List<Piece>) {
  name = pieces.map(piece => piece.text).join("")
  expect parse(name).matches(name)
}
