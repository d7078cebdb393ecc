import ./formulas { Formula, Joiner }

fn joined_names(line: Str) -> List<Text> { joins_in(line).map(name => name.spelling) }

test "strings that are joined make one name" {
  line = each(
    `load("run_" .. frame .. ".png")`,
    `"run_"..self.frame..".png"`,
    `it's 'run_' + pad(frames["run"] + 1, 2) + ".png";`,
    `x = "ru" + "n_" + é + ".png", "other"`,
  )

  expect joined_names(line) == [`run_{}.png`]
}

expect joined_names(`a(dir + "/x.png"), b("sfx/" .. name)`) == [`{}/x.png`, `sfx/{}`]
expect joined_names(`["../a.png", "../b+.png"] x + 1`).is_empty()

const shapes: List<Text> = [`{}/sky.png`, `run_{}.png`, `sfx/step{}`, `w{}/run_{}.png`]

test "any arithmetic is one variable part, wherever it is and however it's spaced" (
  formula: Formula,
  joiner: Joiner,
) {
  for name in shapes {
    expect joined_names(joiner.source(name, formula.source())) == [name]
  }
}

test "two names on one line stay two" (formula: Formula, joiner: Joiner) {
  for first in shapes {
    for second in shapes {
      (a, b) = (joiner.source(first, formula.source()), joiner.source(second, formula.source()))
      for line in ["f({a},{b})", "{a};{b}", "f({a}) * f({b})", "t[{a}] - t[{b}]", "x = {a} y={b}"] {
        expect joined_names(line) == [first, second]
      }
    }
  }
}

test "signs, casts and quotes don't split a variable part" {
  variable = each(
    "- n",
    "n - -1",
    "n * - 1",
    "n * +1",
    "(int)t % 2",
    "anim->frame - 1",
    `order[order[count(text, ")")]]`,
    `count(text, "\"") - 1`,
    `text.replace(/['"]/g, "")`,
  )
  join = each("..", "+")
  expect joined_names("load(\"run_\" {join} {variable} {join} \".png\")") == [`run_{}.png`]
}

test "arithmetic doesn't run on into a comment or another name" {
  line = each(
    `"sfx/" .. n - 1 -- dir .. "/sky.png"`,
    `"sfx/" + n - 1 /* dir + "/sky.png" */`,
    `"sfx/" + n // + "/sky.png"`,
    `x and "sfx/" .. n - 1 or dir .. "/sky.png"`,
    `a="sfx/"..(n-1)b=dir.."/sky.png"`,
  )
  expect joined_names(line) == [`sfx/{}`, `{}/sky.png`]
}

expect joined_names(`"sfx/" + n - 1 // "run_" + n`) == [`sfx/{}`, `run_{}`]
expect joined_names(`x ? "sfx/" + n - 1:"run_" + n`) == [`sfx/{}`, `run_{}`]
expect joined_names(`"run_" .. n - 1 .. k % 2 .. ".png"`) == [`run_{}{}.png`]

test "a name inside another one's variable part is found too" {
  outer = each("f(X)", "(X)", "n - f(X)", "f(1, X)*2", "t[X] % 2", "n * f(X,")
  expect joined_names(`"got " .. ` + outer.replace("X", `"run_" .. n % 2 .. ".png"`))
    == [`got {}`, `run_{}.png`]
}

test "one that begins with a variable part is only found inside a number" {
  expect joined_names(`"sfx/" .. n % width(dir .. "/sky.png")`) == [`sfx/{}`, `{}/sky.png`]
  expect joined_names("\"art/\" + {each("", "lower", "a + lower", "a->lower")}(name + \".png\")")
    == [`art/{}`]
}
