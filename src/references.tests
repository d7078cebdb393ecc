import ./catalogs { catalog_of }
import ./formulas { Formula, Joiner }

data Outcome { files: List<Text> = [], unmatched: List<Text> = [] }

// Reads the text as if it were in art/a.sprite.
fn outcome(text: Str) -> Outcome {
  catalog = catalog_of([
    "art/a.sprite", "art/run_1.png", "art/run_x.png", "art/sky.png", "lib.so.1", "sky.png",
  ])
  var resolver = Resolver(catalog)
  files = resolver.references_in(0, text).flat_map(reference => {
    reference.targets.map(file => "{reference.line} {catalog.name_of(file)}")
  })

  Outcome { files, unmatched: resolver.unmatched.map(name => "{name.line} {name.spelling}") }
}

test "a name that could mean two files refers to both, from its first line" {
  expect outcome("\nsky.png\nsky.png") == Outcome { files: ["2 sky.png", "2 art/sky.png"] }
}

expect outcome("run_%d.png") == Outcome { files: ["1 art/run_1.png"] }
expect outcome(`"art/run_{n}.png"`) == Outcome { files: ["1 art/run_1.png", "1 art/run_x.png"] }

test "a name that looks like an asset's is reported once if nothing matches" {
  name = each("gone.png", "Sky.PNG", "art/run_", "walk_%d.png", "../../sky.png")
  expect outcome("a\n\"{name}\"\n{name}") == Outcome { unmatched: ["2 {name}"] }
}

test "other text is passed over" {
  expect outcome(`player.x = 0.1 * w/h "%s" "" art http://example.com/a.png`) == Outcome {}
}

test "a joined name is followed, and its pieces aren't reported" {
  expect outcome(`"art/run_" .. n .. ".png"`)
    == Outcome { files: ["1 art/run_1.png", "1 art/run_x.png"] }
}

test "arithmetic in a joined name isn't taken for a pattern or a missing file" {
  variable = each("(n)*y.png", "n %sy.png", "art/2", "self.png - 1")
  expect outcome("\"run_\" .. {variable} .. \".png\"")
    == Outcome { files: ["1 art/run_1.png", "1 art/run_x.png"] }
}

const noise: List<Text> = [
  "\"",
  "'",
  `{`,
  "}",
  "(",
  ")",
  "+",
  "..",
  `\`,
  "u",
  "%",
  "$",
  "#",
  "é",
  " ",
  "&",
  "\r",
]

test "no punctuation around a name hides it" (before: List<u8>, after: List<u8>) {
  left = before.map(pick => noise[pick % noise.size]).join("")
  right = after.map(pick => noise[pick % noise.size]).join("")
  expect outcome("{left} run_1.png {right}").files.has("1 art/run_1.png")
}
