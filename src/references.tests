import ./catalogs { catalog_of }
import ./containers { Container }
import ./formulas { Formula, Joiner }
import ./games { Climb, Level, Mention, all_names }

// Each file and each warning has its line's number before it, as in "2 sky.png".
data Outcome { files: List<Text> = [], warnings: List<Text> = [] }

// Reads the text as if it were in the first of these files.
fn outcome_among(names: [Str], text: Str) -> Outcome {
  catalog = catalog_of(names)
  holder = catalog.file_named(names[0]) else panic("the first name is a file's")
  var resolver = Resolver(catalog)
  files = resolver.references_in(holder, text).flat_map(reference => {
    reference.targets.map(file => "{reference.line} {catalog.name_of(file)}")
  })

  Outcome { files, warnings: resolver.warner.warnings.map(name => "{name.line} {name.spelling}") }
}

// Reads the text as if it were in art/a.sprite.
fn outcome(text: Str) -> Outcome {
  outcome_among(
    ["art/a.sprite", "art/run_1.png", "art/run_x.png", "art/sky.png", "lib.so.1", "sky.png"],
    text,
  )
}

test "a name that could mean two files refers to both, from its first line" {
  expect outcome("\nsky.png\nsky.png") == Outcome { files: ["2 sky.png", "2 art/sky.png"] }
}

expect outcome("run_%d.png") == Outcome { files: ["1 art/run_1.png"] }
expect outcome(`"art/run_{n}.png"`) == Outcome { files: ["1 art/run_1.png", "1 art/run_x.png"] }

test "a name that looks like an asset's is reported once if nothing matches" {
  name = each("gone.png", "Sky.PNG", "art/run_", "walk_%d.png", "../../sky.png")
  expect outcome("a\n\"{name}\"\n{name}") == Outcome { warnings: ["2 {name}"] }
}

test "other text is passed over" {
  expect outcome(`player.x = 0.1 * w/h "%s" "" art http://example.com/a.png`) == Outcome {}
}

test "a joined name is followed, and its pieces aren't reported" {
  expect outcome(`"art/run_" .. n .. ".png"`)
    == Outcome { files: ["1 art/run_1.png", "1 art/run_x.png"] }
}

test "arithmetic in a joined name isn't taken for a pattern or a missing file" {
  variable = each("(n)*y.png", "n %sy.png", "art/2", "self.png - 1")
  expect outcome("\"run_\" .. {variable} .. \".png\"")
    == Outcome { files: ["1 art/run_1.png", "1 art/run_x.png"] }
}

test "any arithmetic brings in the same files as a plain word, with no warning" (
  formula: Formula,
  joiner: Joiner,
) {
  source = formula.source()
  frames = Outcome { files: ["1 art/run_1.png", "1 art/run_x.png"] }
  expect outcome(joiner.source(`{}_1.png`, source)) == Outcome { files: ["1 art/run_1.png"] }
  expect outcome(joiner.source(`run_{}.png`, source)) == frames
  expect outcome("root .. {joiner.source(`/art/run_{}.png`, source)}") == frames

  // At the end of a name, // may begin a comment, whose words have to count.
  if not source.contains("//") {
    expect outcome(joiner.source(`art/run_{}`, source)) == frames
  }
}

test "a pattern or a missing file beside a joined name still counts" {
  line = each(
    `"art/s" + n // X`,
    `"art/s" .. n - 1 -- X`,
    `"art/s" .. n-- X`,
    `"art/s" + n # X`,
    `"art/s" + f(/* X */ n) + ".png"`,
    `"art/s" + n * f("X") + ".png"`,
    `"art/s" + n (see X)`,
    `X n - 1 .. "/sky.png"`,
    `"sky.png" + X`,
    `X + "sky.png"`,
    `X + "/art/sky.png"`,
    `root + "/art/s" + n + ".png" + X`,
  )
  pattern = each("art/run_%d.png", "run_*.png", "art/**", "r*1.png")
  expect outcome(line.replace("X", pattern)).files.has("1 art/run_1.png")
  expect outcome(line.replace("X", "gone.png")).warnings == ["1 gone.png"]
}

test "what's arithmetic on one line can be a pattern on the next" {
  expect outcome("\"art/s\" .. r*x.png\nr*x.png")
    == Outcome { files: ["1 art/sky.png", "2 art/run_x.png"] }
}

test "a word in arithmetic counts if it's a file's exact name" {
  expect outcome(`"art/s" .. n - art/run_1.png`)
    == Outcome { files: ["1 art/sky.png", "1 art/run_1.png"] }
}

const noise: List<Text> = [
  "\"",
  "'",
  `{`,
  "}",
  "(",
  ")",
  "+",
  "..",
  `\`,
  "u",
  "%",
  "$",
  "#",
  "é",
  " ",
  "&",
  "\r",
]

test "no punctuation around a name hides it" (before: List<u8>, after: List<u8>) {
  left = before.map(pick => noise[pick % noise.size]).join("")
  right = after.map(pick => noise[pick % noise.size]).join("")
  expect outcome("{left} run_1.png {right}").files.has("1 art/run_1.png")
}

test "every short name leads to just what the model says, from any folder" {
  catalog = catalog_of(Level.all.map(level => level.path))
  climb = each(Climb.all)

  // One resolver reads them all, so that it answers from its cache too.
  var resolver = Resolver(catalog)
  for from in [Level.top_1, :a_1, :a_deep_1, :b_boss] {
    for name in all_names() {
      mention = Mention { climb, name, style: :bare }
      found = resolver.references_in(Int(from), mention.text())
      targets = Level.all.filter(to => found.any(reference => reference.targets.has(Int(to))))
      expect (from, name, targets) == (from, name, Level.all.filter(to => mention.leads(from, to)))
    }
  }
}

table Letter | text: Str {
  plain      | "a"
  space      | " "
  accent     | "é"
  ampersand  | "&"
  apostrophe | "'"
  bracket    | "("
  less       | "<"
}

test "a quoted name is found whatever its letters, and however its level escapes them" (
  letters: List<Letter>,
  is_single_quoted: Bool,
) {
  name = "x{letters.map(letter => letter.text).join("")}.png"
  quoted = if is_single_quoted { "'{name.replace("'", `\'`)}'" } else { "\"{name}\"" }
  catalog = catalog_of(["level", name])
  for container in Container.all {
    var resolver = Resolver(catalog)
    found = resolver.references_in(0, container.holding("show({quoted}, 2)"))
    expect (container, found.any(reference => reference.targets.has(1))) == (container, true)
    expect resolver.warner.warnings.is_empty()
  }
}

test "XML's escapes are undone inside either kind of quote" {
  (spelling, name) =
    each(("r&amp;b.ogg", "r&b.ogg"), ("king&apos;s &#39;hall.lvl", "king's 'hall.lvl"))
  quote = each(`"`, "'")
  catalog = catalog_of(["a", name])
  var resolver = Resolver(catalog)
  found = resolver.references_in(0, "<file source={quote}{spelling}{quote}/>")
  expect found.map(reference => reference.spelling) == [name] and found[0].targets.has(1)
}

// What may come before a name on its line. None of it names a file.
table Neighbor  | text: Str {
  call          | `say("hi"); `
  escaped_quote | `say("5\" disk"); `
  escaped_slash | `top = "C:\\"; `
  raw_slash     | `say(@"C:\"); `
  expression    | `s.replace(/"/g, ""); `
  apostrophe    | "/* it's */ "
  decade        | "/* the '90s */ "
  plus_sign     | `say("a", "+"); `
  dots          | `say("wait...", "../up"); `
  other_join    | `say("got " + n + "!"); `
}

table Prefix | text: Str {
  plain      | ""
  raw        | "r"
  format     | "f"
  verbatim   | "@"
}

test "a join brings in the same files wherever on a line it is, and however it's quoted" (
  neighbors: List<Neighbor>,
  formula: Formula,
  joiner: Joiner,
  prefix: Prefix,
  is_single_quoted: Bool,
  container: Container,
) {
  for name in [`run_{}.png`, `../art/run_{}.png`, `art/run_{}`, `{}_1.png`] {
    // At the end of a name, // may begin a comment, whose words have to count.
    if name.ends_with(`{}`) and formula.source().contains("//") { continue }
    join = joiner.source(name, formula.source(), prefix.text)
    var script = "{neighbors.map(neighbor => neighbor.text).join("")}load({join}, \"x\")"
    if is_single_quoted { script = script.replace("\"", "'") }
    expect Set.of(outcome(container.holding(script)).files) == Set.of(outcome("\"{name}\"").files)
  }
}

// Many of these share a piece or a word.
table Use          | text: Str                       | missing: List<Text> {
  good_name        | "sky.png"                       | []
  bad_name         | "gone.png"                      | ["gone.png"]
  bad_extension    | ".png"                          | [".png"]
  bad_field        | "y.png"                         | ["y.png"]
  good_join        | `"run_" .. n .. ".png"`         | []
  good_arithmetic  | `"run_" .. y.png - 1 .. ".png"` | []
  good_folder_join | `"art/run_" + n`                | []
  good_piece       | `root + "/art/sky.png"`         | []
  bad_join         | `"rnu_" .. n .. ".png"`         | [`rnu_{}.png`]
  other_bad_join   | `"walk_" + n + ".png"`          | [`walk_{}.png`]
  bad_folder_join  | `"art/walk_" + n`               | [`art/walk_{}`]
}

test "each missing name gets one warning, at its first line, whatever came before it" (
  uses: List<Use>,
) {
  var expected = List<Text>()
  for index, use in uses {
    if uses[..index].has(use) { continue }
    for name in use.missing { expected.push("{index + 1} {name}") }
  }

  expect outcome(uses.map(use => use.text).join("\n")).warnings == expected
}

test "a join brings in the same files as one string does, whatever text is around its name" (
  formula: Formula,
  joiner: Joiner,
) {
  for around in ["show X", "X, 2", "<img src='X'>", "url(X)", "X sky.png", `frame {}: X`] {
    text = around.replace("X", `run_{}.png`)
    joined = outcome(joiner.source(text, formula.source()))
    expect Set.of(joined.files) == Set.of(outcome("\"{text}\"").files)
    expect joined.warnings.is_empty()
  }
}

expect outcome(`error("can't load " .. name .. ".png")`).files.is_empty()
expect outcome(`"gone.png, run_" .. n .. ".png"`).warnings == ["1 gone.png"]

test "any expression in braces is one variable part, and the names in it count too" (
  formula: Formula,
) {
  for template in ["`run_$\{X}.png`", `"run_#{X}.png"`, `f'run_{X}.png'`, `run_{{ X }}.png`] {
    for expression in [formula.source(), `a ? "1" : "x"`, `pick("lib.so.1")`, `pick('lib.so.1')`] {
      files = outcome(template.replace("X", expression)).files
      expect files.has("1 art/run_1.png") and files.has("1 art/run_x.png")
      expect files.has("1 lib.so.1") == expression.contains("lib.so.1")
    }
  }
}

test "what ordinary text puts right beside a name doesn't hide it, or change its warning" {
  before = each("", "# ", "#", "--", "---", "//", "(", "a,", `a\n`, `a\r\n\t`, `sky.png\n`)
  after = each("", ".", ". A", "...", ").", "!", `\n`, `\r\na`, `\ta`, `.\nA`)
  name = each("art/run_1.png", "run_%d.png", "art/run_*")
  found = outcome("{before}{name}{after}")
  expect found.files.has("1 art/run_1.png") and found.warnings.is_empty()
  expect outcome("{before}art/gone.png{after}").warnings.size == 1
}

// The \r here is no line break, since the whole word names a file.
expect outcome(`art\run_1.png`) == Outcome { files: ["1 art/run_1.png"] }
expect outcome(`art\run_2.png`) == Outcome { warnings: [`1 art\run_2.png`] }

// This runs out of time if each level's words cost a pass over the catalog.
test "a level's words that match nothing cost little in a large game" {
  levels = 5000
  names = List.filled_by(50_000, n => if n < levels { "a/{n}.lvl" } else { "art/{n}.png" })
  catalog = catalog_of(names.map(name => name[..]))
  var resolver = Resolver(catalog)
  for level in 0..levels {
    expect resolver.references_in(level, `a = "" .. 1 / 2, {who}_run.png, name .. ".ogg"`)
      .is_empty()
  }
}

// Reads one line as if it were in levels/w1/1.lvl. Nobody can see into music. The names come in
// sorted order, with no line's number, and each file comes once.
fn outcome_in_level(line: Str, more_names: [Str] = ["music/"]) -> Outcome {
  names: List<Str> = [
    "levels/w1/1.lvl", "levels/w1/sky.png", "levels/w1/bg_1.png", "levels/w2/1.lvl",
    "art/hills.png", "art/run_1.png", "logo.png",
  ]

  found = outcome_among(names + more_names, line)
  Outcome { files: unnumbered(Set.of(found.files).keys()), warnings: unnumbered(found.warnings) }
}

fn unnumbered(entries: [Text]) -> List<Text> {
  entries.map(entry => "{entry.trim_prefix("1 ")}").sorted()
}

// What each word means in that level is worked out by hand.
table Word     | text: Str               | means: List<Text>      | is_variable: Bool {
  beside       | "sky.png"               | ["levels/w1/sky.png"]  | false
  at_top       | "logo.png"              | ["logo.png"]           | false
  in_folder    | "art/hills.png"         | ["art/hills.png"]      | false
  up           | "../w2/1.lvl"           | ["levels/w2/1.lvl"]    | false
  up_twice     | "../../art/hills.png"   | ["art/hills.png"]      | false
  down_and_up  | "art/../logo.png"       | ["logo.png"]           | false
  far_up       | "art/../../../logo.png" | ["logo.png"]           | false
  unseen       | "music/a.ogg"           | ["music"]              | false
  unseen_above | "../../music/a.ogg"     | ["music"]              | false
  command      | "show"                  | []                     | false
  missing      | "gone.png"              | []                     | false
  frames       | "bg_%d.png"             | ["levels/w1/bg_1.png"] | true
  frames_above | `../../art/run_{n}.png` | ["art/run_1.png"]      | true
  maybe_unseen | `{dir}/a.ogg`           | ["music"]              | true
  variable     | `{verb}`                | []                     | true
}

table Gap   | text: Str {
  space     | " "
  comma     | ", "
  semicolon | ";"
  bar       | "|"
  new_line  | `\n`
  tab       | `\t`
}

test "each word of a string counts, whatever the others are and however they're parted" {
  gap = each(Gap.all)
  first = each(Word.all)
  for second in Word.all {
    for third in Word.all {
      words = [first, second, third]
      string = "\"{words.map(word => word.text).join(gap.text)}\""
      found = outcome_in_level(string).files
      lost = words.flat_map(word => word.means).filter(name => not found.has(name))
      expect (string, lost) == (string, [])
    }
  }
}

test "a string that matches as a pattern brings in its matches, and what its plain words name" {
  word = each(Word.all.filter(word => not word.is_variable and not word.text.contains("..")))
  gap = each(" ", ", ", ";")
  (before, after) = each(("X", ""), ("", "X"), ("X", "X.png"))
  spelled = "{before}{gap}{word.text}{gap}{after}".trim_chars(ascii_set(" ,;"))
  if not spelled.has('.') { return }  // Only a dot or a slash makes a pattern.
  name = spelled.replace("X", "7")
  found = outcome_in_level("\"{spelled.replace("X", each(`{n}`, "%d", "*"))}\"", [name, "music/"])
  expect Set.of(found.files) == Set.of([name] + word.means) and found.warnings.is_empty()
}

test "a string that's a file's name brings in just that file, however its path is spelled" {
  name = "mini{each(" ", ", ", ";")}{each("logo.png", "sky.png", "gone.png", "$logo.png")}"
  path = each("", "./", "res://", "../../", "art/../", "old art/../", `old art\..\`)
  expect outcome_in_level("\"{path}{name}\"", [name, "old art/a.png", "music/"])
    == Outcome { files: [name] }
}

test "a string that may be one name in an unseen place gets no warning about its words" {
  name = each("music/main theme.png", `music\track.png`, "music/intro, part 2.png", "music/a.png.")
  expect outcome_in_level("\"{name}\"") == Outcome { files: ["music"] }
}

test "a missing name in a list gets its warning, wherever it is" {
  other = each("music/a.ogg", "../../art/hills.png", "sky.png")
  list = each("{other}, gone.png", "gone.png, {other}")
  expect outcome_in_level("\"{list}\"").warnings == ["gone.png"]
}

// What may follow a name in its string.
table Tail    | text: Str {
  anchor      | "#start"
  query       | `?v={}`
  fixed_query | "?v=1&w=2"
  line_break  | `\n`
  more_lines  | `\r\nwait {}`
  column      | `\t2`
  full_stop   | "."
  sentence    | "... is next"
  number      | ", 2"
  bracket     | ");"
  tag         | "<br>"
  plain_name  | " logo.png"
  climbing    | `, ../../art/run_{}.png`
}

const joined_names: List<Text> = [
  `{}/hills.png`,
  `{}/art/run_{}.png`,
  `{}_1.png`,
  `../{}/1.lvl`,
  `bg_{}.png`,
  `art/run_{}.png`,
  `art/run_{}`,
]

test "whatever follows a joined name, it brings in what it does when written out" (joiner: Joiner) {
  name = each(joined_names)
  unseen = each<List<Str>>([], ["music/"])
  for tail in Tail.all {
    text = name + tail.text
    written = outcome_in_level("\"{text}\"", unseen)
    expect outcome_in_level("\"{name}\"", unseen).files.all(file => written.files.has(file))
    expect (text, outcome_in_level(joiner.source(text, "n"), unseen)) == (text, written)
  }
}

test "what follows a joined name never hides it, wherever the join is" (
  name_at: u8,
  tail: Tail,
  neighbors: List<Neighbor>,
  formula: Formula,
  joiner: Joiner,
  is_single_quoted: Bool,
  container: Container,
) {
  name = joined_names[name_at % joined_names.size]
  before = neighbors.map(neighbor => neighbor.text).join("")
  text = name + tail.text
  [written, joined] = ["\"{text}\"", joiner.source(text, formula.source())].map(source => {
    script = "{before}load({source}, \"x\")"
    quoted = if is_single_quoted { script.replace("\"", "'") } else { script }
    outcome_in_level(container.holding(quoted), []).files
  }) else panic("two went in")

  expect written.all(file => joined.has(file))
}

test "a name that's cut between two strings counts, whatever follows it" {
  tail = each(Tail.all).text.replace(`{}`, "1")
  expect outcome_in_level("\"art/hi\" .. \"lls.png{tail}\"").files.has("art/hills.png")
}

test "a pattern that's added to a whole name counts, whatever follows that name" {
  tail = each(Tail.all).text.replace(`{}`, "1")
  line =
    each("bg_%d.png + \"/art/hills.png{tail}\"", "\"art/run_\" + n + \".png{tail} \" + bg_%d.png")
  expect outcome_in_level(line, []).files.has("levels/w1/bg_1.png")
}

test "a name that begins with a variable after other text isn't followed, whatever follows it" (
  joiner: Joiner,
) {
  text = each("show ", `show\n`, "--", "<img src='", `{}.pngs `) + `{}.png`
  found = outcome_in_level(joiner.source(text + each(Tail.all).text.replace("logo.png", "x"), "n"))
  expect not found.files.has("logo.png")
}
