// The names that are found in a line, if these are the only ones that name files.
fn found(line: Str, names: [Str]) -> List<Text> {
  var accepted = List<Text>()
  scan_line(line, name => {
    if names.has(name) { accepted.push(name) }
    names.has(name)
  })

  accepted
}

test "names are found in the usual formats" {
  line = each(
    "sprite a.png\tb/c.wav # a comment",
    `{"image":"a.png","sounds":["b/c.wav"]}`,
    `<tile source='a.png'>b/c.wav</tile>`,
    "files=a.png;b/c.wav",
    `frames = {a.png, b/c.wav}`,
    `load{image='a.png', {sound = [[b/c.wav]]}}`,
    `on_enter "show a.png#idle, play b/c.wav"`,
    `"say \"a.png\" \"b/c.wav\""`,
    `it's a.png, isn't it "b/c.wav`,
  )

  expect found(line, ["a.png", "b/c.wav"]) == ["a.png", "b/c.wav"]
}

test "a quoted name is taken whole, whatever quotes come before it" {
  before = each("", "it's ", `"a" `, `5" `, "'x' ", `{`)
  quote = each(`"`, "'", "`")
  expect found("{before}{quote}big boss.png{quote}}", ["big boss.png", "boss.png"])
    == ["big boss.png"]
}

test "each punctuation mark ends a word" {
  mark = each(",", ";", ":", "=", "(", ")", "[", "]", "}", "<", ">", "|", "#", "?", "!", "\r")
  expect found("x{mark}a.png{mark}x", ["a.png"]) == ["a.png"]
}

test "a variable part doesn't end a word" {
  name = each(
    `run_{n:02}.png`,
    `{who}/run_{{ n }}.png`,
    `run_#{n}.png`,
    `run_${a[1]}.png`,
    "run_%02d.png",
  )
  expect found("frames: {name}, 8", [name]) == [name]
}

test "text is told from pictures, and decoded" {
  expect not is_text([0x89, 'P', 'N', 'G', 0, 0])
  expect is_text([]) and is_text([0xff, 0xfe, 'a', 0])
  expect decode([0xff, 0xfe, 'a', 0, 0xe9, 0]) == "aé"
  expect decode([0xfe, 0xff, 0, 'a', 0, 0xe9]) == "aé"
  expect decode([0xef, 0xbb, 0xbf, 'a']) == "a"
}
