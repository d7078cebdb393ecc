test "what only looks like one of XML's escapes is left alone" {
  line =
    each("a && b; c", "r&b.ogg", "cut&copy;", "&#;", "&#xd800;", "&#99999999999999999999;", "&")
  expect from_xml(line) == line
}

expect from_xml("&amp;amp; &lt;&#233;&#xE9;&gt; &#34;") == `&amp; <éé> \"`
expect string_at(`'king\'s hall', 'x'`, 0) == Quoted { text: "king's hall", end: 14 }
expect string_at(`"show(\"art\\sky\")"`, 7) == Quoted { text: `art\\sky`, end: 18 }
expect string_at(`"art\"`, 0) is none

expect from_line(`caf\u00e9.png \ud83c\udfb5 \u0027`) == `café.png 🎵 \'`

test "a path's backslashes are left alone" {
  line = each(`art\ui.png`, `art\\u0041.png`, `art\title.png`, `é\u`, `\`)
  expect from_line(line) == line
}
