// Which names in a file count, and what they bring in. Joined names are in joins.tests.
import server/scenarios { CommandResult, main_host, read_file, run_command, write_file }
import ../main { add_files, demo, with_files, with_game, with_script }

test "a name that matches nothing is a warning" with scenarios {
  with_game(() => {
    write_file("game/w1/2.lvl", "exit 3.lvl")
    expect run_command("list plan game")
      == CommandResult { stdout: demo, stderr: "w1/2.lvl:1: warning: \"3.lvl\" matches no file\n" }
  })
}

test "a name counts when its quotes or its letters are escaped" with scenarios {
  (line, file) = each(
    (`<property value="show(&quot;title.png&quot;)"/>`, "title.png"),
    (`<property value='show(&apos;title.png&apos;)'/>`, "title.png"),
    (`<music>sfx/r&amp;b.wav</music>`, "sfx/r&b.wav"),
    (`<sound source="sfx/caf&#233;.wav"/>`, "sfx/café.wav"),
    (`play('sfx/king\'s hall.wav')`, "sfx/king's hall.wav"),
  )

  with_script(line, () => {
    write_file("game/{file}", "x")
    expect run_command("list plan game") == CommandResult { stdout: "hero/hero.script\n{file}\n" }
  })
}

test "a chain shows a name with XML's escapes undone, and its backslashes kept" with scenarios {
  map = """
    <image source="art\\tiles.png"/>
    <property value="play(&quot;res://sfx/r&amp;b.ogg&quot;)"/>
    """

  with_files("start map.tmx\n", [("map.tmx", map)], () => {
    add_files(["art/tiles.png", "sfx/r&b.ogg", "sfx/old.ogg"])
    expect run_command("why plan game") == CommandResult {
      stdout: """
        art/tiles.png is reached:
          start at map.tmx
          map.tmx:1: "art\\tiles.png" -> art/tiles.png
        map.tmx is reached:
          start at map.tmx
        sfx/r&b.ogg is reached:
          start at map.tmx
          map.tmx:2: "res://sfx/r&b.ogg" -> sfx/r&b.ogg

        """,
    }
  })
}

test "a name counts at the end of a sentence, after a comment's dashes or beside a line break"
    with scenarios {
  line = each(
    "# The menu needs title.png.",
    "--title.png",
    `{"enter": "show title.png\nwait 2"}`,
    `{"enter": "wait 2\ntitle.png"}`,
  )

  with_script(line, () => {
    expect run_command("list plan game")
      == CommandResult { stdout: "hero/hero.script\ntitle.png\n" }
  })
}

test "a name that a file has is a pattern too" with scenarios {
  with_files(
    "start 1.lvl\n",
    [
      ("1.lvl", `"chars/$Hero.png"`),
      ("chars/$Hero.png", "x"),
      ("chars/boss.png", "x"),
      ("title.png", "x"),
    ],
    () => {
      expect run_command("list plan game")
        == CommandResult { stdout: "1.lvl\nchars/$Hero.png\nchars/boss.png\n" }
    },
  )
}

test "a level that ends in a zero byte is searched, and copied exactly" with scenarios {
  level = "tiles map.bin\nhero art/hero.png\0"
  with_files(
    "start 1.lvl\n",
    [
      ("1.lvl", level),
      ("map.bin", "art/boss.png\n\0end\0"),
      ("art/hero.png", "x"),
      ("art/boss.png", "x"),
    ],
    () => {
      expect run_command("list plan game")
        == CommandResult { stdout: "1.lvl\nart/hero.png\nmap.bin\n" }
      expect run_command("export plan game demo").exit_code == 0
      expect read_file("demo/1.lvl") == level
    },
  )
}

test "a level that ends in zero bytes can lead to a forbidden file" with scenarios {
  with_files(
    "start 1.lvl\nforbid w2\n",
    [("1.lvl", "exit w2/1.lvl\n\0\0\0"), ("w2/1.lvl", "x")],
    () => {
      export = run_command("export plan game demo")
      expect export.exit_code == 1 and export.stdout == ""
      expect export.stderr.contains("w2/1.lvl is forbidden")
    },
  )
}

// A game whose script finds its files below a variable.
fn with_root(plan_text: Str, line: Str, scene: fn()) {
  with_files(
    plan_text,
    [
      ("scripts/hero.lua", line),
      ("art/run_1.png", "x"),
      ("art/run_2.png", "x"),
      ("art/boss.png", "x"),
      ("w2/1.lvl", "x"),
    ],
    scene,
  )
}

test "a variable that begins a name may stand for the top of the assets" with scenarios {
  line = each(`load(ROOT .. "/art/run_" .. n .. ".png")`, `load("{root}/art/run_%d.png")`)
  with_root("start scripts/hero.lua\nforbid w2\n", line, () => {
    expect run_command("list plan game")
      == CommandResult { stdout: "art/run_1.png\nart/run_2.png\nscripts/hero.lua\n" }
  })
}

test "a forbidden file below a leading variable stops the export" with scenarios {
  with_root("start scripts/hero.lua\nforbid w2\n", `go("{root}/w2/1.lvl")`, () => {
    export = run_command("export plan game demo")
    expect export.exit_code == 1 and export.stdout == ""
    expect export.stderr.contains("w2/1.lvl is forbidden")
  })
}

test "a chain shows a leading variable as it was written" with scenarios {
  with_root("start scripts/hero.lua\n", `load("{root}/art/run_%d.png")`, () => {
    expect run_command("why plan game art/run_2.png art/boss.png") == CommandResult {
      exit_code: 1,
      stdout: """
        art/run_2.png is reached:
          start at scripts/hero.lua
          scripts/hero.lua:1: "\{root}/art/run_%d.png" -> art/run_2.png
        art/boss.png stays behind: no start leads to it

        """,
    }
  })
}

test "only a reference's whole first folder may be a dot, and only if it's any text"
    with scenarios {
  with_files(
    "start */menu.lvl\n",
    [("ui/menu.lvl", "\"\{world}/boss.lvl\"\n\"%d/sky.png\"\n\"w\{n}/sea.png\"\n")],
    () => {
      add_files([
        "menu.lvl", "boss.lvl", "ui/boss.lvl", "w1/boss.lvl", "w1/deep/boss.lvl", "sky.png",
        "1/sky.png", "sea.png", "w1/sea.png",
      ])

      expect run_command("list plan game") == CommandResult {
        stdout: "1/sky.png\nboss.lvl\nui/boss.lvl\nui/menu.lvl\nw1/boss.lvl\nw1/sea.png\n",
      }

      expect run_command("why plan game */menu.lvl")
        == CommandResult { stdout: "ui/menu.lvl is reached:\n  start at ui/menu.lvl\n" }
    },
  )
}

test "a name that climbs doesn't hide the names before it in a string" with scenarios {
  level = """
    layers="sky.png, ../../art/hills.png"
    frames="bg_%d.png, ../../art/run_%d.png"
    """

  with_files("start levels/w1/1.lvl\n", [("levels/w1/1.lvl", level)], () => {
    add_files(["levels/w1/sky.png", "levels/w1/bg_1.png", "levels/w1/bg_old.png"])
    add_files(["art/hills.png", "art/run_2.png"])
    expect run_command("list plan game") == CommandResult {
      stdout: "art/hills.png\nart/run_2.png\nlevels/w1/1.lvl\nlevels/w1/bg_1.png\nlevels/w1/sky.png\n",
    }
  })
}

test "a forbidden file stops the export, even if a name that climbs follows it" with scenarios {
  with_files(
    "start levels/w1/1.lvl\nforbid levels/w1/secret.lvl\n",
    [
      ("levels/w1/1.lvl", `on_enter="goto secret.lvl; show ../../art/hills.png"`),
      ("levels/w1/secret.lvl", "SECRET\n"),
      ("art/hills.png", "HILLS"),
    ],
    () => {
      export = run_command("export plan game out")
      expect export.exit_code == 1 and export.stdout == ""
      expect export.stderr.contains(`levels/w1/1.lvl:1: "secret.lvl" -> levels/w1/secret.lvl`)
    },
  )
}

test "a name in a locked folder doesn't hide the names after it in a string" with scenarios {
  level = "preload=\"music/a.ogg{each(", ", `\n`)}art/sky.png\""
  files = [("1.lvl", level[..]), ("music/a.ogg", "x"), ("art/sky.png", "x")]
  with_files("start 1.lvl\nshut 1.lvl -> music\n", files, () => {
    main_host().edit_disk((edit disk) => disk.denied.push("game/music"))
    expect run_command("list plan game") == CommandResult { stdout: "1.lvl\nart/sky.png\n" }
  })
}

// A game whose names with spaces have words that name other files.
fn with_bosses(plan_text: Str, level: Str, scene: fn()) {
  with_files(plan_text, [("1.lvl", level)], () => {
    add_files(["mini boss.lvl", "boss.lvl", "2.lvl", "art/big 1.png", "logo.png"])

    scene()
  })
}

test "a name with a space stays whole" with scenarios {
  with_bosses("start 1.lvl\nforbid boss.lvl\n", `next "mini boss.lvl" "art/big {n}.png"`, () => {
    expect run_command("list plan game")
      == CommandResult { stdout: "1.lvl\nart/big 1.png\nmini boss.lvl\n" }
  })
}

test "a plain word counts in a string that only matches as a pattern" with scenarios {
  with_bosses("start 1.lvl\n", `run("{verb} boss.lvl")`, () => {
    expect run_command("list plan game")
      == CommandResult { stdout: "1.lvl\nboss.lvl\nmini boss.lvl\n" }
  })
}
