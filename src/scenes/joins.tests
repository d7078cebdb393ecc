// Names that a script joins together, or fills in with an expression.
import server/scenarios { CommandResult, run_command, write_file }
import ../main { add_files, with_files, with_script }

const frames = "hero/run_0.png\nhero/run_1.png\n"

test "a name with arithmetic in it brings in just what it could spell" with scenarios {
  (line, files) = each(
    (`load("run_" .. frame % 2 .. ".png")`, "{frames}"),
    (`load("worlds/w" .. n - 1 .. "/sky.png")`, "worlds/w1/sky.png\nworlds/w2/sky.png\n"),
    (
      `play("run_" .. t // 8 .. ".png", "sfx/step" .. 2 ^ k - 1 .. ".wav")`,
      "{frames}sfx/step1.wav\n",
    ),
    (`sound = "sfx/step" .. i - 1 picture = "run_" .. i % 2 .. ".png"`, "{frames}sfx/step1.wav\n"),
  )

  with_script(line, () => {
    expect run_command("list plan game") == CommandResult { stdout: "hero/hero.script\n{files}" }
  })
}

test "a forbidden file that arithmetic can't spell doesn't stop the export" with scenarios {
  with_script(`load("hero/run_" + floor(t) / 100 % 2 + ".png");`, () => {
    write_file("plan", "start hero/hero.script\nforbid hero/secret_boss.png\n")
    expect run_command("export plan game demo")
      == CommandResult { stdout: "Exported 3 files, and left 8 behind.\n" }
  })
}

test "a forbidden file that arithmetic could spell stops the export" with scenarios {
  with_script(`load("worlds/w" + n * 2 + "/sky.png")`, () => {
    write_file("plan", "start hero/hero.script\nforbid worlds/w2\n")
    expect run_command("export plan game demo") == CommandResult {
      exit_code: 1,
      stderr: """
        worlds/w2/sky.png is forbidden, but is reached:
          start at hero/hero.script
          hero/hero.script:1: "worlds/w\{}/sky.png" -> worlds/w2/sky.png
        aboard: nothing was exported

        """,
    }
  })
}

test "a chain shows arithmetic as one variable part" with scenarios {
  with_script(`load("run_" .. frame % 2 .. ".png")`, () => {
    expect run_command("why plan game hero/run_1.png title.png") == CommandResult {
      exit_code: 1,
      stdout: """
        hero/run_1.png is reached:
          start at hero/hero.script
          hero/hero.script:1: "run_\{}.png" -> hero/run_1.png
        title.png stays behind: no start leads to it

        """,
    }
  })
}

test "a join is followed inside another string, or after a stray quote" with scenarios {
  line = each(
    `<property name="enter" value="load('run_' .. n .. '.png')"/>`,
    `{"enter": "load(\"run_\" + n + \".png\")"}`,
    `print("5\" disk"); load("run_" .. n .. ".png")`,
    `s = s.replace(/"/g, ""); load("run_" + n + ".png")`,
    `load(r'run_' + str(n) + '.png')`,
    `load("hero/" + f"run_{n}.png")`,
  )

  with_script(line, () => {
    expect run_command("list plan game") == CommandResult { stdout: "hero/hero.script\n{frames}" }
  })
}

test "a joined name counts when it's only part of what's joined" with scenarios {
  line = each(`html = '<img src="run_' + n + '.png">'`, `send("show run_" .. n .. ".png now")`)
  with_script(line, () => {
    expect run_command("list plan game") == CommandResult { stdout: "hero/hero.script\n{frames}" }
  })
}

test "a variable part in braces may have a string in it" with scenarios {
  line =
    each("load(`run_$\{n.toString().padStart(2, \"0\")}.png`)", `load("run_#{hero["frame"]}.png")`)
  with_script(line, () => {
    expect run_command("list plan game") == CommandResult { stdout: "hero/hero.script\n{frames}" }
  })
}

test "a pattern counts if its only slash is in the ../ that begins it" with scenarios {
  with_script(`load("../title" .. suffix)`, () => {
    expect run_command("list plan game")
      == CommandResult { stdout: "hero/hero.script\ntitle.png\n" }
  })
}

test "a forbidden file stops the export, even if text follows its joined name" with scenarios {
  files = [("w1/1.lvl", `goto(world .. "/1.lvl#start")`), ("w2/1.lvl", "LAVA\n")]
  with_files("start w1/1.lvl\nforbid w2\n", files, () => {
    export = run_command("export plan game out")
    expect export.exit_code == 1 and export.stdout == ""
    expect export.stderr.contains(`w1/1.lvl:1: "{}/1.lvl" -> w2/1.lvl`)
  })
}

test "a joined name ships with no warning, even if text follows it" with scenarios {
  files = [
    ("main.js", `load(root + "/art/run_" + n + ".png?v=" + v)`),
    ("log.lua", `out:write("art/jump_" .. n .. ".png\n")`),
  ]

  with_files("start main.js\nstart log.lua\n", files, () => {
    add_files(["art/run_1.png", "art/jump_1.png", "art/swim_1.png", "logo.png"])

    expect run_command("list plan game")
      == CommandResult { stdout: "art/jump_1.png\nart/run_1.png\nlog.lua\nmain.js\n" }
  })
}

test "a join's strings may cut a name in two, or be whole names themselves" with scenarios {
  script = """
    show("art/hi" .. "lls.png#top")
    say("go " .. "mini boss.lvl")
    layers = "sky.png" + run_%d.png
    load("rnu_" .. n .. ".png")
    """

  with_files("start 1.lua\nforbid boss.lvl\n", [("1.lua", script)], () => {
    add_files(["art/hills.png", "mini boss.lvl", "boss.lvl", "sky.png", "run_1.png", "run_x.png"])
    expect run_command("list plan game") == CommandResult {
      stdout: "1.lua\nart/hills.png\nmini boss.lvl\nrun_1.png\nsky.png\n",
      stderr: "1.lua:4: warning: \"rnu_\{}.png\" matches no file\n",
    }
  })
}

test "a misspelled join gets a warning, even after one that matches" with scenarios {
  with_script("load(\"run_\" .. n .. \".png\")\nload(\"rnu_\" .. n .. \".png\")", () => {
    expect run_command("list plan game") == CommandResult {
      stdout: "hero/hero.script\n{frames}",
      stderr: "hero/hero.script:2: warning: \"rnu_\{}.png\" matches no file\n",
    }
  })
}

test "a join that's known only by its extension gets a warning" with scenarios {
  with_files(
    "start hero/h.cpp\n",
    [
      ("hero/h.cpp", `load(string("art/run_") + n + ".png");`),
      ("art/run_1.png", "x"),
      ("hero/secret.png", "x"),
      ("title.png", "x"),
    ],
    () => {
      expect run_command("list plan game") == CommandResult {
        stdout: "hero/h.cpp\nhero/secret.png\ntitle.png\n",
        stderr: """
          hero/h.cpp:1: warning: "\{}.png" is known only by its extension
          hero/h.cpp:1: warning: "art/run_" matches no file

          """,
      }
    },
  )
}

// Each line, and the name in it that deserves a warning for having only an extension.
table Load     | text: Str                      | vague: Str {
  plain_join   | `load(name .. ".png")`         | `{}.png`
  in_call      | `string("run_") + n + ".png"`  | `{}.png`
  after_method | `"run_{}".format(n) + ".png"`  | `{}.png`
  second_line  | `  .. ".png"`                  | `{}.png`
  arithmetic   | `load(n % 2 + "." + "png")`    | `{}.png`
  in_json      | `{"enter": "f(n + \".png\")"}` | `{}.png`
  sound        | `play(name + ".wav")`          | `{}.wav`
  two_parts    | `"" .. a .. b .. ".png"`       | `{}{}.png`
  suffix       | `name .. ".png" .. suffix`     | `{}.png{}`
  star_join    | `name .. "*.png"`              | `{}*.png`
  star         | `"*.png"`                      | ""
  braces       | `"{name}.png"`                 | ""
  bare_braces  | `"{}.png"`                     | ""
  has_start    | `"ti" .. n .. ".png"`          | ""
  has_ending   | `n .. "le.png"`                | ""
  has_folder   | `"art/" .. n .. ".png"`        | ""
  two_dots     | `n .. ".old.png"`              | ""
  no_match     | `n .. ".ogg"`                  | ""
}

test "each script gets one warning for each join that's only an extension, at its first line" (
  scripts: [List<Load>; 2],
) with scenarios {
  with_files("start *.lua", [], () => {
    add_files(["title.png", "title.old.png", "jump.wav", "art/run_1.png"])

    var expected = ""
    for number, loads in scripts {
      write_file("game/{number}.lua", loads.map(load => load.text).join("\n"))
      for index, load in loads {
        if load.vague.is_empty() or loads[..index].any(other => other.vague == load.vague) {
          continue
        }

        place = "{number}.lua:{index + 1}"
        expected.add("{place}: warning: \"{load.vague}\" is known only by its extension\n")
      }
    }

    answer = run_command("list plan game")
    expect answer.exit_code == 0 and answer.stderr == expected
  })
}
