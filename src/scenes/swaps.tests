// `swap` lines. test/swaps.sh tries them with links and permissions on a real disk.
import file_details
import io
import server/scenarios { CommandResult, read_file, run_command, write_file }
import ../main { add_files, failure, files_in, with_files }

// A game that has a title picture and a thank-you level for its demo.
fn with_stand_ins(plan_text: Str, scene: fn()) {
  with_files(
    plan_text,
    [
      ("menu.txt", "title ui/title.png\nplay levels/w1/8.lvl\n"),
      ("levels/w1/8.lvl", "art/grass.png\nexit levels/w2/1.lvl\n"),
      ("levels/w2/1.lvl", "LAVA\n"),
      ("art/grass.png", "GRASS"),
      ("ui/title.png", "FULL"),
      ("demo/title.png", "DEMO"),
      ("demo/thanks.lvl", "THANKS\n"),
    ],
    scene,
  )
}

const thanks_plan = """
  start menu.txt
  forbid levels/w2
  swap ui/title.png <- demo/title.png
  swap levels/w2/1.lvl <- demo/thanks.lvl
  """

const thanks_demo = "art/grass.png\nlevels/w1/8.lvl\nlevels/w2/1.lvl\nmenu.txt\nui/title.png\n"

// A game whose level asks for any of the hero's frames.
fn with_frames(plan_text: Str, scene: fn()) {
  with_files(
    plan_text,
    [
      ("1.lvl", "art/hero_%d.png\n"),
      ("art/hero_1.png", "ONE"),
      ("art/hero_2.png", "TWO"),
      ("art/hero_3.png", "THREE"),
      ("art/blank.png", "BLANK"),
      ("my notes.txt", "N\n"),
    ],
    scene,
  )
}

const frames_plan = """
  start 1.lvl
  start my notes.txt
  swap art/hero_3.png <- art/hero_1.png
  swap art/hero_1.png <- art/blank.png
  swap my notes.txt <- art/blank.png
  """

test "mistakes in a swap line" with scenarios {
  not_a_file = "isn't the name of one file in the assets"
  (sides, message) = each<(Str, Text)>(
    ("art/hero_1.png <- art/hero_2.png", `"art/hero_1.png" is already swapped`),
    ("art/hero_*.png <- art/blank.png", "\"art/hero_*.png\" {not_a_file}"),
    ("art/hero_2.png <- art", "\"art\" {not_a_file}"),
    ("<- art/blank.png", "\"\" {not_a_file}"),
    ("art/hero_2.png art/blank.png", "expected swap NAME <- FILE, with two files in the assets"),
  )

  with_frames("start 1.lvl\nswap art/hero_1.png <- art/blank.png\nswap {sides}\n", () => {
    expect run_command(each("list plan game", "why plan game", "export plan game demo"))
      == failure("line 3 of the plan: {message}")
  })
}

test "a file can't stand in for itself, even if it isn't reached" with scenarios {
  files = [("menu.txt", "play\n"), ("ui/title.png", "FULL")]
  with_files("start menu.txt\nswap ui/title.png <- ./ui/title.png\n", files, () => {
    expect run_command(each("list plan game", "why plan game", "export plan game demo"))
      == failure(`line 2 of the plan: "ui/title.png" and its stand-in are the same file`)
  })
}

test "a separate file with equal bytes may be a stand-in" with scenarios {
  files = [
    ("menu.txt", "title ui/title.png\n"),
    ("ui/title.png", "SAME"),
    ("demo/title.png", "SAME"),
  ]
  with_files("start menu.txt\nswap ui/title.png <- demo/title.png\n", files, () => {
    expect run_command("export plan game game/../demo")
      == CommandResult { stdout: "Exported 2 files, and left 1 behind.\n" }
  })
}

test "a stand-in ships under the other file's name, even a forbidden one" with scenarios {
  with_stand_ins(thanks_plan, () => {
    expect run_command("export plan game out")
      == CommandResult { stdout: "Exported 5 files, and left 2 behind.\n" }
    expect files_in("out") == thanks_demo
    expect read_file("out/ui/title.png") == "DEMO" and read_file("game/ui/title.png") == "FULL"
    expect read_file("out/levels/w2/1.lvl") == "THANKS\n"
    expect read_file("out/art/grass.png") == "GRASS"
  })
}

test "a stand-in gives its own bytes even if it's swapped, and may serve several names"
    with scenarios {
  with_frames(frames_plan, () => {
    expect run_command("export plan game out")
      == CommandResult { stdout: "Exported 5 files, and left 1 behind.\n" }
    expect read_file("out/art/hero_3.png") == "ONE" and read_file("out/art/hero_2.png") == "TWO"
    expect read_file("out/art/hero_1.png") == "BLANK" and read_file("out/my notes.txt") == "BLANK"
  })
}

test "a swapped name has its stand-in's references, read from the name's folder" with scenarios {
  with_stand_ins(thanks_plan, () => {
    write_file("game/levels/w2/1.lvl", "art/lava.png art/gone.png")
    write_file("game/demo/thanks.lvl", "THANKS\n../w1/bow.png\ncredits.txt")
    add_files(["art/lava.png", "levels/w1/bow.png", "demo/credits.txt"])

    expect run_command("export plan game out") == CommandResult {
      stdout: "Exported 6 files, and left 4 behind.\n",
      stderr: "levels/w2/1.lvl:3: warning: \"credits.txt\" matches no file\n",
    }

    expect files_in("out") == thanks_demo.replace("8.lvl\n", "8.lvl\nlevels/w1/bow.png\n")
  })
}

test "a stand-in's door to a forbidden file stops the export, unless it's shut at the name"
    with scenarios {
  with_stand_ins("{thanks_plan}\nshut demo -> levels", () => {
    write_file("game/demo/thanks.lvl", "THANKS\nexit 2.lvl")
    write_file("game/levels/w2/2.lvl", "x")
    door = `levels/w2/1.lvl:2: "2.lvl" -> levels/w2/2.lvl`
    expect run_command("list plan game") == CommandResult {
      exit_code: 1,
      stderr: """
        line 5 of the plan: warning: this shuts no door
        levels/w2/2.lvl is forbidden, but is reached:
          start at menu.txt
          menu.txt:2: "levels/w1/8.lvl" -> levels/w1/8.lvl
          levels/w1/8.lvl:2: "levels/w2/1.lvl" -> levels/w2/1.lvl
          {door}

        """,
    }

    write_file("plan", "{thanks_plan}\nshut levels/w2/1.lvl -> levels")
    expect run_command("list plan game --dead-ends") == CommandResult { stdout: "{door}\n" }
  })
}

test "a forbidden stand-in stops the export, even if it's swapped itself" with scenarios {
  stand_in = each("levels/w2/1.lvl", "ui/title.png")
  with_stand_ins("{thanks_plan}\nforbid {stand_in}\nswap art/grass.png <- {stand_in}", () => {
    expect run_command("export plan game out") == CommandResult {
      exit_code: 1,
      stderr: """
        art/grass.png is reached, and swapped for {stand_in}:
          start at menu.txt
          menu.txt:2: "levels/w1/8.lvl" -> levels/w1/8.lvl
          levels/w1/8.lvl:1: "art/grass.png" -> art/grass.png
        But the stand-in {stand_in} is forbidden.
        aboard: nothing was exported

        """,
    }

    expect read_file("out/menu.txt") is none
  })
}

test "a stand-in has to be readable, but the real file doesn't" with scenarios {
  with_stand_ins(thanks_plan, () => {
    game = io.Folder.open_to_edit("game")
    file_details.set_metadata(game, "ui/title.png", mode: 0o000)
    expect run_command("export plan game out").exit_code == 0
    expect read_file("out/ui/title.png") == "DEMO"

    file_details.set_metadata(game, "demo/title.png", mode: 0o000)
    expect run_command("list plan game") == CommandResult {
      exit_code: 1,
      stderr: """
        ui/title.png is reached, and swapped for demo/title.png:
          start at menu.txt
          menu.txt:1: "ui/title.png" -> ui/title.png
        But the stand-in demo/title.png can't be read (game/demo/title.png: access is denied).

        """,
    }
  })
}

test "why says that a name is swapped, and that its stand-in stays behind" with scenarios {
  with_stand_ins(thanks_plan, () => {
    expect run_command("why plan game ui/title.png demo/title.png") == CommandResult {
      exit_code: 1,
      stdout: """
        ui/title.png is reached, and swapped for demo/title.png:
          start at menu.txt
          menu.txt:1: "ui/title.png" -> ui/title.png
        demo/title.png stays behind: no start leads to it

        """,
    }
  })
}

test "list shows each stand-in beside its name, in order of the names" with scenarios {
  with_stand_ins(thanks_plan, () => {
    expect run_command("list plan game") == CommandResult {
      stdout: """
        art/grass.png
        levels/w1/8.lvl
        levels/w2/1.lvl <- demo/thanks.lvl
        menu.txt
        ui/title.png <- demo/title.png

        """,
    }

    expect run_command("list plan game --left-behind")
      == CommandResult { stdout: "demo/thanks.lvl\ndemo/title.png\n" }
  })
}

test "list shows a stand-in that's swapped itself, or serves several names" with scenarios {
  with_frames(frames_plan, () => {
    expect run_command("list plan game") == CommandResult {
      stdout: """
        1.lvl
        art/hero_1.png <- art/blank.png
        art/hero_2.png
        art/hero_3.png <- art/hero_1.png
        my notes.txt <- art/blank.png

        """,
    }
  })
}

const shut_out_plan = """
  start menu.txt
  shut levels/w1 -> levels/w2
  swap levels/w2/1.lvl <- demo/thanks.lvl
  """

test "a swap doesn't bring its name in, and then only gets a warning" with scenarios {
  stderr = "line 3 of the plan: warning: this swaps no file\n"
  with_stand_ins("{shut_out_plan}\n{each("", "forbid demo")}", () => {
    expect run_command("list plan game --dead-ends") == CommandResult {
      stdout: "levels/w1/8.lvl:2: \"levels/w2/1.lvl\" -> levels/w2/1.lvl\n",
      stderr,
    }

    expect run_command("list plan game --left-behind")
      == CommandResult { stdout: "demo/thanks.lvl\ndemo/title.png\nlevels/w2/1.lvl\n", stderr }
    expect run_command("export plan game out") == CommandResult {
      stdout: "Exported 4 files, and left 3 behind.\nThe demo has 1 dead end.\n",
      stderr,
    }

    expect run_command("why plan game").stderr == ""
  })
}
