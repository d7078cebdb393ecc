// `shut` lines, and the dead ends that they leave.
import file_details
import io
import server/scenarios { CommandResult, main_host, read_file, run_command, write_file }
import ../main { failure, files_in, with_files }

// A game whose loader could ask for any world, and whose first world exits to the second.
fn with_worlds(plan_text: Str, scene: fn()) {
  with_files(
    plan_text,
    [
      ("main.lua", "load(\"levels/\" .. world .. \"/1.lvl\")\n"),
      ("levels/w1/1.lvl", "art/grass.png\nexit 8.lvl\n"),
      ("levels/w1/8.lvl", "art/grass.png\nexit levels/w2/1.lvl\n"),
      ("levels/w2/1.lvl", "art/lava.png\nart/grass.png\n"),
      ("levels/w3/1.lvl", "art/ice.png\n"),
      ("art/grass.png", "x"),
      ("art/lava.png", "x"),
      ("art/ice.png", "x"),
      ("art/old.png", "x"),
    ],
    scene,
  )
}

const first_world_plan = """
  start main.lua
  forbid levels/w2
  forbid levels/w3
  shut main.lua -> levels/w2
  shut *.lua -> levels/w3/*.lvl
  shut levels/w1 -> levels/w2
  """

const first_world = "art/grass.png\nlevels/w1/1.lvl\nlevels/w1/8.lvl\nmain.lua\n"

test "mistakes in a shut line" with scenarios {
  (sides, message) = each(
    ("levels/w1 -> levels/w9", `"levels/w9" matches no file`),
    ("levels/w0 -> levels/w2", `"levels/w0" matches no file`),
    ("levels/w1 levels/w2", "expected shut FROM -> TO, with two paths in the assets"),
  )

  with_worlds("start levels/w1/1.lvl\n\nshut {sides}\n", () => {
    expect run_command(each("list plan game", "why plan game", "export plan game demo"))
      == failure("line 3 of the plan: {message}")
  })
}

test "shut doors keep the later worlds out, and the files are copied as they are" with scenarios {
  with_worlds(first_world_plan, () => {
    expect run_command("export plan game demo") == CommandResult {
      stdout: "Exported 4 files, and left 5 behind.\nThe demo has 3 dead ends.\n",
    }

    expect files_in("demo") == first_world
    for name in first_world.lines() { expect read_file("demo/{name}") == read_file("game/{name}") }
  })
}

test "a forbidden file still stops it if one door is left open" with scenarios {
  with_worlds(first_world_plan.trim_suffix("shut levels/w1 -> levels/w2"), () => {
    expect run_command("list plan game") == CommandResult {
      exit_code: 1,
      stderr: """
        levels/w2/1.lvl is forbidden, but is reached:
          start at main.lua
          main.lua:1: "levels/\{}/1.lvl" -> levels/w1/1.lvl
          levels/w1/1.lvl:2: "8.lvl" -> levels/w1/8.lvl
          levels/w1/8.lvl:2: "levels/w2/1.lvl" -> levels/w2/1.lvl

        """,
    }
  })
}

test "a file behind a shut door ships by the shortest open way" with scenarios {
  files = [("1.lvl", "song.ogg\n2.lvl\n"), ("2.lvl", "# boss\nsong.ogg\n"), ("song.ogg", "x")]
  with_files("start 1.lvl\nshut 1.lvl -> song.ogg\n", files, () => {
    expect run_command("why plan game song.ogg") == CommandResult {
      stdout: """
        song.ogg is reached:
          start at 1.lvl
          1.lvl:2: "2.lvl" -> 2.lvl
          2.lvl:2: "song.ogg" -> song.ogg

        """,
    }
  })
}

test "shutting a file's doors neither adds to its warnings nor takes from them" with scenarios {
  with_files(
    "start hero/h.lua\nforbid hero/secret.png\nshut hero/h.lua -> *.png\nshut hero -> hero/secret.png\n",
    [
      ("hero/h.lua", "load(pose .. \".png\")\ntitle.png\n"),
      ("hero/idle.png", "x"),
      ("hero/run.png", "x"),
      ("hero/secret.png", "x"),
      ("title.png", "gone.png"),
    ],
    () => {
      expect run_command("list plan game") == CommandResult {
        stdout: "hero/h.lua\nhero/idle.png\nhero/run.png\n",
        stderr: "hero/h.lua:1: warning: \"\{}.png\" is known only by its extension\n",
      }
    },
  )
}

test "a line that shuts no door of a reached file gets a warning" with scenarios {
  idle = each("levels/w2 -> art/lava.png", "levels/w1 -> art/old.png", "art -> levels")
  stderr = "line 3 of the plan: warning: this shuts no door\n"
  with_worlds("start levels/w1\nshut ** -> levels\nshut {idle}\n", () => {
    expect run_command("export plan game demo") == CommandResult {
      stdout: "Exported 3 files, and left 6 behind.\nThe demo has 1 dead end.\n",
      stderr,
    }

    expect run_command("list plan game")
      == CommandResult { stdout: first_world.trim_suffix("main.lua\n"), stderr }
    expect run_command("why plan game").stderr == ""
  })
}

test "a line counts if its door is shut already, or leads to a file that ships" with scenarios {
  line = each("shut levels/w1 -> levels/w2", "shut levels/w1/8.lvl -> art")
  with_worlds("{first_world_plan}\n{line}", () => {
    expect run_command("list plan game") == CommandResult { stdout: first_world }
  })
}

test "each dead end is listed once, in order, by its earliest line" with scenarios {
  with_files(
    "start menu.txt\nshut menu.txt -> art\nshut menu.txt -> art/z.png\nshut 1.lvl -> the end.lvl\n",
    [
      ("menu.txt", "art/z.png\nplay 1.lvl\nart/*.png\nart/b.png\n"),
      ("1.lvl", "art/a.png\nexit \"the end.lvl\"\n"),
      ("the end.lvl", "art/b.png\n"),
      ("art/a.png", "x"),
      ("art/b.png", "x"),
      ("art/z.png", "x"),
    ],
    () => {
      expect run_command("list plan game --dead-ends") == CommandResult {
        stdout: """
          1.lvl:2: "the end.lvl" -> the end.lvl
          menu.txt:3: "art/*.png" -> art/b.png
          menu.txt:1: "art/z.png" -> art/z.png

          """,
      }
    },
  )
}

test "dead ends can't be listed beside what's left behind" with scenarios {
  with_worlds(first_world_plan, () => {
    answer = run_command("list plan game --dead-ends --left-behind")
    expect answer.exit_code == 2 and answer.stdout == ""
    expect answer.stderr.contains("--dead-ends can't be used with --left-behind")
  })
}

test "why shows the way through shut doors, and the first line that shuts each" with scenarios {
  plan_text = """
    start levels/w1/1.lvl
    # The demo ends here.
    shut levels/w1/8.lvl -> levels/w2
    shut levels/w1 -> levels/w2/1.lvl
    shut levels/w2 -> art
    """

  with_worlds(plan_text, () => {
    expect run_command("why plan game art/lava.png art/old.png levels/w1/1.lvl") == CommandResult {
      exit_code: 1,
      stdout: """
        art/lava.png stays behind: no start leads to it
        With every door open, it would be reached:
          start at levels/w1/1.lvl
          levels/w1/1.lvl:2: "8.lvl" -> levels/w1/8.lvl
          levels/w1/8.lvl:2: "levels/w2/1.lvl" -> levels/w2/1.lvl (shut by line 3)
          levels/w2/1.lvl:1: "art/lava.png" -> art/lava.png (shut by line 5)
        art/old.png stays behind: no start leads to it
        levels/w1/1.lvl is reached:
          start at levels/w1/1.lvl

        """,
    }
  })
}

test "a door to a locked folder is only shut by that folder's own name" with scenarios {
  (side, is_shut) = each(("levels/w3", true), ("levels/*3", true), ("levels/*/1.lvl", false))
  with_worlds("start main.lua\nshut main.lua -> {side}", () => {
    main_host().edit_disk((edit disk) => disk.denied.push("game/levels/w3"))
    answer = run_command("list plan game")
    expect answer.exit_code == if is_shut { 0 } else { 1 }
    expect answer.stderr.contains("levels/w3 is reached, but can't be read") == not is_shut
  })
}

test "a locked folder behind a shut door is one dead end" with scenarios {
  with_worlds("start main.lua\nshut main.lua -> levels/w3", () => {
    write_file("game/main.lua", "levels/w3**")
    main_host().edit_disk((edit disk) => disk.denied.push("game/levels/w3"))
    expect run_command("list plan game --dead-ends")
      == CommandResult { stdout: "main.lua:1: \"levels/w3**\" -> levels/w3\n" }
  })
}

test "a locked level behind a shut door stops nothing, and leaves why in no doubt" with scenarios {
  with_worlds(first_world_plan, () => {
    var stderr = ""
    if each(false, true) {
      file_details.set_metadata(io.Folder.open_to_edit("game"), "levels/w2/1.lvl", mode: 0o000)
    } else {
      // The level can't even be looked at, so its `forbid` line can't be checked there.
      main_host().edit_disk((edit disk) => disk.denied.push("game/levels/w2/1.lvl"))
      stderr = "line 2 of the plan: warning: \"levels/w2\" can't be checked at levels/w2/1.lvl"
        + " (game/levels/w2/1.lvl: access is denied)\n"
    }

    expect run_command("list plan game") == CommandResult { stdout: first_world, stderr }
    expect run_command("why plan game art/lava.png")
      == CommandResult { exit_code: 1, stdout: "art/lava.png stays behind: no start leads to it\n" }
  })
}
