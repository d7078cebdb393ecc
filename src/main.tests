// Runs the real main on a simulated machine. This file has the setup that all such tests share, and
// the tests of the command line, `list` and `why`. Each other subject has a file in scenes/.
import file_details
import server/scenarios { CommandResult, main_host, run_command, write_file }
import ./games { Game, Level }

// A game that has just these files, and this plan.
pub fn with_files(plan_text: Str, files: [(Str, Str)], scene: fn()) {
  scenarios.run(main, autostart: false, () => {
    write_file("plan", plan_text)
    for (name, contents) in files { write_file("game/{name}", contents) }
    scene()
  })
}

// Adds files to the game whose contents don't matter.
pub fn add_files(names: [Str]) {
  for name in names { write_file("game/{name}", "x") }
}

// A game with one finished world, and one that's forbidden.
pub fn with_game(scene: fn()) {
  with_files(
    "start w1/1.lvl\nforbid w3\n",
    [
      ("w1/1.lvl", "player art/hero.sprite\nexit 2.lvl\n"),
      ("w1/2.lvl", "back 1.lvl\n"),
      ("w3/1.lvl", "exit boss.lvl\nplayer art/hero.sprite\n"),
      ("w3/boss.lvl", "back 1.lvl\n"),
      ("art/hero.sprite", "frames run_%d.png\n"),
      ("art/run_1.png", "\0 w3/1.lvl"),
      ("art/run_2.png", "\0two"),
      ("art/run_draft.png", "\0draft"),
    ],
    scene,
  )
}

// What that game's plan reaches.
pub const demo = "art/hero.sprite\nart/run_1.png\nart/run_2.png\nw1/1.lvl\nw1/2.lvl\n"

// A game that starts at hero/hero.script, which holds this line.
pub fn with_script(line: Str, scene: fn()) {
  with_files("start hero/hero.script\n", [("hero/hero.script", "{line}\n")], () => {
    add_files([
      "hero/run_0.png", "hero/run_1.png", "hero/run_0.psd", "hero/secret_boss.png", "title.png",
      "worlds/w1/sky.png", "worlds/w2/sky.png", "worlds/w2/lava.png", "sfx/step1.wav",
      "sfx/roar.wav",
    ])

    scene()
  })
}

// A generated game, with its plan.
pub fn with_levels(game: Game, scene: fn()) {
  with_files(game.plan(), [], () => {
    for level in Level.all { write_file("game/{level.path}", game.contents(level)) }
    scene()
  })
}

// The names of all the files in a folder, a line each.
pub fn files_in(folder: Str) -> Text {
  write_file("everything", "start **")
  run_command("list everything {folder}").stdout
}

pub fn failure(message: Str) -> CommandResult {
  CommandResult { exit_code: 2, stderr: "aboard: {message}\n" }
}

test "list prints what's reached, or what isn't" with scenarios {
  with_game(() => {
    expect run_command("list plan game") == CommandResult { stdout: demo }
    expect run_command("list plan game --left-behind")
      == CommandResult { stdout: "art/run_draft.png\nw3/1.lvl\nw3/boss.lvl\n" }
  })
}

test "a forbidden file stops it, even if only a variable name reaches it" with scenarios {
  with_game(() => {
    door = each("../w3/1.lvl", `w{next}/1.lvl`)
    write_file("game/w1/2.lvl", "\n\nexit {door}")
    expect run_command("list plan game") == CommandResult {
      exit_code: 1,
      stderr: """
        w3/1.lvl is forbidden, but is reached:
          start at w1/1.lvl
          w1/1.lvl:2: "2.lvl" -> w1/2.lvl
          w1/2.lvl:3: "{door}" -> w3/1.lvl
        That leads on to 1 more forbidden file.

        """,
    }
  })
}

test "mistakes in the plan or the command line" with scenarios {
  with_game(() => {
    expect run_command("list x game") == failure("x: no such file or folder")
    expect run_command("list plan x") == failure("x: no such file or folder")
    write_file("plan", "start w1\nforbid world3")
    expect run_command("list plan game") == failure(`line 2 of the plan: "world3" matches no file`)
    write_file("plan", "start w1\n{each("forbit w3", "swop art/run_1.png <- art/run_2.png")}")
    expect run_command("list plan game")
      == failure("line 2 of the plan: expected start, forbid, shut or swap")
    write_file("plan", "start w1\nforbid ../w3")
    expect run_command("list plan game")
      == failure("line 2 of the plan: expected start or forbid, and a path in the assets")
    write_file("plan", "forbid w3")
    expect run_command("list plan game") == failure("the plan has no start line")
    expect run_command("list plan").exit_code == 2
  })
}

test "a plan may begin with a byte-order mark" with scenarios {
  with_game(() => {
    write_file("plan", concat([[0xef, 0xbb, 0xbf], "start w1/1.lvl"]))
    expect run_command("list plan game") == CommandResult { stdout: demo }
  })
}

test "a plan may be in UTF-16" with scenarios {
  with_game(() => {
    units = "\u{feff}start w1/1.lvl\r\nforbid w3\r\n".to_utf16()
    write_file("plan", units.flat_map(unit => copy unit.le_bytes()[..]))
    expect run_command("list plan game") == CommandResult { stdout: demo }
  })
}

test "a file's name can't forge a line of a chain" with scenarios {
  with_game(() => {
    write_file("game/x\n  start at y", "")
    write_file("plan", "start x*")
    shown = "x\u{fffd}  start at y"
    expect run_command("why plan game").stdout == "{shown} is reached:\n  start at {shown}\n"
  })
}

test "why shows a file's chain, or that it stays behind" with scenarios {
  with_game(() => {
    chain = """
      art/run_2.png is reached:
        start at w1/1.lvl
        w1/1.lvl:1: "art/hero.sprite" -> art/hero.sprite
        art/hero.sprite:1: "run_%d.png" -> art/run_2.png

      """
    expect run_command("why plan game ./art/run_2.png") == CommandResult { stdout: chain }
    expect run_command("why plan game w3/boss.lvl")
      == CommandResult { exit_code: 1, stdout: "w3/boss.lvl stays behind: no start leads to it\n" }
    expect run_command("why plan game x") == failure(`the assets have no file "x"`)
    expect run_command("why plan game ../w1/1.lvl")
      == failure(`the assets have no file "../w1/1.lvl"`)

    lines = run_command("why plan game").stdout.lines().map(line => "{line}")
    expect lines.filter_map(line => line.strip_suffix(" is reached:")) == demo.lines()
  })
}

test "what can't be read stops the export only if it's reached" with scenarios {
  with_game(() => {
    (path, exit_code) =
      each(("art", 1), ("art/hero.sprite", 1), ("w3", 0), ("art/run_draft.png", 0))
    main_host().edit_disk((edit disk) => disk.denied.push("game/{path}"))
    export = run_command("export plan game out")
    expect export.exit_code == exit_code
    expect export.stderr.contains("{path} is reached, but can't be read") == (exit_code == 1)

    write_file("game/spare", "")
    expect run_command("why plan game spare").stdout.contains(", unless through")
      == (exit_code == 1)
  })
}

test "a forbid line that can't be checked in a locked folder gets a warning" with scenarios {
  with_game(() => {
    spelling = each("w3", "**/*_draft.png")
    write_file("plan", "start w1/1.lvl\nforbid {spelling}")
    main_host().edit_disk((edit disk) => disk.denied.push("game/w3"))
    stderr = "line 2 of the plan: warning: \"{spelling}\" can't be checked at w3"
      + " (game/w3: access is denied)\n"
    expect run_command("list plan game") == CommandResult { stdout: demo, stderr }
    expect run_command("export plan game out")
      == CommandResult { stdout: "Exported 5 files, and left 2 behind.\n", stderr }
  })
}

test "a forbid line never passes in silence over a file that's locked away" (name: games.Name)
    with scenarios {
  locked = each("a", "a/deep", "b/a")
  hidden = Level.all.filter(level => level.path.starts_with("{locked}/"))
  if not hidden.any(level => name.covers(level)) { return }
  files = Level.all.map(level => (level.path, ""[..]))
  with_files("start a1.lvl\nforbid {name.text()}", files, () => {
    main_host().edit_disk((edit disk) => disk.denied.push("game/{locked}"))

    answer = run_command("list plan game")
    line = "\"{name.text()}\""
    if answer.exit_code == 2 {
      expect answer == failure("line 2 of the plan: {line} matches no file")
      expect Level.all.all(level => hidden.has(level) or not name.covers(level))
    } else {
      expect answer.exit_code == if name.covers(:top_a1) { 1 } else { 0 }
      expect answer.stderr.contains("warning: {line} can't be checked at {locked} (")
    }
  })
}

test "a file whose name looks like a pattern can be explained, started from and forbidden"
    with scenarios {
  with_script("hero%20down.png", () => {
    write_file("game/hero%20down.png", "x")
    expect run_command("why plan game hero%20down.png").stdout
      .starts_with("hero%20down.png is reached:")
    write_file("plan", "start hero%20down.png")
    expect run_command("list plan game") == CommandResult { stdout: "hero%20down.png\n" }
    write_file("plan", "start hero\nforbid hero%20down.png")
    expect run_command("list plan game").exit_code == 1
  })
}

table Sign  | text: Str {
  number    | "%20d"
  word      | "$a"
  braces    | `{n}`
  star      | "*"
  backslash | `\`
  space     | " "
  folder    | "/x"
}

type Signs = List<Sign> where it.size <= 4

test "any file can be named by what list prints" (signs: Signs) with scenarios {
  name = "x{signs.map(sign => sign.text).join("")}.png"
  with_script("", () => {
    write_file("game/{name}", "x")
    write_file("game/x_other.png", "x")
    expect run_command("why plan game '{name}'")
      == CommandResult { exit_code: 1, stdout: "{name} stays behind: no start leads to it\n" }
    write_file("plan", "start {name}")
    expect run_command("list plan game").stdout.lines().has(name)
    write_file("plan", "start **\nforbid {name}")
    expect run_command("list plan game").stderr.contains("{name} is forbidden")
  })
}

test "why is only sure that a file stays behind if all that's reached can be read" (
  drawn: Game,
  start: Level,
  locked: Level,
) with scenarios {
  shuts = drawn.shuts.filter(shut => shut.covers_any())
  game = Game { ..drawn, starts: [:file(start)], forbids: [], shuts, swaps: drawn.valid_swaps() }
  doubt = if game.distances().keys().any(level => game.held_at(level) == locked) {
    ", unless through a file that can't be read"
  } else {
    ""
  }

  with_levels(game, () => {
    write_file("game/spare", "")
    file_details.set_metadata(io.Folder.open_to_edit("game"), locked.path, mode: 0o000)
    expect run_command("why plan game spare")
      == CommandResult { exit_code: 1, stdout: "spare stays behind: no start leads to it{doubt}\n" }
  })
}

test "the help shows the shut and swap lines" with scenarios {
  with_game(() => {
    expect run_command("--help").stdout.contains(each("shut FROM -> TO", "swap NAME <- FILE"))
  })
}
