// Runs the real main on a simulated machine. This file has the setup that all such tests share, and
// the tests of `list`, `why` and the help. Each other subject has a file in scenes/.
import server/scenarios { CommandResult, run_command, write_file }
import ./games { Game, Level }

// A game that has just these files, and this plan.
pub fn with_files(plan_text: Str, files: [(Str, Str)], scene: fn()) {
  scenarios.run(main, autostart: false, () => {
    write_file("plan", plan_text)
    for (name, contents) in files { write_file("game/{name}", contents) }
    scene()
  })
}

// Adds files to the game whose contents don't matter.
pub fn add_files(names: [Str]) {
  for name in names { write_file("game/{name}", "x") }
}

// A game with one finished world, and one that's forbidden.
pub fn with_game(scene: fn()) {
  with_files(
    "start w1/1.lvl\nforbid w3\n",
    [
      ("w1/1.lvl", "player art/hero.sprite\nexit 2.lvl\n"),
      ("w1/2.lvl", "back 1.lvl\n"),
      ("w3/1.lvl", "exit boss.lvl\nplayer art/hero.sprite\n"),
      ("w3/boss.lvl", "back 1.lvl\n"),
      ("art/hero.sprite", "frames run_%d.png\n"),
      ("art/run_1.png", "\0 w3/1.lvl"),
      ("art/run_2.png", "\0two"),
      ("art/run_draft.png", "\0draft"),
    ],
    scene,
  )
}

// What that game's plan reaches.
pub const demo = "art/hero.sprite\nart/run_1.png\nart/run_2.png\nw1/1.lvl\nw1/2.lvl\n"

// A game that starts at hero/hero.script, which holds this line.
pub fn with_script(line: Str, scene: fn()) {
  with_files("start hero/hero.script\n", [("hero/hero.script", "{line}\n")], () => {
    add_files([
      "hero/run_0.png", "hero/run_1.png", "hero/run_0.psd", "hero/secret_boss.png", "title.png",
      "worlds/w1/sky.png", "worlds/w2/sky.png", "worlds/w2/lava.png", "sfx/step1.wav",
      "sfx/roar.wav",
    ])

    scene()
  })
}

// A generated game, with its plan.
pub fn with_levels(game: Game, scene: fn()) {
  with_files(game.plan(), [], () => {
    for level in Level.all { write_file("game/{level.path}", game.contents(level)) }
    scene()
  })
}

// The names of all the files in a folder, a line each.
pub fn files_in(folder: Str) -> Text {
  write_file("everything", "start **")
  run_command("list everything {folder}").stdout
}

pub fn failure(message: Str) -> CommandResult {
  CommandResult { exit_code: 2, stderr: "aboard: {message}\n" }
}

test "list prints what's reached, or what isn't" with scenarios {
  with_game(() => {
    expect run_command("list plan game") == CommandResult { stdout: demo }
    expect run_command("list plan game --left-behind")
      == CommandResult { stdout: "art/run_draft.png\nw3/1.lvl\nw3/boss.lvl\n" }
  })
}

test "levels that only refer to each other stay behind, as do files below a single star"
    with scenarios {
  files = [
    ("w1/1.lvl", "exit 2.lvl\n"),
    ("w1/2.lvl", "back 1.lvl\nmusic sfx/*.ogg\nart art/**\n"),
    ("w2/1.lvl", "exit 2.lvl\nback ../w1/2.lvl\n"),
    ("w2/2.lvl", "back 1.lvl\n"),
  ]

  with_files("start w1/1.lvl\n", files, () => {
    add_files(["sfx/a.ogg", "sfx/boss/roar.ogg", "art/ui/icon.png"])
    expect run_command("list plan game --left-behind")
      == CommandResult { stdout: "sfx/boss/roar.ogg\nw2/1.lvl\nw2/2.lvl\n" }
  })
}

test "a file's name can't forge a line of a chain" with scenarios {
  with_game(() => {
    write_file("game/x\n  start at y", "")
    write_file("plan", "start x*")
    shown = "x\u{fffd}  start at y"
    expect run_command("why plan game").stdout == "{shown} is reached:\n  start at {shown}\n"
  })
}

test "why shows a file's chain, or that it stays behind" with scenarios {
  with_game(() => {
    chain = """
      art/run_2.png is reached:
        start at w1/1.lvl
        w1/1.lvl:1: "art/hero.sprite" -> art/hero.sprite
        art/hero.sprite:1: "run_%d.png" -> art/run_2.png

      """
    expect run_command("why plan game ./art/run_2.png") == CommandResult { stdout: chain }
    expect run_command("why plan game w3/boss.lvl")
      == CommandResult { exit_code: 1, stdout: "w3/boss.lvl stays behind: no start leads to it\n" }
    expect run_command("why plan game x") == failure(`the assets have no file "x"`)
    expect run_command("why plan game ../w1/1.lvl")
      == failure(`the assets have no file "../w1/1.lvl"`)

    lines = run_command("why plan game").stdout.lines().map(line => "{line}")
    expect lines.filter_map(line => line.strip_suffix(" is reached:")) == demo.lines()
  })
}

test "the help shows the shut and swap lines" with scenarios {
  with_game(() => {
    expect run_command("--help").stdout.contains(each("shut FROM -> TO", "swap NAME <- FILE"))
  })
}
