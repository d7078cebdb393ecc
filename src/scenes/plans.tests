// Reading a plan, and the files that its `start` and `forbid` lines name.
import server/scenarios { CommandResult, run_command, write_file }
import ../main { add_files, demo, failure, with_files, with_game, with_script }

test "mistakes in the plan or the command line" with scenarios {
  with_game(() => {
    expect run_command("list x game") == failure("x: no such file or folder")
    expect run_command("list plan x") == failure("x: no such file or folder")
    write_file("plan", "start w1\nforbid world3")
    expect run_command("list plan game") == failure(`line 2 of the plan: "world3" matches no file`)
    write_file("plan", "start w1\n{each("forbit w3", "swop art/run_1.png <- art/run_2.png")}")
    expect run_command("list plan game")
      == failure("line 2 of the plan: expected start, forbid, shut or swap")
    write_file("plan", "start w1\nforbid ../w3")
    expect run_command("list plan game")
      == failure("line 2 of the plan: expected start or forbid, and a path in the assets")
    write_file("plan", "forbid w3")
    expect run_command("list plan game") == failure("the plan has no start line")
    expect run_command("list plan").exit_code == 2
  })
}

test "a plan may begin with a byte-order mark" with scenarios {
  with_game(() => {
    write_file("plan", concat([[0xef, 0xbb, 0xbf], "start w1/1.lvl"]))
    expect run_command("list plan game") == CommandResult { stdout: demo }
  })
}

test "a plan may be in UTF-16" with scenarios {
  with_game(() => {
    units = "\u{feff}start w1/1.lvl\r\nforbid w3\r\n".to_utf16()
    write_file("plan", units.flat_map(unit => copy unit.le_bytes()[..]))
    expect run_command("list plan game") == CommandResult { stdout: demo }
  })
}

test "a forbidden file stops it, even if only a variable name reaches it" with scenarios {
  with_game(() => {
    door = each("../w3/1.lvl", `w{next}/1.lvl`)
    write_file("game/w1/2.lvl", "\n\nexit {door}")
    expect run_command("list plan game") == CommandResult {
      exit_code: 1,
      stderr: """
        w3/1.lvl is forbidden, but is reached:
          start at w1/1.lvl
          w1/1.lvl:2: "2.lvl" -> w1/2.lvl
          w1/2.lvl:3: "{door}" -> w3/1.lvl
        That leads on to 1 more forbidden file.

        """,
    }
  })
}

test "the forbidden files behind the first are only counted" with scenarios {
  files = [("w1/1.lvl", "exit ../w2/1.lvl\n"), ("w2/1.lvl", "exit 2.lvl\nfloor lava.png\n")]
  with_files("start w1/1.lvl\nforbid w2\n", files, () => {
    add_files(["w2/2.lvl", "w2/lava.png", "w2/unused.png"])
    expect run_command("export plan game demo") == CommandResult {
      exit_code: 1,
      stderr: """
        w2/1.lvl is forbidden, but is reached:
          start at w1/1.lvl
          w1/1.lvl:1: "../w2/1.lvl" -> w2/1.lvl
        That leads on to 2 more forbidden files.
        aboard: nothing was exported

        """,
    }
  })
}

test "a file whose name looks like a pattern can be explained, started from and forbidden"
    with scenarios {
  with_script("hero%20down.png", () => {
    write_file("game/hero%20down.png", "x")
    expect run_command("why plan game hero%20down.png").stdout
      .starts_with("hero%20down.png is reached:")
    write_file("plan", "start hero%20down.png")
    expect run_command("list plan game") == CommandResult { stdout: "hero%20down.png\n" }
    write_file("plan", "start hero\nforbid hero%20down.png")
    expect run_command("list plan game").exit_code == 1
  })
}

table Sign  | text: Str {
  number    | "%20d"
  word      | "$a"
  braces    | `{n}`
  star      | "*"
  backslash | `\`
  space     | " "
  folder    | "/x"
}

type Signs = List<Sign> where it.size <= 4

test "any file can be named by what list prints" (signs: Signs) with scenarios {
  name = "x{signs.map(sign => sign.text).join("")}.png"
  with_script("", () => {
    write_file("game/{name}", "x")
    write_file("game/x_other.png", "x")
    expect run_command("why plan game '{name}'")
      == CommandResult { exit_code: 1, stdout: "{name} stays behind: no start leads to it\n" }
    write_file("plan", "start {name}")
    expect run_command("list plan game").stdout.lines().has(name)
    write_file("plan", "start **\nforbid {name}")
    expect run_command("list plan game").stderr.contains("{name} is forbidden")
  })
}
