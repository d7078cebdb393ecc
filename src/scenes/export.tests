// What an export copies, and what it leaves if it's stopped, killed or disturbed.
import sim
import server/scenarios {
  CommandResult, check_all_or_nothing, check_concurrent, read_file, run_command, write_file,
}
import ../main { demo, files_in, with_game }

test "export copies just what's reached" with scenarios {
  with_game(() => {
    expect run_command("export plan game out")
      == CommandResult { stdout: "Exported 5 files, and left 3 behind.\n" }
    expect files_in("out") == demo
    for name in demo.lines() { expect read_file("out/{name}") == read_file("game/{name}") }
  })
}

test "a large file with a long, deep name is copied whole" with scenarios {
  with_game(() => {
    name = "art/{"folder/".repeat(200)}big.png"
    contents = "\0{"0123456789".repeat(30_000)}"
    write_file("game/{name}", contents)
    write_file("plan", "start art/folder")
    expect run_command("export plan game out").exit_code == 0
    expect read_file("out/{name}") == contents
  })
}

test "an export that's stopped leaves the earlier one alone" with scenarios {
  with_game(() => {
    write_file("out/stale", "")
    write_file("plan", "start w1/1.lvl\nforbid {each("w1", "art/run_2.png")}")
    stopped = run_command("export plan game out --replace")
    expect stopped.exit_code == 1 and stopped.stderr.contains("is forbidden, but is reached")
    expect files_in("out") == "stale\n"
  })
}

test "a kill, a power cut or a failing disk leaves the old demo or the new one" with scenarios {
  set_time_limit(120s)
  with_game(() => {
    if each(false, true) { write_file("out/stale", "old") }
    check_all_or_nothing("export plan game out --replace")
  })
}

test "two exports at once don't mix their files" with scenarios {
  set_time_limit(120s)
  with_game(() => {
    write_file("other", "start art/run_draft.png")
    check_concurrent("export plan game out --replace", "export other game out --replace", busy: [
      "busy",
    ])
  })
}

test "a level that's saved during an export never ships without what it needs" with scenarios {
  with_game(() => {
    last_operation = 400
    operation = each(1..=last_operation)
    edited = "art/run_draft.png"
    (export, save) = sim.pause_at_file_operation(
      operation,
      1m,
      () => run_command("export plan game out"),
      _ => write_file("game/w1/2.lvl", edited),
    )

    if operation == last_operation { expect save is none }  // So no operation was left out.
    if export.exit_code == 0 {
      expect (read_file("out/w1/2.lvl") == edited)
        == (read_file("out/art/run_draft.png") is not none)
    } else {
      expect export.stderr.contains("changed") and read_file("out/w1/1.lvl") is none
    }
  })
}
