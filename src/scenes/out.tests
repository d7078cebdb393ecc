// Where an export may write. test/out_routes.py tries each short spelling on a real disk.
import file_details
import io
import server/scenarios { CommandResult, run_command, write_file }
import ../main { demo, failure, files_in, with_game }

const misplaced = "OUT can't be inside the assets, or hold them or the plan"

test "an earlier export is only replaced on request, and then wholly" with scenarios {
  with_game(() => {
    write_file("out/stale", "")
    expect run_command("export plan game out")
      == failure("out: it already exists (--replace replaces a folder)")
    expect files_in("out") == "stale\n"
    expect run_command("export plan game out --replace")
      == CommandResult { stdout: "Exported 5 files, and left 3 behind.\n" }
    expect files_in("out") == demo
  })
}

test "an export can't overwrite its own input" with scenarios {
  with_game(() => {
    expect run_command(
      "export plan game {each("game", "game/w3", "game/new", ".", "plan")} --replace"
    ) == failure(misplaced)
  })
}

test "OUT can't go through a link in a folder whose names can't be read" with scenarios {
  with_game(() => {
    game = io.Folder.open_to_edit("game")
    file_details.make_symlink_below(game, "w3/art", "../art")
    file_details.set_metadata(game, "w3", mode: 0o100)
    expect run_command("export plan game game/w3/art/../../demo") == failure(misplaced)
    expect run_command("export plan game game/../demo").exit_code == 0
  })
}

test "an OUT inside the assets is refused before the plan is read" with scenarios {
  with_game(() => {
    write_file("plan", "begin w1/1.lvl\n")
    expect run_command("export plan game game/demo") == failure(misplaced)
  })
}

test "an OUT through a link is refused after the plan is parsed, and before it's matched"
    with scenarios {
  (plan_text, message) = each(
    ("begin w1/1.lvl\n", "line 1 of the plan: expected start, forbid, shut or swap"),
    ("start w9\n", misplaced),
  )

  with_game(() => {
    write_file("plan", plan_text)
    file_details.make_symlink_below(io.Folder.open_to_edit("game"), "w3/art", "../art")
    expect run_command("export plan game game/w3/art/../../demo") == failure(message)
  })
}
