// Where an export may write. test/out_routes.py tries each short spelling on a real disk.
import file_details
import io
import server/scenarios { run_command, write_file }
import ../main { demo, failure, files_in, with_game }

test "an earlier export is only replaced on request, and then wholly" with scenarios {
  with_game(() => {
    write_file("out/stale", "")
    expect run_command("export plan game out")
      == failure("out: it already exists (--replace replaces a folder)")
    expect files_in("out") == "stale\n"
    expect run_command("export plan game out --replace").exit_code == 0
    expect files_in("out") == demo
  })
}

test "an export can't overwrite its own input" with scenarios {
  with_game(() => {
    expect run_command(
      "export plan game {each("game", "game/w3", "game/new", ".", "plan")} --replace"
    ) == failure("OUT can't be inside the assets, or hold them or the plan")
  })
}

test "OUT can't go through a link in a folder whose names can't be read" with scenarios {
  with_game(() => {
    game = io.Folder.open_to_edit("game")
    file_details.make_symlink_below(game, "w3/art", "../art")
    file_details.set_metadata(game, "w3", mode: 0o100)
    expect run_command("export plan game game/w3/art/../../demo")
      == failure("OUT can't be inside the assets, or hold them or the plan")
    expect run_command("export plan game game/../demo").exit_code == 0
  })
}
