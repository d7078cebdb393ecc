// Files and folders that can't be read. test/links.sh has the links that aren't followed.
import file_details
import io
import server/scenarios { CommandResult, main_host, run_command, write_file }
import ../games { Game, Level }
import ../main { demo, failure, with_files, with_game, with_levels }

test "what can't be read stops the export only if it's reached" with scenarios {
  with_game(() => {
    (path, exit_code) =
      each(("art", 1), ("art/hero.sprite", 1), ("w3", 0), ("art/run_draft.png", 0))
    main_host().edit_disk((edit disk) => disk.denied.push("game/{path}"))
    export = run_command("export plan game out")
    expect export.exit_code == exit_code
    expect export.stderr.contains("{path} is reached, but can't be read") == (exit_code == 1)

    write_file("game/spare", "")
    expect run_command("why plan game spare").stdout.contains(", unless through")
      == (exit_code == 1)
  })
}

test "a forbid line that can't be checked in a locked folder gets a warning" with scenarios {
  with_game(() => {
    spelling = each("w3", "**/*_draft.png")
    write_file("plan", "start w1/1.lvl\nforbid {spelling}")
    main_host().edit_disk((edit disk) => disk.denied.push("game/w3"))
    stderr = "line 2 of the plan: warning: \"{spelling}\" can't be checked at w3"
      + " (game/w3: access is denied)\n"
    expect run_command("list plan game") == CommandResult { stdout: demo, stderr }
    expect run_command("export plan game out")
      == CommandResult { stdout: "Exported 5 files, and left 2 behind.\n", stderr }
  })
}

test "a forbid line never passes in silence over a file that's locked away" (name: games.Name)
    with scenarios {
  locked = each("a", "a/deep", "b/a")
  hidden = Level.all.filter(level => level.path.starts_with("{locked}/"))
  if not hidden.any(level => name.covers(level)) { return }
  files = Level.all.map(level => (level.path, ""[..]))
  with_files("start a1.lvl\nforbid {name.text()}", files, () => {
    main_host().edit_disk((edit disk) => disk.denied.push("game/{locked}"))

    answer = run_command("list plan game")
    line = "\"{name.text()}\""
    if answer.exit_code == 2 {
      expect answer == failure("line 2 of the plan: {line} matches no file")
      expect Level.all.all(level => hidden.has(level) or not name.covers(level))
    } else {
      expect answer.exit_code == if name.covers(:top_a1) { 1 } else { 0 }
      expect answer.stderr.contains("warning: {line} can't be checked at {locked} (")
    }
  })
}

test "why is only sure that a file stays behind if all that's reached can be read" (
  drawn: Game,
  start: Level,
  locked: Level,
) with scenarios {
  shuts = drawn.shuts.filter(shut => shut.covers_any())
  game = Game { ..drawn, starts: [:file(start)], forbids: [], shuts, swaps: drawn.valid_swaps() }
  caveat = if game.distances().keys().any(level => game.held_at(level) == locked) {
    ", unless through a file that can't be read"
  } else {
    ""
  }

  with_levels(game, () => {
    write_file("game/spare", "")
    file_details.set_metadata(io.Folder.open_to_edit("game"), locked.path, mode: 0o000)
    expect run_command("why plan game spare") == CommandResult {
      exit_code: 1,
      stdout: "spare stays behind: no start leads to it{caveat}\n",
    }
  })
}
