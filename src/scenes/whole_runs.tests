// Compares all that each command prints and writes with the model in games.tests.
import server/scenarios { CommandResult, read_file, run_command, write_file }
import ../games { Game, Level }
import ../main { files_in, with_levels }

// Maps each line that isn't indented, and isn't a warning, to the indented lines below it.
fn sections(output: Str) -> Map<Text, List<Text>> {
  var found = Map<Text, List<Text>>(), heading = ""
  for line in output.lines() {
    if line.starts_with(" ") {
      found[heading].push(line)
    } else if not line.contains(": warning: ") {
      heading = line
      found[heading] = []
    }
  }

  found
}

fn listed(levels: [Level]) -> Text { levels.map(level => "{level.path}\n").join("") }

fn heading_of(game: Game, level: Level) -> Text {
  match game.stand_in(level) {
    some(stand_in) => "{level.path} is reached, and swapped for {stand_in.path}:"
    none if game.holds_forbidden(level) => "{level.path} is forbidden, but is reached:"
    none => "{level.path} is reached:"
  }
}

// The line that follows the chain of a name whose stand-in is forbidden.
fn objection_to(game: Game, level: Level) -> Text? {
  stand_in = try game.stand_in(level)
  if game.holds_forbidden(level) { "But the stand-in {stand_in.path} is forbidden." } else { none }
}

fn expect_explained(game: Game, reached: [Level]) {
  chains = sections(run_command("why plan game").stdout)
  objections = reached.filter_map(level => objection_to(game, level))
  expect Set.of(chains.keys()) == Set.of(reached.map(level => heading_of(game, level)) + objections)
  for level in reached {
    expect game.is_shortest_chain(chains[heading_of(game, level)], level)
  }
}

fn expect_left_explained(game: Game, left: [Level]) {
  opened = game.opened().distances()
  for level in left {
    answer = run_command("why plan game '{level.path}'")
    lines = answer.stdout.lines().map(line => "{line}")
    expect answer.exit_code == 1 and answer.stderr == ""
    expect lines[0] == "{level.path} stays behind: no start leads to it"
    if opened.has(level) {
      expect lines.get(1) == "With every door open, it would be reached:"
      expect game.is_shortest_opened_chain(lines[2..], level)
    } else {
      expect lines.size == 1
    }
  }
}

fn expect_idle_lines(game: Game, stderr: Str) {
  expect stderr.lines().filter(line => line.contains("shuts no door")).map(line => "{line}")
    == game.idle_lines().map(line => "line {line} of the plan: warning: this shuts no door")
  expect stderr.lines().filter(line => line.contains("swaps no file")).map(line => "{line}")
    == game.unused_swaps().map(line => "line {line} of the plan: warning: this swaps no file")
}

// Each forbidden file that's reached gets a shortest chain, or is counted as lying behind another.
fn expect_stopped(game: Game, forbidden: [Level]) {
  export = run_command("export plan game out")
  expect export.exit_code == 1 and export.stdout == ""
  expect_idle_lines(game, export.stderr)
  expect run_command("list plan game --dead-ends") == CommandResult {
    exit_code: 1,
    stderr: export.stderr.trim_suffix("aboard: nothing was exported\n"),
  }

  expect Level.all.all(level => read_file("out/{level.path}") is none)

  var printed = sections(export.stderr), behind = 0
  var others: Set<Text> = Set.of(["aboard: nothing was exported"])
  nearest = forbidden.map(level => game.distances()[level]).min()
  for level in forbidden {
    if printed.swap_remove(heading_of(game, level)) is some(chain) {
      expect game.is_shortest_chain(chain, level)
      if objection_to(game, level) is some(objection) { others.add(objection) }
    } else {
      expect game.distances().get(level) != nearest
      behind += 1
    }
  }

  if behind > 0 {
    others.add(
      "That leads on to {behind.with_noun("more forbidden file", "more forbidden files")}."
    )
  }

  expect Set.of(printed.keys()) == others
}

fn expect_shipped(game: Game, reached: [Level]) {
  left = Level.all.filter(level => not reached.has(level))
  expect run_command("list plan game").stdout
    == reached
      .map(level => {
        arrow = game.stand_in(level).map(stand_in => " <- {stand_in.path}") else ""
        "{level.path}{arrow}\n"
      })
      .join("")

  expect run_command("list plan game --left-behind").stdout == listed(left)
  ends = game.dead_ends()
  expect run_command("list plan game --dead-ends").stdout == ends.map(end => "{end}\n").join("")

  export = run_command("export plan game out")
  expect export.exit_code == 0 and sections(export.stderr).is_empty()
  expect_idle_lines(game, export.stderr)
  expect export.stdout
    == "Exported {reached.size.with_noun("file", "files")}, and left {left.size} behind.\n"
      + if ends.is_empty() { "" } else { "The demo has {ends.size.with_noun("dead end")}.\n" }
  expect files_in("out") == listed(reached)
  for level in reached {
    expect read_file("out/{level.path}") == game.contents(game.held_at(level))
  }
}

// Whenever the plan is refused, it's mended and tried again, so every game ends in an export. Each
// of `picks` shuts one more door.
fn expect_whole_run(drawn: Game, spare_start: Level, picks: [u8]) {
  with_levels(drawn, () => {
    var game = drawn
    if game.starts.is_empty()
        or not (game.starts + game.forbids).all(line => line.covers_any())
        or not game.shuts.all(shut => shut.covers_any())
        or game.swaps != game.valid_swaps() {
      expect run_command("export plan game out").exit_code == 2
      game.starts = game.starts.filter(line => line.covers_any())
      game.forbids = game.forbids.filter(line => line.covers_any())
      game.shuts = game.shuts.filter(shut => shut.covers_any())
      game.swaps = game.valid_swaps()
      if game.starts.is_empty() { game.starts = [:file(spare_start)] }
    }

    for pick in picks { game.shut_a_door(pick) }
    write_file("plan", game.plan())
    distances = game.distances()
    reached = Level.all.filter(level => distances.has(level))
    expect_explained(game, reached)
    expect_left_explained(game, Level.all.filter(level => not distances.has(level)))

    forbidden = reached.filter(level => game.holds_forbidden(level))
    if not forbidden.is_empty() {
      expect_stopped(game, forbidden)
      held = forbidden.map(level => game.held_at(level))
      game.forbids = game.forbids.filter(line => not held.any(level => line.covers(level)))
      write_file("plan", game.plan())
    }

    expect_shipped(game, reached)
    for level in Level.all {
      expect read_file("game/{level.path}") == game.contents(level)
    }
  })
}

test "whole runs agree with a model, for relative names, patterns and plans of several lines" (
  drawn: Game,
  spare_start: Level,
) with scenarios {
  expect_whole_run(Game { ..drawn, shuts: [], swaps: [] }, spare_start, [])
}

test "whole runs agree with the model when doors are shut" (
  drawn: Game,
  spare_start: Level,
  picks: [u8; 3],
) with scenarios {
  expect_whole_run(Game { ..drawn, swaps: [] }, spare_start, picks)
}

// A drawn `forbid` line seldom covers just one side of a swap, so most runs have their own.
test "whole runs agree with the model when names are swapped" (
  drawn: Game,
  swap: games.Swap,
  picks: [u8; 1],
) with scenarios {
  forbids = each<List<games.Line>>(drawn.forbids, [:file(swap.name)], [:file(swap.stand_in)])
  swaps = [swap] + drawn.swaps.first_items(5)
  expect_whole_run(Game { ..drawn, forbids, swaps }, swap.name, picks)
}

// Whole runs seldom have a level with several dead ends, or two names for one of them.
test "dead ends agree with the model when all of a level's doors are shut" (drawn: Game)
    with scenarios {
  everything = games.Line.name(games.Name { folders: [], last: :stars })
  with_levels(drawn, () => {
    for start in Level.all {
      shut = games.Shut { from: :file(start), to: everything }
      game = Game {
        ..drawn,
        starts: [:file(start)],
        forbids: [],
        shuts: [shut],
        swaps: drawn.valid_swaps(),
      }

      write_file("plan", game.plan())
      answer = run_command("list plan game --dead-ends")
      expect answer.exit_code == 0
        and answer.stdout == game.dead_ends().map(end => "{end}\n").join("")
    }
  })
}
