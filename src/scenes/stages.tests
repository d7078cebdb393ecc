// Compares exports and chains with a small model, in which each name's meaning is listed by hand.
import server/scenarios { read_file, run_command, write_file }
import ../main { with_files }

table Stage | path: Str {
  first     | "a/1.lvl"
  second    | "a/2.lvl"
  bonus     | "a/bonus stage.lvl"
  cave      | "b/1.lvl"
  boss      | "b/boss.lvl"
  vault     | "b/deep/1.lvl"
}

// What each name means is worked out by hand, from any of the stages.
table Phrase | text: Str             | means: List<Stage> {
  plain      | "a/2.lvl"             | [:second]
  quoted     | `"a/bonus stage.lvl"` | [:bonus]
  rooted     | "res://b/boss.lvl"    | [:boss]
  deep       | "b/deep/1.lvl"        | [:vault]
  numbered   | "a/%d.lvl"            | [:first, :second]
  world      | `{world}/boss.lvl`    | [:boss]
  joined     | `"b/" .. n .. ".lvl"` | [:cave, :boss]
  missing    | "a/3.lvl"             | []
}

// The fewest references that lead from the start to each stage that they can lead to.
fn model_distances(start: Stage, phrases: [(Stage, Phrase)]) -> Map<Stage, Int> {
  var distances = Map.of_pairs([(start, 0)])
  for distance in 0..Stage.all.size {
    for (stage, phrase) in phrases {
      if distances.get(stage) != distance { continue }
      for target in phrase.means { _ = distances.get_or_insert(target, distance + 1) }
    }
  }

  distances
}

test "exports and chains agree with a model" (
  start: Stage,
  forbidden: Stage,
  phrases: List<(Stage, Phrase)>,
) with scenarios {
  distances = model_distances(start, phrases)
  with_files("start {start.path}\nforbid {forbidden.path}", [], () => {
    for stage in Stage.all {
      own = phrases.filter(pair => pair.0 == stage)
      write_file("game/{stage.path}", own.map(pair => pair.1.text).join(", "))
    }

    export = run_command("export plan game out")
    if distances.get(forbidden) is some(distance) {
      expect export.exit_code == 1 and export.stderr.count(" -> ") == distance
      expect export.stderr.contains("{forbidden.path} is forbidden")
    } else {
      expect export.exit_code == 0
    }

    for stage in Stage.all {
      is_shipped = distances.has(stage) and not distances.has(forbidden)
      expect read_file("out/{stage.path}")
        == if is_shipped { read_file("game/{stage.path}") } else { none }

      answer = run_command("why plan game '{stage.path}'")
      expect answer.exit_code == if distances.has(stage) { 0 } else { 1 }
      expect answer.stdout.count(" -> ") == (distances.get(stage) else 0)
    }
  })
}
