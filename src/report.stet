// Puts what a survey found, or a mistake in the plan, into lines for people to read.
import printf
import ./blind_spots { BlindSpot }
import ./chains
import ./dead_ends
import ./doors { Barrier }
import ./forbids
import ./plan { PlanError }
import ./reach { Hop }
import ./survey { Survey }

// A name can hold a line break, or a code that a terminal would act on.
fn shown(text: Str) -> Text { printf.replace_control_chars(text) }

fn name(survey: Survey, file: Size) -> Text { shown(survey.catalog.name_of(file)) }

fn about_line(line: Size, message: Str) -> Text { "line {line} of the plan: {message}" }

pub fn plan_mistake(problem: PlanError) -> Text {
  match problem {
    :bad_keyword(line) => about_line(line, "expected start, forbid, shut or swap")
    :bad_start_or_forbid(line) =>
      about_line(line, "expected start or forbid, and a path in the assets")
    :bad_shut(line) => about_line(line, "expected shut FROM -> TO, with two paths in the assets")
    :bad_swap(line) => about_line(line, "expected swap NAME <- FILE, with two files in the assets")
    :no_match(line, spelling) => about_line(line, "\"{spelling}\" matches no file")
    :not_a_file(line, spelling) =>
      about_line(line, "\"{spelling}\" isn't the name of one file in the assets")
    :swapped_twice(line, spelling) => about_line(line, "\"{spelling}\" is already swapped")
    :swapped_for_itself(line, spelling) =>
      about_line(line, "\"{spelling}\" and its stand-in are the same file")
    :no_start => "the plan has no start line"
  }
}

// A file's line in a list, with the stand-in that's shipped in its place.
pub fn entry(survey: Survey, file: Size) -> Text {
  if survey.reach.has(file) and survey.stand_ins.get(file) is some(stand_in) {
    "{name(survey, file)} <- {name(survey, stand_in.file)}"
  } else {
    name(survey, file)
  }
}

// Says whether the file is reached, and by what chain.
pub fn explanation(survey: Survey, file: Size) -> List<Text> {
  if not survey.reach.has(file) {
    caveat = if survey.unreadable.is_empty() {
      ""
    } else {
      ", unless through a file that can't be read"
    }

    return ["{name(survey, file)} stays behind: no start leads to it{caveat}"]
  }

  if survey.stand_ins.get(file) is some(stand_in) {
    return swap_explanation(survey, file, stand_in.file)
  }

  verdict = if survey.forbidden[file] {
    "{forbidden_verdict(survey, file)}, but is reached"
  } else if survey.unreadable.get(file) is some(reason) {
    "is reached, but can't be read ({shown(reason)})"
  } else {
    "is reached"
  }

  ["{name(survey, file)} {verdict}:"] + chain(survey, file)
}

// The real file isn't copied, so only its stand-in can stop the export.
fn swap_explanation(survey: Survey, file: Size, stand_in: Size) -> List<Text> {
  other = name(survey, stand_in)
  var lines: List<Text> = ["{name(survey, file)} is reached, and swapped for {other}:"]
  lines.append(chain(survey, file))
  if survey.forbidden[stand_in] {
    lines.push("But the stand-in {other} {forbidden_verdict(survey, stand_in)}.")
  } else if survey.unreadable.get(file) is some(reason) {
    lines.push("But the stand-in {other} can't be read ({shown(reason)}).")
  }

  lines
}

fn forbidden_verdict(survey: Survey, file: Size) -> Text {
  match forbids.forbidden_alias(survey.plan, survey.catalog, file) {
    some(alias) => "is forbidden as {shown(alias)}"
    none => "is forbidden"
  }
}

// For a file that stays behind, shows any chain that it has in the survey with every door open.
pub fn way_through_shut_doors(survey: Survey, opened: Survey, file: Size) -> List<Text> {
  if survey.reach.has(file) or not opened.reach.has(file) { return [] }
  ["With every door open, it would be reached:"] + chain(opened, file, survey.reach.barriers)
}

// Each door that one of `marked` shuts is shown with that line's number.
fn chain(survey: Survey, file: Size, marked: [Barrier] = []) -> List<Text> {
  hops = chains.shortest(survey.reach, file) else panic("only a reached file's chain is shown")
  files = hops.map(hop => hop.from) + [file]
  var lines: List<Text> = ["  start at {name(survey, files[0])}"]
  for index, hop in hops {
    to = files[index + 1]
    mark = doors.line_that_shuts(marked, hop.from, to).map(line => " (shut by line {line})") else ""
    lines.push("  {door(survey, hop, to)}{mark}")
  }

  lines
}

fn door(survey: Survey, hop: Hop, to: Size) -> Text {
  found = survey.reach.references[hop.from] else panic("a hop comes from a file that was read")
  reference = found[hop.reference]
  place = "{name(survey, hop.from)}:{reference.line}"
  "{place}: \"{shown(reference.spelling)}\" -> {name(survey, to)}"
}

// Describes one file's dead ends, in order of the names that they lead to.
pub fn dead_ends_of(survey: Survey, from: Size) -> List<Text> {
  ends = dead_ends.of(survey.reach, from)
  ends.keys().sorted().map(to => door(survey, Hop { from, reference: ends[to] }, to))
}

// Says why the export has to stop. A forbidden file whose chain comes straight from another one is
// only counted, or one door into an unfinished world would be lost among all that world's files.
pub fn stops(survey: Survey) -> List<Text> {
  var lines = List<Text>(), behind = 0
  for spot in survey.blind_spots {
    if spot.stops_export { lines.push(describe_blind_spot(survey, spot)) }
  }

  for file, maybe_visit in survey.reach.visits {
    visit = maybe_visit else continue
    is_forbidden = survey.holds_forbidden(file)
    if is_forbidden and visit.hop is some(hop) and survey.holds_forbidden(hop.from) {
      behind += 1
    } else if is_forbidden or survey.unreadable.has(file) {
      lines.append(explanation(survey, file))
    }
  }

  if behind > 0 {
    lines.push(
      "That leads on to {behind.with_noun("more forbidden file", "more forbidden files")}."
    )
  }

  lines
}

pub fn warnings(survey: Survey) -> List<Text> {
  spots = survey.blind_spots.filter(spot => not spot.stops_export)
  idle = survey.reach.barriers.filter(barrier => not survey.reach.meets(barrier))
  unused = survey.stand_ins.filter((file, _) => not survey.reach.has(file)).values()
  about_plan = spots.map(spot => describe_blind_spot(survey, spot))
    + idle.map(barrier => about_line(barrier.line, "warning: this shuts no door"))
    + unused.map(stand_in => about_line(stand_in.line, "warning: this swaps no file"))
  about_plan + survey.warnings.map(warning => {
    place = "{name(survey, warning.file)}:{warning.line}"
    "{place}: warning: \"{shown(warning.spelling)}\" {warning.concern.message}"
  })
}

fn describe_blind_spot(survey: Survey, spot: BlindSpot) -> Text {
  line = spot.rule.line
  problem = "\"{shown(spot.rule.spelling)}\" can't be checked"
  place = name(survey, spot.place)
  if spot.stops_export {
    return about_line(line, "{problem}, as {place} is a link that leaves the assets")
  }

  content = survey.catalog.assets[spot.place].content
  :unseen(obstacle) = content else panic("a blind spot is an unseen place")
  about_line(line, "warning: {problem} at {place} ({shown(obstacle.reason)})")
}

pub fn summary(survey: Survey) -> List<Text> {
  count = survey.reach.files().size
  left = survey.catalog.assets.size - count
  var lines: List<Text> = ["Exported {count.with_noun("file", "files")}, and left {left} behind."]
  ends = dead_ends.count(survey.reach)
  if ends > 0 { lines.push("The demo has {ends.with_noun("dead end")}.") }
  lines
}
