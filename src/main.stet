// aboard: ships only the assets that a game's starting levels can reach.
import cli
import io
import system
import ./assets
import ./names
import ./plan { PlanError }
import ./report
import ./scanner
import ./survey { Survey }
import ./variables

const exit_refused: u8 = 1
const exit_failed: u8 = 2

// Ships only the assets that a game's starting levels can reach. PLAN is a file of lines such as
// "start levels/1.lvl" and "forbid levels/world3", whose paths are below the folder ASSETS.
type Command =
  // print the files that an export would copy
  | list(plan: cli.File, assets: cli.File, ListOptions)
  // show the chain that brings in each of FILES, or every file
  | why(plan: cli.File, assets: cli.File, files: List<Text>)

data ListOptions {
  left_behind: Bool,  // print the files that stay behind instead
}

Command is cli.Cli
ListOptions is cli.Cli

// A command line that parses, but can't be carried out.
type Mistake { message: Text }

fn main() -> u8 {
  command = cli.read<Command>("aboard") catch e { return cli.report(e) }
  run(command) catch failure {
    message = match failure {
      PlanError(problem) => describe(problem)
      Mistake(mistake) => mistake.message
      io.Error(problem) => problem.unquoted()
    }

    io.report(exit_failed, "aboard: {system.unquoted_line(message)}")
  }
}

fn describe(problem: PlanError) -> Text {
  match problem {
    :bad_line(line) => "line {line} of the plan: expected start or forbid, and a path in the assets"
    :no_match(line, spelling) => "line {line} of the plan: \"{spelling}\" matches no file"
    :no_start => "the plan has no start line"
  }
}

fn run(command: Command) -> u8 {
  match command {
    :list(plan_file, folder, options) => list(take_survey(plan_file.path(), folder.path()), options)
    :why(plan_file, folder, asked) => why(take_survey(plan_file.path(), folder.path()), asked)
  }
}

fn take_survey(plan_file: Path, folder: Path) -> Survey {
  rules = plan.parse(scanner.decode(io.read(plan_file)))
  top = io.Folder.open_to_read(folder)
  Survey(top, assets.list(top), rules)
}

// Prints the warnings, and returns the files to ship. If there's a reason to stop, it prints that.
fn inspect(survey: Survey) -> List<Size>? {
  for line in report.warnings(survey) + report.stops(survey) { io.print_error(line) }
  survey.cargo()
}

fn list(survey: Survey, options: ListOptions) -> u8 {
  if inspect(survey) is none { return exit_refused }
  for file in 0..survey.catalog.assets.size {
    if survey.reach.has(file) != options.left_behind { Console.print(report.name(survey, file)) }
  }

  0
}

// This answers even when an export would stop, since that's when it's most needed.
fn why(survey: Survey, asked: [Text]) -> u8 {
  var files = if asked.is_empty() { survey.reach.files() } else { [] }
  for spelling in asked {
    name = names.normalize(spelling)
    matches = survey.catalog.targets(variables.parse(name.path))
    if name.ups > 0 or matches.is_empty() {
      fail Mistake { message: "the assets have no file \"{spelling}\"" }
    }

    files.append(matches)
  }

  for file in files {
    for line in report.explanation(survey, file) { Console.print(line) }
  }

  if files.all(file => survey.reach.has(file)) { 0 } else { exit_refused }
}
