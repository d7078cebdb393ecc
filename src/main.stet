// aboard: ships only the assets that a game's starting levels can reach.
import cli
import error
import io
import sockets
import system
import ./catalog { Catalog }
import ./destination
import ./inputs { Inputs }
import ./names
import ./pattern { Pattern }
import ./plan { PlanError }
import ./report
import ./shipping
import ./survey { Survey }
import ./variables

// Nothing but `ship` writes to the disk, and only `export` calls it.
claim never uses files except [files.read, shipping.ship]
claim never uses shipping.ship except [export]

const cleanup_time = 30s
const exit_refused: u8 = 1
const exit_failed: u8 = 2

// Ships only the assets that a game's starting levels can reach. PLAN is a file of lines such as
// "start levels/1.lvl", "forbid levels/world3" and "shut levels/8.lvl -> levels/world3", whose
// paths are below the folder ASSETS. "shut FROM -> TO" stops references from FROM leading to TO.
// "swap NAME <- FILE" ships a copy of FILE in the place of NAME.
type Command =
  // copy all that's reached into the new folder OUT
  | export(plan: cli.File, assets: cli.File, out: cli.File, ExportOptions)
  // print the files that an export would copy
  | list(plan: cli.File, assets: cli.File, ListOptions)
  // show the chain that brings in each of FILES, or every file
  | why(plan: cli.File, assets: cli.File, files: List<Text>)

data ExportOptions {
  replace: Bool,  // replace OUT, and delete all that it holds
}

data ListOptions {
  left_behind: Bool,  // print the files that stay behind instead
  dead_ends: Bool,    // print the shut doors to files that stay behind instead
} where not (left_behind and dead_ends), "--dead-ends can't be used with --left-behind"

Command is cli.Cli
ExportOptions is cli.Cli
ListOptions is cli.Cli

// A command line that parses, but can't be carried out.
type Mistake { message: Text }

fn main() -> u8 {
  command = cli.read<Command>("aboard") catch e { return cli.report(e) }
  run(command) catch failure {
    message = match failure {
      PlanError(problem) => report.plan_mistake(problem)
      Mistake(mistake) => mistake.message
      error.Error(problem) if problem.code == "exists" =>
        "{problem.operator_message()} (--replace replaces a folder)"
      error.Error(problem) => problem.operator_message()
      io.Error(problem) => problem.unquoted()
    }

    io.report(exit_failed, "aboard: {system.unquoted_line(message)}")
  }
}

fn run(command: Command) -> u8 {
  match command {
    :export(plan_file, folder, out, options) =>
      export(plan_file.path(), folder.path(), out, options)
    :list(plan_file, folder, options) => list(plan_file.path(), folder.path(), options)
    :why(plan_file, folder, asked) => why(plan_file.path(), folder.path(), asked)
  }
}

// Also returns the assets' open folder, for a command that goes on to read from it.
fn take_survey(take given: Inputs) -> (Survey, io.Folder) {
  Inputs { top, plan, listing } = take given
  survey = Survey(top, listing.catalog, plan)
  (survey, top)
}

fn print_problems(survey: Survey) {
  for line in report.warnings(survey) + report.stops(survey) { io.print_error(line) }
}

fn export(plan_file: Path, folder: Path, target: cli.File, options: ExportOptions) -> u8 {
  // Nothing is written among the assets, through a link in them, or over them or the plan.
  claim before shipping.ship(_, _, to, may_replace) {
    to == target.path()
      and io.is_within(to, folder) returned false
      and io.is_within(folder, to) returned false
      and io.is_within(plan_file, to) returned false
      and destination.goes_through_link(target.setting(), folder, _) returned false
      and may_replace == options.replace
  }

  // It only reports success if the demo was written.
  claim if succeeds and result == 0 { shipping.ship returned true }

  given = destination.inputs_if_safe(target, plan_file, folder)
    else fail Mistake { message: "OUT can't be inside the assets, or hold them or the plan" }
  (survey, top) = take_survey(given)
  print_problems(survey)

  // A signal cancels the copy, which then removes its unfinished folder.
  (is_shipped, received) = sockets.until_signal([:int, :term, :hup], cleanup_time, () => {
    shipping.ship(survey, top, target.path(), options.replace)
  })

  if received is some(signal) { Signals.exit_with_signal(signal) }
  if not is_shipped {
    return io.report(exit_refused, "aboard: nothing was exported")
  }

  for line in report.summary(survey) { Console.print(line) }
  0
}

fn list(plan_file: Path, folder: Path, options: ListOptions) -> u8 {
  (survey, _) = take_survey(inputs.read(plan_file, folder))
  print_problems(survey)
  if survey.cargo() is none { return exit_refused }
  for file in 0..survey.catalog.assets.size {
    if options.dead_ends {
      for line in report.dead_ends_of(survey, file) { Console.print(line) }
    } else if survey.reach.has(file) != options.left_behind {
      Console.print(report.entry(survey, file))
    }
  }

  0
}

// This answers even when an export would stop, since that's when it's most needed.
fn why(plan_file: Path, folder: Path, asked: [Text]) -> u8 {
  (survey, top) = take_survey(inputs.read(plan_file, folder))
  var files = if asked.is_empty() { survey.reach.files() } else { [] }
  for spelling in asked { files.append(files_named(survey.catalog, spelling)) }

  are_all_reached = files.all(file => survey.reach.has(file))
  opened: Survey? = if are_all_reached or survey.plan.shuts.is_empty() {
    none
  } else {
    survey.with_doors_open(top)
  }

  for file in files {
    for line in report.explanation(survey, file) { Console.print(line) }
    if opened is some(wider) {
      for line in report.way_through_shut_doors(survey, wider, file) { Console.print(line) }
    }
  }

  if are_all_reached { 0 } else { exit_refused }
}

// A name is only a pattern if no file has it.
fn files_named(catalog: Catalog, spelling: Str) -> List<Size> {
  name = names.normalize(spelling)
  if name.ups == 0 {
    for pattern in [
      Pattern { prefix: spelling },
      Pattern { prefix: name.path },
      variables.parse(name.path),
    ] {
      files = catalog.targets(pattern)
      if not files.is_empty() { return files }
    }
  }

  fail Mistake { message: "the assets have no file \"{spelling}\"" }
}
