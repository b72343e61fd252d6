import cli
import io
import system
import ./budget { Budget }
import ./contents
import ./lasting { Streak }
import ./links
import ./plan { Plan }
import ./removal
import ./report
import ./survey { BadRecord, Survey }

// Thins a folder of nightly builds to a budget. It keeps both sides of each lasting change in test
// results and each build that a link names, and spaces the rest by source changes.
type Command =
  | plan(folder: cli.File, Options)  // show what would stay and go, and change nothing
  | thin(folder: cli.File, Options)  // remove the builds that don't stay

data Options {
  budget: Budget,         // the disk space for builds, such as 40G
  lasting: Streak = 3,    // a new result has lasted once N builds in a row have it
  links: List<cli.File>,  // another folder whose links protect builds
}

Command is cli.Cli

Options is cli.Cli {
  budget as "--budget SIZE", lasting as "--lasting N", links as "--links FOLDER"
}

table Ending    | exit_code: u8 {
  within_budget | 0
  over_budget   | 1
  not_started   | 2
  unfinished    | 3
}

// Nothing but `carry_out`, which has rules of its own, changes a file.
claim never uses files except [
  files.read,
  io.Folder.open_to_edit,
  io.Folder.lock,
  removal.carry_out,
]

fn complain(message: Str) { io.print_error("nightlies: {system.unquoted_line(message)}") }

fn make_plan(top: io.Folder, path: Path, found: Survey, options: Options) -> Plan {
  measured = contents.of_builds(top, found.history.builds)
  ids = links.index(found.folder_ids)
  var pins = links.between_builds(io.real_path(path), measured.inside, ids)

  // People make these links, so they're read after the slow work, to be as fresh as they can be.
  pins.append(links.in_folder(path, ids))
  for folder in options.links { pins.append(links.in_folder(folder.path(), ids)) }

  Plan.new(found.history, measured, pins, options.budget.bytes, options.lasting)
}

fn show(text: Str, plan: Plan) -> Ending {
  io.write_stdout(text) catch e {
    complain("the report is incomplete: {e.unquoted()}")
    return :unfinished
  }

  excess = plan.excess() else return :within_budget
  complain("the protected builds exceed the budget by {report.size_text(excess)}, and all stay")
  :over_budget
}

fn preview(path: Path, options: Options) -> Ending {
  // A plan changes nothing.
  claim never uses files except [files.read, io.Folder.lock]

  top = io.Folder.open_to_read(path)
  _lock = top.lock(shared: true)
  found = survey.survey(top)
  plan = make_plan(top, path, found, options)
  show(report.text(plan, found.other_folders), plan)
}

fn thin(path: Path, options: Options) -> Ending {
  top = io.Folder.open_to_edit(path)
  _lock = top.lock()
  found = survey.survey(top)
  plan = make_plan(top, path, found, options)

  // The report comes last, since it may be going to a log on the disk that's full.
  progress = removal.carry_out(top, plan, found.folder_ids)
  archived_bytes = some(survey.archived_bytes(top)) catch e {
    complain("couldn't measure the records: {e.unquoted()}")
    none
  }

  outcome = report.outcome(progress.removed, archived_bytes)
  ending = show(report.text(plan, found.other_folders) + outcome, plan)
  for problem in progress.problems { complain(problem) }
  if progress.problems.is_empty() { ending } else { :unfinished }
}

fn main() -> u8 {
  command = cli.read<Command>("nightlies") catch e { return cli.report(e) }
  ending = match command {
    :plan(folder, options) => preview(folder.path(), options)
    :thin(folder, options) => thin(folder.path(), options)
  } catch e {
    match e {
      BadRecord(bad) => complain("{bad.path}: {bad.problem}")
      io.Error(error) => complain(error.unquoted())
    }

    Ending.not_started
  }

  ending.exit_code
}
