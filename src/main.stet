import cli
import io
import system
import ./archive
import ./budget { Budget }
import ./contents
import ./costs
import ./execution { Tally }
import ./flaky { BadLine }
import ./lasting { Streak }
import ./link_search
import ./links
import ./memory
import ./plan { Plan }
import ./recency { RecentCount }
import ./record { BadRecord }
import ./removal
import ./report
import ./safety
import ./streaks { Streaks }
import ./survey { Survey }
import ./trails { Home }

// Thins a folder of nightly builds to a budget. It keeps both sides of each lasting change in test
// results and each build that a link names, and spaces the rest by source changes.
type Command =
  // show what would stay and go, and change nothing
  | plan(folder: cli.File, Limit, Options, Trial)
  | thin(folder: cli.File, Limit, Options)   // remove the builds that don't stay
  | tests(folder: cli.File, Options, Trial)  // show the builds and space that each test holds

data Limit {
  budget: Budget,           // the disk space for builds, such as 40G
  recent: RecentCount = 0,  // keep each branch's N newest builds, as far as the budget allows
}

data Options {
  lasting: Streak = 3,    // a new result has lasted once N builds in a row have it
  links: List<cli.File>,  // another folder whose links protect builds
}

// `thin` doesn't take this, so that everyone thins by the same file.
data Trial {
  flaky: cli.File?,  // a file to read in place of the folder's flaky.txt
}

Command is cli.Cli
Limit is cli.Cli { budget as "--budget SIZE", recent as "--recent N" }
Options is cli.Cli { lasting as "--lasting N", links as "--links FOLDER" }
Trial is cli.Cli { flaky as "--flaky FILE" }

table Ending  | exit_code: u8 {
  done        | 0
  over_budget | 1
  not_started | 2
  unfinished  | 3
}

// Nothing but the last three of these, which have rules of their own, changes a file.
claim never uses files except [
  files.read,
  io.Folder.open_to_edit,
  io.Folder.lock,
  removal.hide_unkept,
  removal.erase_hidden,
  memory.apply,
]

claim never uses removal.hide_unkept except [thin]
claim never uses removal.erase_hidden except [thin]

fn make_plan(home: Home, found: Survey, limit: Limit, options: Options, streaks: Streaks) -> Plan {
  claim if succeeds {
    safety.is_safe(
      result, home.top, found, limit.budget.bytes, limit.recent, options.links, streaks,
    )
  }

  // A link counts whichever search finds it.
  claim if succeeds {
    (every links.between_builds returned pins { safety.keeps_all(result, pins) })
      and every link_search.outside_links returned pins { safety.keeps_all(result, pins) }
  }

  measured = contents.of_builds(home.top, found.history.builds)
  pins = link_search.find_all(home, found, measured.inside, options.links)
  home.confirm()
  Plan.new(found.history, measured, pins, limit.budget.bytes, streaks, limit.recent)
}

fn Trial.streaks(self, top: io.Folder, path: Path, usual: Streak) -> Streaks {
  if @flaky is some(file) {
    flaky.read(file.path(), usual)
  } else {
    flaky.in_folder(top, path, usual)
  }
}

// A plan, and what it was made from. The folder stays locked until this is dropped.
data Decision { lock: io.Lock, streaks: Streaks, found: Survey, plan: Plan }

// How every command begins. `top` is the folder at `path`, and those that only read it share the
// lock.
fn decide(
  top: io.Folder,
  path: Path,
  limit: Limit,
  options: Options,
  trial: Trial,
  is_shared: Bool,
) -> Decision {
  home = Home.new(top, path)
  lock = top.lock(shared: is_shared)
  streaks = trial.streaks(top, path, options.lasting)
  found = survey.survey(top)
  plan = make_plan(home, found, limit, options, streaks)
  Decision { lock, streaks, found, plan }
}

fn complain(message: Str) { io.print_error("nightlies: {system.unquoted_line(message)}") }

// Returns whether all of it was written.
fn print_report(text: Str) -> Bool {
  io.write_stdout(text) catch e {
    complain("the report is incomplete: {e.unquoted()}")
    return false
  }

  true
}

fn show(text: Str, plan: Plan) -> Ending {
  is_written = print_report(text)
  left_out = plan.recent_left_out()
  if left_out > 0 {
    builds = left_out.with_noun("build", "builds")
    complain("the budget has no room for {builds} that --recent asks for")
  }

  excess = plan.excess()
  if excess is some(bytes) {
    complain("the protected builds exceed the budget by {report.size_text(bytes)}, and all stay")
  }

  if not is_written { :unfinished } else if excess is none { :done } else { :over_budget }
}

fn Decision.warn_of_unmatched(self) {
  for place in @streaks.unmatched(@found.history) {
    complain("{place} matches no test in any record")
  }
}

fn preview(path: Path, limit: Limit, options: Options, trial: Trial) -> Ending {
  // A plan changes nothing.
  claim never uses files except [files.read, io.Folder.lock]

  top = io.Folder.open_to_read(path)
  decided = decide(top, path, limit, options, trial, is_shared: true)
  decided.warn_of_unmatched()
  show(report.text(decided.plan, decided.found.folders), decided.plan)
}

fn show_costs(path: Path, options: Options, trial: Trial) -> Ending {
  // This changes nothing either.
  claim never uses files except [files.read, io.Folder.lock]

  // The same builds are protected whatever the budget.
  no_room = Limit { budget: Budget { bytes: 0 } }
  top = io.Folder.open_to_read(path)
  decided = decide(top, path, no_room, options, trial, is_shared: true)
  decided.warn_of_unmatched()
  by_test = costs.of_tests(decided.plan, decided.found.history, decided.streaks)
  if print_report(report.costs_text(decided.plan, by_test)) { :done } else { :unfinished }
}

fn thin(path: Path, limit: Limit, options: Options) -> Ending {
  // Nothing is removed but by a safe plan for the builds that were found in that same folder,
  // with the numbers in its flaky.txt.
  claim before removal.hide_unkept(folder, chosen, found, _) {
    any survey.survey(surveyed) returned builds {
      identical(surveyed, folder)
        and identical(found, builds)
        and any flaky.in_folder(opened, searched, usual) returned streaks {
          identical(opened, folder)
            and searched == path
            and usual == options.lasting
            and safety.is_safe(
              chosen, folder, builds, limit.budget.bytes, limit.recent, options.links, streaks,
            )
        }
    }
  }

  // Nothing is erased or remembered either if that file can't be read or understood.
  claim before removal.erase_hidden(folder, _) {
    flaky.in_folder(folder: path) returned _
      and any survey.survey(surveyed) returned _ { identical(surveyed, folder) }
  }

  claim before memory.apply(_, _, _) { flaky.in_folder(folder: path) returned _ }

  top = io.Folder.open_to_edit(path)
  decided = decide(top, path, limit, options, Trial { flaky: none }, is_shared: false)

  // The report comes last, since it may be going to a log on the disk that's full.
  Tally { removed, problems } = execution.carry_out(top, decided.plan, decided.found)
  archived_bytes = some(archive.total_bytes(top)) catch e {
    complain("couldn't measure the records: {e.unquoted()}")
    none
  }

  decided.warn_of_unmatched()
  outcome = report.outcome(removed, archived_bytes)
  ending = show(report.text(decided.plan, decided.found.folders) + outcome, decided.plan)
  for problem in problems { complain(problem) }
  if problems.is_empty() { ending } else { :unfinished }
}

fn main() -> u8 {
  // It only thins when it's told to, and then with the folder and the options that it was given.
  claim before thin(path, limit, options) {
    any cli.read<Command>(_) returned command {
      command is :thin(folder, given_limit, given)
        and path == folder.path()
        and limit == given_limit
        and identical(options, given)
    }
  }

  command = cli.read<Command>("nightlies") catch e { return cli.report(e) }
  ending = match command {
    :plan(folder, limit, options, trial) => preview(folder.path(), limit, options, trial)
    :thin(folder, limit, options) => thin(folder.path(), limit, options)
    :tests(folder, options, trial) => show_costs(folder.path(), options, trial)
  } catch e {
    match e {
      BadRecord(bad) => complain("{bad.path}: {bad.problem}")
      BadLine(bad) => complain("{bad.place}: {bad.problem.message}")
      io.Error(error) => complain(error.unquoted())
    }

    Ending.not_started
  }

  ending.exit_code
}
