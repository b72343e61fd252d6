import cli
import io
import system
import ./archive
import ./budget { Budget }
import ./contents { Contents }
import ./costs
import ./flaky { BadLine }
import ./lasting { Streak }
import ./links { Pin }
import ./memory
import ./plan { Plan }
import ./recency { RecentCount }
import ./record { BadRecord }
import ./removal
import ./report
import ./rules
import ./streaks { Streaks }
import ./survey { Survey }
import ./trails { Home }

// Thins a folder of nightly builds to a budget. It keeps both sides of each lasting change in test
// results and each build that a link names, and spaces the rest by source changes.
type Command =
  // show what would stay and go, and change nothing
  | plan(folder: cli.File, Limit, Options, Trial)
  | thin(folder: cli.File, Limit, Options)   // remove the builds that don't stay
  | tests(folder: cli.File, Options, Trial)  // show the builds and space that each test holds

data Limit {
  budget: Budget,           // the disk space for builds, such as 40G
  recent: RecentCount = 0,  // keep each branch's N newest builds, as far as the budget allows
}

data Options {
  lasting: Streak = 3,    // a new result has lasted once N builds in a row have it
  links: List<cli.File>,  // another folder whose links protect builds
}

// `thin` doesn't take this, so that everyone thins by the same file.
data Trial {
  flaky: cli.File?,  // a file to read in place of the folder's flaky.txt
}

Command is cli.Cli
Limit is cli.Cli { budget as "--budget SIZE", recent as "--recent N" }
Options is cli.Cli { lasting as "--lasting N", links as "--links FOLDER" }
Trial is cli.Cli { flaky as "--flaky FILE" }

table Ending  | exit_code: u8 {
  done        | 0
  over_budget | 1
  not_started | 2
  unfinished  | 3
}

// Nothing but the last three of these, which have rules of their own, changes a file.
claim never uses files except [
  files.read,
  io.Folder.open_to_edit,
  io.Folder.lock,
  removal.hide_unkept,
  removal.erase_hidden,
  memory.apply,
]

claim never uses removal.hide_unkept except [thin]
claim never uses removal.erase_hidden except [thin]

fn complain(message: Str) { io.print_error("nightlies: {system.unquoted_line(message)}") }

// Whether these include the links beside the builds that name any of those that were found.
spec fn has_links_beside(pins: [Pin], top: io.Folder, found: Survey) -> Bool {
  any links.beside_builds(home, ids, folders) returned named {
    identical(home.top, top)
      and links.is_index(ids, found.folder_ids)
      and identical(folders, found.folders)
      and every pin in named { pins.has(pin) }
  }
}

// Whether the same goes for the links in another folder.
spec fn has_links_in(pins: [Pin], other: Path, top: io.Folder, found: Survey) -> Bool {
  any links.in_folder(searched, home, ids, folders) returned named {
    searched == other
      and identical(home.top, top)
      and links.is_index(ids, found.folder_ids)
      and identical(folders, found.folders)
      and every pin in named { pins.has(pin) }
  }
}

// Whether these include the builds that were found to hold a folder of links.
spec fn has_holders_of(pins: [Pin], folder: cli.File, found: Survey) -> Bool {
  any links.holders_of(held, _, ids) returned holders {
    identical(held, folder)
      and links.is_index(ids, found.folder_ids)
      and every pin in holders { pins.has(pin) }
  }
}

// Whether each place outside the builds has been searched, and these include all that was found.
spec fn has_outside_links(
  pins: [Pin],
  top: io.Folder,
  other_folders: [cli.File],
  found: Survey,
) -> Bool {
  has_links_beside(pins, top, found) and every folder in other_folders {
    has_links_in(pins, folder.path(), top, found) and has_holders_of(pins, folder, found)
  }
}

// Whether the same goes for each place that may hold a link.
spec fn has_all_links(
  pins: [Pin],
  top: io.Folder,
  other_folders: [cli.File],
  found: Survey,
  measured: Contents,
) -> Bool {
  (any links.between_builds(home, inside, ids) returned named {
    identical(home.top, top)
      and inside == measured.inside
      and links.is_index(ids, found.folder_ids)
      and every pin in named { pins.has(pin) }
  }) and has_outside_links(pins, top, other_folders, found)
}

// Whether the plan goes by the sizes that were measured, and keeps each build with a mount in it.
spec fn respects(plan: Plan, measured: Contents) -> Bool {
  plan.space == measured.space and every build in 0..min(plan.kept.size, measured.inside.size) {
    measured.inside[build].mount_points.is_empty() or plan.kept[build]
  }
}

spec fn keeps_all(plan: Plan, pins: [Pin]) -> Bool {
  every pin in pins { pin.build < plan.kept.size and plan.kept[pin.build] }
}

// Whether the plan is for these builds and options, and keeps all that it has to.
spec fn is_safe(
  plan: Plan,
  top: io.Folder,
  found: Survey,
  limit: Limit,
  options: Options,
  streaks: Streaks,
) -> Bool {
  plan.builds == found.history.builds
    and plan.budget == limit.budget.bytes
    and rules.are_recent(plan.recent, plan.builds, limit.recent)
    and (every build in 0..plan.kept.size {
      if rules.must_stay(found.history, streaks, build) { plan.kept[build] }
    })
    and any contents.of_builds(_, builds) returned measured {
      builds == plan.builds and respects(plan, measured) and any pins: List<Pin> {
        has_all_links(pins, top, options.links, found, measured) and keeps_all(plan, pins)
      }
    }
}

fn outside_links(home: Home, other_folders: [cli.File], found: Survey) -> List<Pin> {
  claim if succeeds { has_outside_links(result, home.top, other_folders, found) }

  ids = links.index(found.folder_ids)
  var pins = links.beside_builds(home, ids, found.folders)
  for at, folder in other_folders {
    invariant has_outside_links(pins, home.top, other_folders[..at], found)

    pins.append(links.in_folder(folder.path(), home, ids, found.folders))
    pins.append(links.holders_of(folder, home, ids))
  }

  pins
}

fn make_plan(home: Home, found: Survey, limit: Limit, options: Options, streaks: Streaks) -> Plan {
  claim if succeeds { is_safe(result, home.top, found, limit, options, streaks) }

  // A link counts whichever search finds it.
  claim if succeeds {
    (every links.between_builds returned pins { keeps_all(result, pins) })
      and every outside_links returned pins { keeps_all(result, pins) }
  }

  // A search can miss a link that moves, so there are two, and one move can't spoil both. People
  // make the links outside the builds, so those are read last, to be as fresh as they can be.
  ids = links.index(found.folder_ids)
  measured = contents.of_builds(home.top, found.history.builds)
  var pins = links.between_builds(home, measured.inside, ids)
  pins.append(outside_links(home, options.links, found))

  moved = contents.moved_links(home.top, found.history.builds, measured.inside)
  pins.append(links.between_builds(home, moved, ids))
  pins.append(outside_links(home, options.links, found))

  home.confirm()
  Plan.new(found.history, measured, pins, limit.budget.bytes, streaks, limit.recent)
}

// Returns whether all of it was written.
fn print_report(text: Str) -> Bool {
  io.write_stdout(text) catch e {
    complain("the report is incomplete: {e.unquoted()}")
    return false
  }

  true
}

fn show(text: Str, plan: Plan) -> Ending {
  is_written = print_report(text)
  left_out = plan.recent_left_out()
  if left_out > 0 {
    builds = left_out.with_noun("build", "builds")
    complain("the budget has no room for {builds} that --recent asks for")
  }

  excess = plan.excess()
  if excess is some(bytes) {
    complain("the protected builds exceed the budget by {report.size_text(bytes)}, and all stay")
  }

  if not is_written { :unfinished } else if excess is none { :done } else { :over_budget }
}

fn warn_of_unmatched(streaks: Streaks, found: Survey) {
  for place in streaks.unmatched(found.history) {
    complain("{place} matches no test in any record")
  }
}

fn Trial.streaks(self, top: io.Folder, path: Path, usual: Streak) -> Streaks {
  if @flaky is some(file) {
    flaky.read(file.path(), usual)
  } else {
    flaky.in_folder(top, path, usual)
  }
}

fn preview(path: Path, limit: Limit, options: Options, trial: Trial) -> Ending {
  // A plan changes nothing.
  claim never uses files except [files.read, io.Folder.lock]

  top = io.Folder.open_to_read(path)
  home = Home.new(top, path)
  _lock = top.lock(shared: true)
  streaks = trial.streaks(top, path, options.lasting)
  found = survey.survey(top)
  plan = make_plan(home, found, limit, options, streaks)
  warn_of_unmatched(streaks, found)
  show(report.text(plan, found.folders), plan)
}

fn show_costs(path: Path, options: Options, trial: Trial) -> Ending {
  // This changes nothing either.
  claim never uses files except [files.read, io.Folder.lock]

  top = io.Folder.open_to_read(path)
  home = Home.new(top, path)
  _lock = top.lock(shared: true)
  streaks = trial.streaks(top, path, options.lasting)
  found = survey.survey(top)

  // The same builds are protected whatever the budget.
  plan = make_plan(home, found, Limit { budget: Budget { bytes: 0 } }, options, streaks)
  warn_of_unmatched(streaks, found)
  text = report.costs_text(plan, costs.of_tests(plan, found.history, streaks))
  if print_report(text) { :done } else { :unfinished }
}

fn thin(path: Path, limit: Limit, options: Options) -> Ending {
  // Nothing is removed but by a safe plan for the builds that were found in that same folder,
  // with the numbers in its flaky.txt.
  claim before removal.hide_unkept(folder, chosen, found, _) {
    any survey.survey(surveyed) returned builds {
      identical(surveyed, folder)
        and identical(found, builds)
        and any flaky.in_folder(opened, searched, usual) returned streaks {
          identical(opened, folder)
            and searched == path
            and usual == options.lasting
            and is_safe(chosen, folder, builds, limit, options, streaks)
        }
    }
  }

  // Nothing is erased or remembered either if that file can't be read or understood.
  claim before removal.erase_hidden(folder, _) {
    flaky.in_folder(folder: path) returned _
      and any survey.survey(surveyed) returned _ { identical(surveyed, folder) }
  }

  claim before memory.apply(_, _, _) { flaky.in_folder(folder: path) returned _ }

  top = io.Folder.open_to_edit(path)
  home = Home.new(top, path)
  _lock = top.lock()
  streaks = flaky.in_folder(top, path, options.lasting)
  found = survey.survey(top)
  plan = make_plan(home, found, limit, options, streaks)

  // The report comes last, since it may be going to a log on the disk that's full.
  var (left, stale) = memory.before_removals(top, found, plan.kept)
  var progress = removal.hide_unkept(top, plan, found, stale)
  memory.once_hidden(top, found, progress.hidden, edit left)
  removal.finish(top, edit progress)
  problems = progress.problems + memory.after_removals(top, found, left)
  archived_bytes = some(archive.total_bytes(top)) catch e {
    complain("couldn't measure the records: {e.unquoted()}")
    none
  }

  warn_of_unmatched(streaks, found)
  outcome = report.outcome(progress.removed, archived_bytes)
  ending = show(report.text(plan, found.folders) + outcome, plan)
  for problem in problems { complain(problem) }
  if problems.is_empty() { ending } else { :unfinished }
}

fn main() -> u8 {
  // It only thins when it's told to, and then with the folder and the options that it was given.
  claim before thin(path, limit, options) {
    any cli.read<Command>(_) returned command {
      command is :thin(folder, given_limit, given)
        and path == folder.path()
        and limit == given_limit
        and identical(options, given)
    }
  }

  command = cli.read<Command>("nightlies") catch e { return cli.report(e) }
  ending = match command {
    :plan(folder, limit, options, trial) => preview(folder.path(), limit, options, trial)
    :thin(folder, limit, options) => thin(folder.path(), limit, options)
    :tests(folder, options, trial) => show_costs(folder.path(), options, trial)
  } catch e {
    match e {
      BadRecord(bad) => complain("{bad.path}: {bad.problem}")
      BadLine(bad) => complain("{bad.place}: {bad.problem.message}")
      io.Error(error) => complain(error.unquoted())
    }

    Ending.not_started
  }

  ending.exit_code
}
