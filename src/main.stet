import cli
import io
import system
import ./survey { BadRecord }

// Thins a folder of nightly builds to a budget.
type Command =
  | plan(folder: cli.File)  // list the builds

Command is cli.Cli

fn complain(message: Str) { io.print_error("nightlies: {system.unquoted_line(message)}") }

fn run(path: Path) {
  found = survey.survey(io.Folder.open_to_read(path))
  for build in found.history.builds { Console.print("{build.name} {build.branch} {build.changes}") }
}

fn main() -> u8 {
  :plan(folder) = cli.read<Command>("nightlies") catch e { return cli.report(e) }
  run(folder.path()) catch e {
    match e {
      BadRecord(bad) => complain("{bad.path}: {bad.problem}")
      io.Error(error) => complain(error.unquoted())
    }

    return 2
  }

  0
}
