// Other runs, and changes to records, links and the builds' folder, while a run is under way.
import io
import sim
import system
import tasks
import server/scenarios { check_concurrent, read_file, run_command, start_command, write_file }
import ../main { with_tool }
import ./helpers {
  add_libs, add_night, add_nights, at_each_file_operation, is_whole, kept_in, link, names_in,
  rewrite_record,
}

with scenarios

table Concurrent | arguments: Str {
  plan           | "plan b --budget 48K"
  thin           | "thin b --budget 48K"
  thin_more      | "thin b --budget 32K"
  tests          | "tests b"
}

test "two commands at once act as if one ran after the other" (
  first: Concurrent,
  second: Concurrent,
) {
  with_tool(() => {
    add_nights("PPPP")
    add_libs()
    check_concurrent(first.arguments, second.arguments)
  })
}

test "a build whose record is corrected during a run stays, and the other removals go ahead" {
  with_tool(() => {
    add_nights("PPPPP")
    for page in 0..300 { write_file("site/{page}/index.html", "") }

    // By this operation, the records have been read and the site is being searched.
    (result, _) = sim.pause_at_file_operation(
      500,
      1m,
      () => run_command("thin b --budget 16K --links site"),
      _ => add_night(4, 'F'),
    )

    expect names_in("b") == ".remembered .removed n1 n4 n5" and result.exit_code == 3
    expect result.stderr.starts_with("nightlies: couldn't remove n4: b/n4/build.json: ")
    expect kept_in(run_command("thin b --budget 24K")) == "n1 n4 n5"
  })
}

fn replace_in(path: Path, from: Str, to: Str) {
  io.save(path, io.read_text(path).replace(from, to))
}

type Rewrite = corrected | remade | of_another_source | damaged | reordered

// The report shows which record of n2 the plan was made for, since only the first lets it go.
test "whenever a record changes, its build is only removed by a plan for that same record" {
  set_time_limit(120s)
  with_tool(() => {
    add_nights("PPP")
    rewrite = each(Rewrite.all)
    result = at_each_file_operation(200, "thin b --budget 16K", _ => {
      // Once it's hidden, there's no build to change.
      if not io.exists("b/n2") { return }
      match rewrite {
        :corrected => add_night(2, 'F')
        :remade => {
          io.remove_tree("b/n2")
          add_night(2, 'F')
        }
        :of_another_source => replace_in("b/n2/build.json", "20", "40")
        :damaged => replace_in("b/n2/build.json", "20", "-1")
        :reordered => rewrite_record(2, "pass")
      }

      write_file("rewritten.json", io.read("b/n2/build.json"))
    })

    rewritten = read_file("rewritten.json")
    if rewritten is none or rewrite is :reordered {
      expect result.exit_code == 0 and names_in("b") == ".remembered .removed n1 n3"
    } else {
      expect read_file("b/n2/build.json") == rewritten and io.exists("b/n2/io.so")
      is_stale = result.stdout.contains("remove  n2")
      expect (result.exit_code == 3) == is_stale
      expect result.stderr.contains("couldn't remove n2: b/n2") == is_stale
    }
  })
}

test "if the folder is moved or its link is switched during a run, nothing is removed" {
  with_tool(() => {
    add_nights("PPPPP")
    link("b/bug-17", "n3")
    is_link = each(false, true)
    if is_link {
      io.rename("b", "b-2026")
      link("b", "b-2026")
    }

    // By this operation, the folder is open and its records are being read.
    (result, _) = sim.pause_at_file_operation(
      30,
      1m,
      () => run_command("thin b --budget 16K"),
      _ => {
        if is_link {
          io.make_folders("b-2027")
          io.remove("b")
          link("b", "b-2027")
        } else {
          io.rename("b", "b-2026")
          io.make_folders("b")
        }
      },
    )

    expect names_in("b-2026") == "bug-17 n1 n2 n3 n4 n5" and names_in("b") == ""
    expect result.exit_code == 2 and result.stderr.starts_with("nightlies: b: ")
  })
}

type Move = renamed | replaced | switched | parent_renamed

// The builds are in srv/disk, which b links to. Making a move again undoes it.
fn make_move(move: Move) {
  match move {
    :renamed => swap_names("srv/disk", "srv/elsewhere")
    :replaced => swap_names("srv/disk", "srv/spare")
    :switched => swap_names("b", "to-spare")
    :parent_renamed => swap_names("srv", "elsewhere")
  }
}

// Either of them may be missing.
fn swap_names(one: Path, other: Path) {
  between: Path = "between"
  for (from, to) in [(one, between), (other, one), (between, other)] {
    io.rename(from, to) catch io.Error { reason: :missing, .. } {}
  }
}

type Hold = beside | absolute | out_and_in | from_a_build | from_the_site | links_folder | flaky

// Makes n3 a build that has to stay, and returns the options that that takes.
fn hold_n3(hold: Hold) -> Str {
  match hold {
    :beside => link("b/bug-17", "n3")
    :absolute => link("b/bug-17", "/here/b/n3")
    :out_and_in => link("b/bug-17", "../disk/n1/../n3")
    :from_a_build => link("b/n1/next", "../n3")
    :from_the_site => link("site/download", "../b/n3/io.so")
    :links_folder => return "--links b/n3"
    :flaky => {
      add_night(2, 'F')
      write_file("b/flaky.txt", "1 * io\n")
    }
  }

  "--links site"
}

type OperationCount = Int where 1 <= it <= 60

// Runs a command, and calls `act` after each of these numbers of file operations in turn.
fn with_interruptions(arguments: Str, waits: [OperationCount], act: concurrent fn()) -> Int? {
  process = start_command(arguments)
  for wait in waits {
    acted = tasks.Notify.new()
    _ = sim.pause_at_file_operation(
      wait,
      1m,
      () => acted.wait(1s),
      _ => {
        act()
        acted.wake_all()
      },
    )
  }

  process.wait_for_exit(1m)
}

test "however often the folder moves during a run, no build is lost that had to stay" (
  move: Move,
  hold: Hold,
  waits: List<OperationCount>,
) {
  with_tool(() => {
    for folder in ["site", "srv"] { io.make_folders(system.any_path(folder)) }
    add_nights("PPPPPP")
    io.rename("b", "srv/spare")
    link("to-spare", "srv/spare")
    add_nights("PPPPPP")
    options = hold_n3(hold)
    io.rename("b", "srv/disk")
    link("b", "srv/disk")

    builds = io.Folder.open_to_read("b")
    exit_code = with_interruptions("thin b --budget 0B {options}", waits, () => make_move(move))
    expect builds.exists("n3/io.so")
    if exit_code == 2 { expect builds.exists("n5") } else { expect exit_code == 1 }
  })
}

test "a link that's made while the builds are being measured still protects" {
  with_tool(() => {
    add_nights("PPP")
    add_libs()
    (result, _) = sim.pause_at_file_operation(
      each(1..40),
      1m,
      () => run_command("thin b --budget 0B"),
      _ => link("b/pin", "n2"),
    )
    expect result.exit_code == 1 and is_whole("n2")
  })
}

test "a link still protects if its folder is renamed while the site is searched" {
  with_tool(() => {
    add_nights("PPPPP")
    for page in 0..300 { write_file("site/docs/{page}/index.html", "") }
    io.make_folders("site/rc")
    link("site/rc/download", "../../b/n2")

    // By this operation, site has been listed and site/docs is being searched.
    (result, _) = sim.pause_at_file_operation(
      500,
      1m,
      () => run_command("thin b --budget 24K --links site"),
      _ => io.rename("site/rc", "site/v1"),
    )

    expect names_in("b") == ".remembered .removed n1 n2 n5" and result.exit_code == 0
  })
}

// Folders in which a link may be, both early and late in each search.
table Shelf  | path: Str {
  old_build  | "b/n1"
  new_build  | "b/n3"
  beside     | "b/tags"
  site_start | "site/a"
  site_end   | "site/z"
}

test "wherever and whenever a link is moved during a run, its build stays" (
  from: Shelf,
  to: Shelf,
  is_folder_moved: Bool,
) {
  set_time_limit(120s)
  with_tool(() => {
    add_nights("PPP")
    for shelf in Shelf.all { io.make_folders(system.any_path(shelf.path)) }
    io.make_folders(system.any_path("{from.path}/rc"))
    link(system.any_path("{from.path}/rc/download"), "/here/b/n2")
    moved =
      system.any_path(if is_folder_moved { "{from.path}/rc" } else { "{from.path}/rc/download" })
    result = at_each_file_operation(300, "thin b --budget 0B --links site", _ => {
      io.rename(moved, system.any_path("{to.path}/v1"))
    })

    expect io.exists("b/n2/io.so")

    // It may stop if the link goes just as it's being read.
    expect result.exit_code == 1
      or (result.exit_code == 2 and result.stderr.ends_with(": no such file or folder\n"))
  })
}

test "plain files that come and go in a busy site don't stop thinning" (
  waits: List<OperationCount>,
) {
  with_tool(() => {
    add_nights("PPPPP")
    folders = ["site", "site/rc", "b"]
    for folder in folders { write_file("{folder}/page-0", "") }
    link("site/rc/download", "../../b/n2")
    exit_code = with_interruptions("thin b --budget 24K --links site", waits, () => {
      for folder in folders {
        swap_names(system.any_path("{folder}/page-0"), system.any_path("{folder}/page-1"))
      }
    })

    expect exit_code == 0 and not io.exists("b/n3") and io.exists("b/n2")
  })
}
