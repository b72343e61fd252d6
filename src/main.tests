// These tests run the real main on a simulated machine.
import sim
import tasks
import server/scenarios {
  CommandResult, check_concurrent, read_file, run_command, start_command, write_file,
}
import ./scenes/helpers {
  Room, add_libs, add_night, add_nights, all_files, at_each_file_operation, is_whole, kept_in, link,
  names_in, rewrite_record, run_unheard,
}

pub fn with_tool(scene: fn()) { scenarios.run(main, autostart: false, scene) }

test "a plan shows what stays and why, and the gaps, and changes nothing" with scenarios {
  with_tool(() => {
    add_nights("PPPFFFFFFF")
    link("b/bug-7", "n2")
    write_file("b/docs/index.html", "")
    write_file("b/.upload/build.json", "half a rec")
    before = all_files()
    report = """
              build  branch  changes     size  why
      keep    n1     main         10  8.0 KiB  oldest on linux
      keep    n2     main         20  8.0 KiB  linked by b/bug-7
      keep    n3     main         30  8.0 KiB  before io broke on linux
      keep    n4     main         40  8.0 KiB  after io broke on linux
      remove  n5     main         50  8.0 KiB
      remove  n6     main         60  8.0 KiB
      keep    n7     main         70  8.0 KiB  spacing
      remove  n8     main         80  8.0 KiB
      remove  n9     main         90  8.0 KiB
      keep    n10    main        100  8.0 KiB  newest on linux

      main on linux: the largest gap is 30 changes (it was 10)
        n1  ..  n2   10  #####
        n2  ..  n3   10  #####
        n3  ..  n4   10  #####
        n4  ..  n7   30  ###############
        n7  ..  n10  30  ###############

      To keep: 6 builds (5 protected), 48.0 KiB of the 50.0 KiB budget.
      To remove: 4 builds, 32.0 KiB.
      Left alone, with no build.json: docs

      """
    expect run_command("plan b --budget 50K") == CommandResult { stdout: report }
    expect all_files() == before
  })
}

test "protected builds stay over the budget, and the excess is reported" with scenarios {
  with_tool(() => {
    add_nights("PPPFFFF")
    result = run_command("plan b --budget 25K")
    expect kept_in(result) == "n1 n3 n4 n7" and result.exit_code == 1
    expect result.stderr
      == "nightlies: the protected builds exceed the budget by 7.0 KiB, and all stay\n"
    expect run_command("plan b --budget 32K").exit_code == 0
  })
}

test "--lasting sets how long a change has to last, and --links adds links from elsewhere"
    with scenarios {
  with_tool(() => {
    add_nights("PPPFFPPPP")
    add_libs()
    write_file("site/index.html", "")
    link("site/stable", "../b/n7/lib/io.so")
    expect kept_in(run_command("plan b --budget 0B")) == "n1 n9"
    expect kept_in(run_command("plan b --budget 0B --lasting 2")) == "n1 n3 n4 n5 n6 n9"
    expect kept_in(run_command("plan b --budget 0B --links site")) == "n1 n7 n9"
  })
}

test "a folder with no builds has nothing to thin" with scenarios {
  with_tool(() => {
    write_file("b/README", "")
    expect run_command("plan b --budget 1G") == CommandResult {
      stdout: "To keep: 0 builds (0 protected), 0 B of the 1.0 GiB budget.\nTo remove: 0 builds, 0 B.\n",
    }
  })
}

test "a name from a record can't put control characters on the terminal" with scenarios {
  with_tool(() => {
    write_file("b/n1/build.json", `{"branch":"a\u001b[2J","changes":1,"platforms":{"x\u001b":{}}}`)
    result = run_command("plan b --budget 1G")
    expect result.exit_code == 0 and not result.stdout.has(27)
  })
}

test "a damaged record, a missing folder or a bad option is an error" with scenarios {
  with_tool(() => {
    add_nights("PPP")
    for (arguments, message) in [
      ("x --budget 1G", "x: no such file or folder"),
      ("b --budget 1G --links x", "x: no such file or folder"),
      ("b --budget 30", "--budget must be a size with a unit, such as 500M or 40G (see --help)"),
      ("b --budget 1G --lasting 0", "--lasting: has to be at least 1 (see --help)"),
    ] {
      expect run_command("plan {arguments}")
        == CommandResult { exit_code: 2, stderr: "nightlies: {message}\n" }
    }

    write_file("b/n2/build.json", `{"branch":"main","changes":-7,"platforms":{}}`)
    expect run_command("plan b --budget 1G") == CommandResult {
      exit_code: 2,
      stderr: "nightlies: b/n2/build.json: \"changes\": can't be negative\n",
    }
  })
}

table Concurrent | arguments: Str {
  plan           | "plan b --budget 48K"
  thin           | "thin b --budget 48K"
  thin_more      | "thin b --budget 32K"
  tests          | "tests b"
}

test "two commands at once act as if one ran after the other" (
  first: Concurrent,
  second: Concurrent,
) with scenarios {
  with_tool(() => {
    add_nights("PPPP")
    add_libs()
    check_concurrent(first.arguments, second.arguments)
  })
}

test "a link that's made while the builds are being measured still protects" with scenarios {
  with_tool(() => {
    add_nights("PPP")
    add_libs()
    (result, _) = sim.pause_at_file_operation(
      each(1..40),
      1m,
      () => run_command("thin b --budget 0B"),
      _ => link("b/pin", "n2"),
    )
    expect result.exit_code == 1 and is_whole("n2")
  })
}

test "a build with many reasons shows the first two, and counts the rest" with scenarios {
  with_tool(() => {
    add_nights("PF")
    link("b/latest", "n2")
    link("b/pin", "n2")
    expect run_command("plan b --budget 1G").stdout
      .contains("8.0 KiB  linked by b/pin; linked by b/latest; and 2 more\n")
  })
}

test "a build whose record is corrected during a run stays, and the other removals go ahead"
    with scenarios {
  with_tool(() => {
    add_nights("PPPPP")
    for page in 0..300 { write_file("site/{page}/index.html", "") }

    // By this operation, the records have been read and the site is being searched.
    (result, _) = sim.pause_at_file_operation(
      500,
      1m,
      () => run_command("thin b --budget 16K --links site"),
      _ => add_night(4, 'F'),
    )

    expect names_in("b") == ".remembered .removed n1 n4 n5" and result.exit_code == 3
    expect result.stderr.starts_with("nightlies: couldn't remove n4: b/n4/build.json: ")
    expect kept_in(run_command("thin b --budget 24K")) == "n1 n4 n5"
  })
}

fn replace_in(path: Path, from: Str, to: Str) {
  io.save(path, io.read_text(path).replace(from, to))
}

type Rewrite = corrected | remade | of_another_source | damaged | reordered

// The report shows which record of n2 the plan was made for, since only the first lets it go.
test "whenever a record changes, its build is only removed by a plan for that same record"
    with scenarios {
  set_time_limit(120s)
  with_tool(() => {
    add_nights("PPP")
    rewrite = each(Rewrite.all)
    result = at_each_file_operation(200, "thin b --budget 16K", _ => {
      // Once it's hidden, there's no build to change.
      if not io.exists("b/n2") { return }
      match rewrite {
        :corrected => add_night(2, 'F')
        :remade => {
          io.remove_tree("b/n2")
          add_night(2, 'F')
        }
        :of_another_source => replace_in("b/n2/build.json", "20", "40")
        :damaged => replace_in("b/n2/build.json", "20", "-1")
        :reordered => rewrite_record(2, "pass")
      }

      write_file("rewritten.json", io.read("b/n2/build.json"))
    })

    rewritten = read_file("rewritten.json")
    if rewritten is none or rewrite is :reordered {
      expect result.exit_code == 0 and names_in("b") == ".remembered .removed n1 n3"
    } else {
      expect read_file("b/n2/build.json") == rewritten and io.exists("b/n2/io.so")
      is_stale = result.stdout.contains("remove  n2")
      expect (result.exit_code == 3) == is_stale
      expect result.stderr.contains("couldn't remove n2: b/n2") == is_stale
    }
  })
}

test "if the folder is moved or its link is switched during a run, nothing is removed"
    with scenarios {
  with_tool(() => {
    add_nights("PPPPP")
    link("b/bug-17", "n3")
    is_link = each(false, true)
    if is_link {
      io.rename("b", "b-2026")
      link("b", "b-2026")
    }

    // By this operation, the folder is open and its records are being read.
    (result, _) = sim.pause_at_file_operation(
      30,
      1m,
      () => run_command("thin b --budget 16K"),
      _ => {
        if is_link {
          io.make_folders("b-2027")
          io.remove("b")
          link("b", "b-2027")
        } else {
          io.rename("b", "b-2026")
          io.make_folders("b")
        }
      },
    )

    expect names_in("b-2026") == "bug-17 n1 n2 n3 n4 n5" and names_in("b") == ""
    expect result.exit_code == 2 and result.stderr.starts_with("nightlies: b: ")
  })
}

type Move = renamed | replaced | switched | parent_renamed

// The builds are in srv/disk, which b links to. Making a move again undoes it.
fn make_move(move: Move) {
  match move {
    :renamed => swap_names("srv/disk", "srv/elsewhere")
    :replaced => swap_names("srv/disk", "srv/spare")
    :switched => swap_names("b", "to-spare")
    :parent_renamed => swap_names("srv", "elsewhere")
  }
}

// Either of them may be missing.
fn swap_names(one: Path, other: Path) {
  between: Path = "between"
  for (from, to) in [(one, between), (other, one), (between, other)] {
    io.rename(from, to) catch io.Error { reason: :missing, .. } {}
  }
}

type Hold = beside | absolute | out_and_in | from_a_build | from_the_site | links_folder | flaky

// Makes n3 a build that has to stay, and returns the options that that takes.
fn hold_n3(hold: Hold) -> Str {
  match hold {
    :beside => link("b/bug-17", "n3")
    :absolute => link("b/bug-17", "/here/b/n3")
    :out_and_in => link("b/bug-17", "../disk/n1/../n3")
    :from_a_build => link("b/n1/next", "../n3")
    :from_the_site => link("site/download", "../b/n3/io.so")
    :links_folder => return "--links b/n3"
    :flaky => {
      add_night(2, 'F')
      write_file("b/flaky.txt", "1 * io\n")
    }
  }

  "--links site"
}

type OperationCount = Int where 1 <= it <= 60

// Runs a command, and calls `act` after each of these numbers of file operations in turn.
fn with_interruptions(arguments: Str, waits: [OperationCount], act: concurrent fn()) -> Int? {
  process = start_command(arguments)
  for wait in waits {
    acted = tasks.Notify.new()
    _ = sim.pause_at_file_operation(
      wait,
      1m,
      () => acted.wait(1s),
      _ => {
        act()
        acted.wake_all()
      },
    )
  }

  process.wait_for_exit(1m)
}

test "however often the folder moves during a run, no build is lost that had to stay" (
  move: Move,
  hold: Hold,
  waits: List<OperationCount>,
) with scenarios {
  with_tool(() => {
    for folder in ["site", "srv"] { io.make_folders(system.any_path(folder)) }
    add_nights("PPPPPP")
    io.rename("b", "srv/spare")
    link("to-spare", "srv/spare")
    add_nights("PPPPPP")
    options = hold_n3(hold)
    io.rename("b", "srv/disk")
    link("b", "srv/disk")

    builds = io.Folder.open_to_read("b")
    exit_code = with_interruptions("thin b --budget 0B {options}", waits, () => make_move(move))
    expect builds.exists("n3/io.so")
    if exit_code == 2 { expect builds.exists("n5") } else { expect exit_code == 1 }
  })
}

test "a link still protects if its folder is renamed while the site is searched" with scenarios {
  with_tool(() => {
    add_nights("PPPPP")
    for page in 0..300 { write_file("site/docs/{page}/index.html", "") }
    io.make_folders("site/rc")
    link("site/rc/download", "../../b/n2")

    // By this operation, site has been listed and site/docs is being searched.
    (result, _) = sim.pause_at_file_operation(
      500,
      1m,
      () => run_command("thin b --budget 24K --links site"),
      _ => io.rename("site/rc", "site/v1"),
    )

    expect names_in("b") == ".remembered .removed n1 n2 n5" and result.exit_code == 0
  })
}

// Folders in which a link may be, both early and late in each search.
table Shelf  | path: Str {
  old_build  | "b/n1"
  new_build  | "b/n3"
  beside     | "b/tags"
  site_start | "site/a"
  site_end   | "site/z"
}

test "wherever and whenever a link is moved during a run, its build stays" (
  from: Shelf,
  to: Shelf,
  is_folder_moved: Bool,
) with scenarios {
  set_time_limit(120s)
  with_tool(() => {
    add_nights("PPP")
    for shelf in Shelf.all { io.make_folders(system.any_path(shelf.path)) }
    io.make_folders(system.any_path("{from.path}/rc"))
    link(system.any_path("{from.path}/rc/download"), "/here/b/n2")
    moved =
      system.any_path(if is_folder_moved { "{from.path}/rc" } else { "{from.path}/rc/download" })
    result = at_each_file_operation(300, "thin b --budget 0B --links site", _ => {
      io.rename(moved, system.any_path("{to.path}/v1"))
    })

    expect io.exists("b/n2/io.so")

    // It may stop if the link goes just as it's being read.
    expect result.exit_code == 1
      or (result.exit_code == 2 and result.stderr.ends_with(": no such file or folder\n"))
  })
}

test "plain files that come and go in a busy site don't stop thinning" (waits: List<OperationCount>)
    with scenarios {
  with_tool(() => {
    add_nights("PPPPP")
    folders = ["site", "site/rc", "b"]
    for folder in folders { write_file("{folder}/page-0", "") }
    link("site/rc/download", "../../b/n2")
    exit_code = with_interruptions("thin b --budget 24K --links site", waits, () => {
      for folder in folders {
        swap_names(system.any_path("{folder}/page-0"), system.any_path("{folder}/page-1"))
      }
    })

    expect exit_code == 0 and not io.exists("b/n3") and io.exists("b/n2")
  })
}

test "the excess and the recent builds are still warned of if the report is lost" with scenarios {
  with_tool(() => {
    add_nights("PPPPP")
    result = run_unheard("{each("plan", "thin")} b --budget 0B --recent 5")
    lines = result.stderr.lines()
    expect result.exit_code == 3 and lines[0].starts_with("nightlies: the report is incomplete: ")
    expect lines[1..] == [
      "nightlies: the budget has no room for 3 builds that --recent asks for",
      "nightlies: the protected builds exceed the budget by 16.0 KiB, and all stay",
    ]
  })
}

test "a report that's lost costs no other message, and makes the exit code 3" (
  room: Room,
  recent: Room,
  has_unmatched_line: Bool,
  is_removal_blocked: Bool,
) with scenarios {
  with_tool(() => {
    limit = "--budget {room * 8}K --recent {recent}"
    for arguments in ["plan b {limit}", "thin b {limit}", "tests b"] {
      var results = List<CommandResult>()
      for is_lost in [false, true] {
        io.remove_tree("b")
        add_nights("PPPFFFF")
        if has_unmatched_line { write_file("b/flaky.txt", "4 * zip\n") }
        if is_removal_blocked { write_file("b/.removing-n2", "in the way") }
        results.push(if is_lost { run_unheard(arguments) } else { run_command(arguments) })
      }

      complaint = "nightlies: the report is incomplete: "
      lines = results[1].stderr.lines()
      expect results[1].exit_code == 3 and lines.count(line => line.starts_with(complaint)) == 1
      expect lines.filter(line => not line.starts_with(complaint)) == results[0].stderr.lines()
    }
  })
}
