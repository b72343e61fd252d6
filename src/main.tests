// These scenes run the real main on a simulated machine, and try its options, its report and its
// exit codes. The others are in scenes/, with a file for each subject.
import json
import server/scenarios { CommandResult, run_command, write_file }
import ./record { Outcome }
import ./scenes/helpers {
  Room, add_build, add_libs, add_nights, all_files, kept_in, link, run_unheard,
}

pub fn with_tool(scene: fn()) { scenarios.run(main, autostart: false, scene) }

test "a plan shows what stays and why, and the gaps, and changes nothing" with scenarios {
  with_tool(() => {
    add_nights("PPPFFFFFFF")
    link("b/bug-7", "n2")
    write_file("b/docs/index.html", "")
    write_file("b/.upload/build.json", "half a rec")
    before = all_files()
    report = """
              build  branch  changes     size  why
      keep    n1     main         10  8.0 KiB  oldest on linux
      keep    n2     main         20  8.0 KiB  linked by b/bug-7
      keep    n3     main         30  8.0 KiB  before io broke on linux
      keep    n4     main         40  8.0 KiB  after io broke on linux
      remove  n5     main         50  8.0 KiB
      remove  n6     main         60  8.0 KiB
      keep    n7     main         70  8.0 KiB  spacing
      remove  n8     main         80  8.0 KiB
      remove  n9     main         90  8.0 KiB
      keep    n10    main        100  8.0 KiB  newest on linux

      main on linux: the largest gap is 30 changes (it was 10)
        n1  ..  n2   10  #####
        n2  ..  n3   10  #####
        n3  ..  n4   10  #####
        n4  ..  n7   30  ###############
        n7  ..  n10  30  ###############

      To keep: 6 builds (5 protected), 48.0 KiB of the 50.0 KiB budget.
      To remove: 4 builds, 32.0 KiB.
      Left alone, with no build.json: docs

      """
    expect run_command("plan b --budget 50K") == CommandResult { stdout: report }
    expect all_files() == before
  })
}

test "each platform has its own ends and its own gaps" with scenarios {
  with_tool(() => {
    add_nights("PPPPPPP")
    for night in [1, 2, 3, 5] {
      var built = record.parse(io.read("b/n{night}/build.json"))
      built.platforms["mac"] = Map.of_pairs([("io", Outcome.passed)])
      if night == 1 {
        built.platforms["arm"] = Map.of_pairs([("io", Outcome.passed)])
      }

      add_build("n{night}", json.encode(built))
    }

    write_file("b/docs/index.html", "docs")
    write_file("b/.upload/build.json", "not a record")
    report = """
              build  branch  changes     size  why
      keep    n1     main         10  8.0 KiB  oldest on arm; newest on arm; and 2 more
      remove  n2     main         20  8.0 KiB
      keep    n3     main         30  8.0 KiB  spacing
      remove  n4     main         40  8.0 KiB
      keep    n5     main         50  8.0 KiB  newest on mac
      remove  n6     main         60  8.0 KiB
      keep    n7     main         70  8.0 KiB  newest on linux

      main on arm: one build, so no gaps

      main on linux: the largest gap is 20 changes (it was 10)
        n1  ..  n3  20  ####################
        n3  ..  n5  20  ####################
        n5  ..  n7  20  ####################

      main on mac: the largest gap is 20 changes (it was 20)
        n1  ..  n3  20  ####################
        n3  ..  n5  20  ####################

      To keep: 4 builds (3 protected), 32.0 KiB of the 32.0 KiB budget.
      To remove: 3 builds, 24.0 KiB.
      Left alone, with no build.json: docs

      """
    expect run_command("plan b --budget 32K") == CommandResult { stdout: report }
  })
}

test "protected builds stay over the budget, and the excess is reported" with scenarios {
  with_tool(() => {
    add_nights("PPPFFFF")
    result = run_command("plan b --budget 25K")
    expect kept_in(result) == "n1 n3 n4 n7" and result.exit_code == 1
    expect result.stderr
      == "nightlies: the protected builds exceed the budget by 7.0 KiB, and all stay\n"
    expect run_command("plan b --budget 32K").exit_code == 0
  })
}

test "--lasting sets how long a change has to last, and --links adds links from elsewhere"
    with scenarios {
  with_tool(() => {
    add_nights("PPPFFPPPP")
    add_libs()
    write_file("site/index.html", "")
    link("site/stable", "../b/n7/lib/io.so")
    expect kept_in(run_command("plan b --budget 0B")) == "n1 n9"
    expect kept_in(run_command("plan b --budget 0B --lasting 2")) == "n1 n3 n4 n5 n6 n9"
    expect kept_in(run_command("plan b --budget 0B --links site")) == "n1 n7 n9"
  })
}

test "a folder with no builds has nothing to thin" with scenarios {
  with_tool(() => {
    write_file("b/README", "")
    expect run_command("plan b --budget 1G") == CommandResult {
      stdout: "To keep: 0 builds (0 protected), 0 B of the 1.0 GiB budget.\nTo remove: 0 builds, 0 B.\n",
    }
  })
}

test "a name from a record can't put control characters on the terminal" with scenarios {
  with_tool(() => {
    write_file("b/n1/build.json", `{"branch":"a\u001b[2J","changes":1,"platforms":{"x\u001b":{}}}`)
    result = run_command("plan b --budget 1G")
    expect result.exit_code == 0 and not result.stdout.has(27)
  })
}

test "a damaged record, a missing folder or a bad option is an error" with scenarios {
  with_tool(() => {
    add_nights("PPP")
    for (arguments, message) in [
      ("x --budget 1G", "x: no such file or folder"),
      ("b --budget 1G --links x", "x: no such file or folder"),
      ("b --budget 30", "--budget must be a size with a unit, such as 500M or 40G (see --help)"),
      ("b --budget 1G --lasting 0", "--lasting: has to be at least 1 (see --help)"),
    ] {
      expect run_command("plan {arguments}")
        == CommandResult { exit_code: 2, stderr: "nightlies: {message}\n" }
    }

    write_file("b/n2/build.json", `{"branch":"main","changes":-7,"platforms":{}}`)
    expect run_command("plan b --budget 1G") == CommandResult {
      exit_code: 2,
      stderr: "nightlies: b/n2/build.json: \"changes\": can't be negative\n",
    }
  })
}

test "thin refuses a budget with no unit, and changes nothing" with scenarios {
  with_tool(() => {
    add_nights("PPPP")
    before = all_files()
    expect run_command("thin b --budget 30") == CommandResult {
      exit_code: 2,
      stderr: "nightlies: --budget must be a size with a unit, such as 500M or 40G (see --help)\n",
    }

    expect all_files() == before
  })
}

test "a build with many reasons shows the first two, and counts the rest" with scenarios {
  with_tool(() => {
    add_nights("PF")
    link("b/latest", "n2")
    link("b/pin", "n2")
    expect run_command("plan b --budget 1G").stdout
      .contains("8.0 KiB  linked by b/pin; linked by b/latest; and 2 more\n")
  })
}

test "the excess and the recent builds are still warned of if the report is lost" with scenarios {
  with_tool(() => {
    add_nights("PPPPP")
    result = run_unheard("{each("plan", "thin")} b --budget 0B --recent 5")
    lines = result.stderr.lines()
    expect result.exit_code == 3 and lines[0].starts_with("nightlies: the report is incomplete: ")
    expect lines[1..] == [
      "nightlies: the budget has no room for 3 builds that --recent asks for",
      "nightlies: the protected builds exceed the budget by 16.0 KiB, and all stay",
    ]
  })
}

test "a report that's lost costs no other message, and makes the exit code 3" (
  room: Room,
  recent: Room,
  has_unmatched_line: Bool,
  is_removal_blocked: Bool,
) with scenarios {
  with_tool(() => {
    limit = "--budget {room * 8}K --recent {recent}"
    for arguments in ["plan b {limit}", "thin b {limit}", "tests b"] {
      var results = List<CommandResult>()
      for is_lost in [false, true] {
        io.remove_tree("b")
        add_nights("PPPFFFF")
        if has_unmatched_line { write_file("b/flaky.txt", "4 * zip\n") }
        if is_removal_blocked { write_file("b/.removing-n2", "in the way") }
        results.push(if is_lost { run_unheard(arguments) } else { run_command(arguments) })
      }

      complaint = "nightlies: the report is incomplete: "
      lines = results[1].stderr.lines()
      expect results[1].exit_code == 3 and lines.count(line => line.starts_with(complaint)) == 1
      expect lines.filter(line => not line.starts_with(complaint)) == results[0].stderr.lines()
    }
  })
}
