// The builds that `--recent` asks for.
import io
import json
import server/scenarios { CommandResult, run_command, write_file }
import ../main { with_tool }
import ../record { Outcome, Record }
import ./helpers { add_build, add_nights, all_files, archive_build, kept_in }

with scenarios

test "the newest builds stay, with spacing around them, until newer ones take their place" {
  with_tool(() => {
    add_nights("PPPPPPPPPPP")
    with_none = """
              build  branch  changes     size  why
      keep    n1     main         10  8.0 KiB  oldest on linux
      remove  n2     main         20  8.0 KiB
      remove  n3     main         30  8.0 KiB
      remove  n4     main         40  8.0 KiB
      remove  n5     main         50  8.0 KiB
      keep    n6     main         60  8.0 KiB  spacing
      remove  n7     main         70  8.0 KiB
      remove  n8     main         80  8.0 KiB
      remove  n9     main         90  8.0 KiB
      remove  n10    main        100  8.0 KiB
      keep    n11    main        110  8.0 KiB  newest on linux

      main on linux: the largest gap is 50 changes (it was 10)
        n1  ..  n6   50  #################
        n6  ..  n11  50  #################

      To keep: 3 builds (2 protected), 24.0 KiB of the 24.0 KiB budget.
      To remove: 8 builds, 64.0 KiB.

      """
    expect run_command("plan b --budget 24K --recent 0") == CommandResult { stdout: with_none }

    at_first = """
              build  branch  changes     size  why
      keep    n1     main         10  8.0 KiB  oldest on linux
      remove  n2     main         20  8.0 KiB
      remove  n3     main         30  8.0 KiB
      remove  n4     main         40  8.0 KiB
      keep    n5     main         50  8.0 KiB  spacing
      remove  n6     main         60  8.0 KiB
      remove  n7     main         70  8.0 KiB
      remove  n8     main         80  8.0 KiB
      keep    n9     main         90  8.0 KiB  recent
      keep    n10    main        100  8.0 KiB  recent
      keep    n11    main        110  8.0 KiB  newest on linux

      main on linux: the largest gap is 40 changes (it was 10)
        n1   ..  n5   40  ####################
        n5   ..  n9   40  ####################
        n9   ..  n10  10  #####
        n10  ..  n11  10  #####

      To keep: 5 builds (2 protected), 40.0 KiB of the 40.0 KiB budget.
      To remove: 6 builds, 48.0 KiB.
      Removed 6 builds.
      The records in .removed take 498 B, on top of the budget.

      """
    expect run_command("thin b --budget 40K --recent 3") == CommandResult { stdout: at_first }

    // The option isn't remembered.
    expect kept_in(run_command("plan b --budget 24K")) == "n1 n5 n11"

    add_nights("PP", first: 12)
    later = """
              build  branch  changes     size  why
      keep    n1     main         10  8.0 KiB  oldest on linux
      keep    n5     main         50  8.0 KiB  spacing
      remove  n9     main         90  8.0 KiB
      remove  n10    main        100  8.0 KiB
      keep    n11    main        110  8.0 KiB  recent
      keep    n12    main        120  8.0 KiB  recent
      keep    n13    main        130  8.0 KiB  newest on linux

      main on linux: the largest gap is 60 changes (it was 40)
        n1   ..  n5   40  ##############
        n5   ..  n11  60  ####################
        n11  ..  n12  10  ####
        n12  ..  n13  10  ####

      To keep: 5 builds (2 protected), 40.0 KiB of the 40.0 KiB budget.
      To remove: 2 builds, 16.0 KiB.
      Removed 2 builds.
      The records in .removed take 665 B, on top of the budget.

      """
    expect run_command("thin b --budget 40K --recent 3") == CommandResult { stdout: later }
  })
}

test "a protected build counts as a recent one, and shows only its own reasons" {
  with_tool(() => {
    add_nights("PPPPPPFFF")
    report = """
              build  branch  changes     size  why
      keep    n1     main         10  8.0 KiB  oldest on linux
      remove  n2     main         20  8.0 KiB
      remove  n3     main         30  8.0 KiB
      remove  n4     main         40  8.0 KiB
      remove  n5     main         50  8.0 KiB
      keep    n6     main         60  8.0 KiB  before io broke on linux
      keep    n7     main         70  8.0 KiB  after io broke on linux
      keep    n8     main         80  8.0 KiB  recent
      keep    n9     main         90  8.0 KiB  newest on linux

      main on linux: the largest gap is 50 changes (it was 10)
        n1  ..  n6  50  #################
        n6  ..  n7  10  ####
        n7  ..  n8  10  ####
        n8  ..  n9  10  ####

      To keep: 5 builds (4 protected), 40.0 KiB of the 40.0 KiB budget.
      To remove: 4 builds, 32.0 KiB.

      """
    expect run_command("plan b --budget 40K --recent 4") == CommandResult { stdout: report }
  })
}

// Adds a build that has no tests.
fn add_untested(name: Str, branch: Str, changes: Size, platforms: [Str] = ["linux"]) {
  no_tests = Map.of(platforms, platform => (Text(platform), Map<Text, Outcome>()))
  add_build(name, json.encode(Record { branch, changes, platforms: no_tests }))
}

test "each branch has its own recent builds, by changes and then name" {
  with_tool(() => {
    for night in 6..=11 { add_untested("n{night}", "main", min(night, 8) * 10) }
    for night in 1..=3 { add_untested("r{night}", "rel", night * 10) }
    report = """
              build  branch  changes     size  why
      keep    n6     main         60  8.0 KiB  oldest on linux
      remove  n7     main         70  8.0 KiB
      keep    n8     main         80  8.0 KiB  recent
      keep    n9     main         80  8.0 KiB  recent
      keep    n10    main         80  8.0 KiB  newest on linux
      keep    n11    main         80  8.0 KiB  newest on linux
      keep    r1     rel          10  8.0 KiB  oldest on linux
      keep    r2     rel          20  8.0 KiB  recent
      keep    r3     rel          30  8.0 KiB  newest on linux

      main on linux: the largest gap is 20 changes (it was 10)
        n6   ..  n8   20  ####################
        n8   ..  n9    0
        n9   ..  n10   0
        n10  ..  n11   0

      rel on linux: the largest gap is 10 changes (it was 10)
        r1  ..  r2  10  ##########
        r2  ..  r3  10  ##########

      To keep: 8 builds (5 protected), 64.0 KiB of the 64.0 KiB budget.
      To remove: 1 build, 8.0 KiB.

      """
    expect run_command("plan b --budget 64K --recent 4") == CommandResult { stdout: report }
  })
}

test "a build with no platforms counts as recent, and one that's gone or incomplete doesn't" {
  with_tool(() => {
    add_nights("PPPPPPPP")
    archive_build("n5")
    add_untested("n6", "main", 60, [])
    write_file("b/n7/build.json", `{"branch":"main","chan`)
    report = """
              build  branch  changes     size  why
      keep    n1     main         10  8.0 KiB  oldest on linux
      remove  n2     main         20  8.0 KiB
      remove  n3     main         30  8.0 KiB
      keep    n4     main         40  8.0 KiB  recent
      keep    n6     main         60  8.0 KiB  recent
      keep    n8     main         80  8.0 KiB  newest on linux

      main on linux: the largest gap is 40 changes (it was 40)
        n1  ..  n4  30  ###############
        n4  ..  n8  40  ####################

      To keep: 4 builds (2 protected), 32.0 KiB of the 32.0 KiB budget.
      To remove: 2 builds, 16.0 KiB.
      Left alone, with an incomplete build.json: n7

      """
    expect run_command("plan b --budget 32K --recent 3") == CommandResult { stdout: report }
  })
}

test "--recent has to be a whole number, and tests refuses it" {
  with_tool(() => {
    add_nights("PPP")
    before = all_files()
    for (arguments, message) in [
      ("thin b --budget 0B --recent 1.5", "--recent has to be an integer"),
      ("thin b --budget 0B --recent -1", "--recent: can't be negative"),
      ("plan b --budget 0B --recent all", "--recent has to be an integer"),
      ("tests b --recent 3", "unknown option --recent"),
    ] {
      expect run_command(arguments)
        == CommandResult { exit_code: 2, stderr: "nightlies: {message} (see --help)\n" }
    }

    expect all_files() == before
  })
}

test "recent builds never exceed the budget, and it says how many had no room" {
  with_tool(() => {
    add_nights("PPPPPP")
    for night in 1..=4 { add_untested("r{night}", "rel", night * 10) }
    result = run_command("{each("plan", "thin")} b --budget 56K --recent 4")
    expect kept_in(result) == "n1 n4 n5 n6 r1 r3 r4" and result.exit_code == 0
    expect result.stdout.contains("7 builds (4 protected), 56.0 KiB of the 56.0 KiB budget")
    expect result.stderr
      == "nightlies: the budget has no room for 2 builds that --recent asks for\n"
  })
}

test "when room is short, the branches take turns to keep their recent builds" {
  with_tool(() => {
    add_nights("PPPPPP")
    for night in 1..=4 {
      add_build("r{night}", io.read_text("b/n{night}/build.json").replace("main", "rel"))
    }

    report = """
              build  branch  changes     size  why
      keep    n1     main         10  8.0 KiB  oldest on linux
      remove  n2     main         20  8.0 KiB
      remove  n3     main         30  8.0 KiB
      keep    n4     main         40  8.0 KiB  recent
      keep    n5     main         50  8.0 KiB  recent
      keep    n6     main         60  8.0 KiB  newest on linux
      keep    r1     rel          10  8.0 KiB  oldest on linux
      remove  r2     rel          20  8.0 KiB
      keep    r3     rel          30  8.0 KiB  recent
      keep    r4     rel          40  8.0 KiB  newest on linux

      main on linux: the largest gap is 30 changes (it was 10)
        n1  ..  n4  30  ###############
        n4  ..  n5  10  #####
        n5  ..  n6  10  #####

      rel on linux: the largest gap is 20 changes (it was 10)
        r1  ..  r3  20  ##########
        r3  ..  r4  10  #####

      To keep: 7 builds (4 protected), 56.0 KiB of the 56.0 KiB budget.
      To remove: 3 builds, 24.0 KiB.

      """
    expect run_command("plan b --budget 56K --recent 4") == CommandResult {
      stdout: report,
      stderr: "nightlies: the budget has no room for 2 builds that --recent asks for\n",
    }
  })
}

test "if the protected builds exceed the budget, --recent keeps no others" {
  with_tool(() => {
    add_nights("PPPFFFF")
    without = run_command("plan b --budget 24K")
    warning = "nightlies: the budget has no room for 1 build that --recent asks for\n"
    expect without.exit_code == 1
    expect run_command("plan b --budget 24K --recent 2")
      == CommandResult { ..without, stderr: warning + without.stderr }
  })
}
