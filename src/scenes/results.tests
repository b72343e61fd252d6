// Which builds are protected by the results of tests that change, are skipped or are dropped.
import server/scenarios { CommandResult, run_command }
import ../main { with_tool }
import ./helpers { add_night, add_nights, add_record, archive_build, names_in, over_budget }

with scenarios

test "thinning every night keeps the build before a change that came while the test was skipped" {
  with_tool(() => {
    for at, letter in "PPPSSSFFF".bytes {
      add_night(at + 1, letter)
      expect run_command("thin b --budget 0B").exit_code == 1
    }

    expect names_in("b") == ".remembered .removed n1 n3 n7 n9"
  })
}

test "the last build to run a skipped test stays, and becomes the one before it broke" {
  with_tool(() => {
    add_nights("PPPSSS")
    while_skipped = """
              build  branch  changes     size  why
      keep    n1     main         10  8.0 KiB  oldest on linux
      remove  n2     main         20  8.0 KiB
      keep    n3     main         30  8.0 KiB  last to run io on linux
      remove  n4     main         40  8.0 KiB
      remove  n5     main         50  8.0 KiB
      keep    n6     main         60  8.0 KiB  newest on linux

      main on linux: the largest gap is 30 changes (it was 10)
        n1  ..  n3  20  ##########
        n3  ..  n6  30  ###############

      To keep: 3 builds (3 protected), 24.0 KiB of the 0 B budget.
      To remove: 3 builds, 24.0 KiB.
      Removed 3 builds.
      The records in .removed take 249 B, on top of the budget.

      """
    expect run_command("thin b --budget 0B") == over_budget(while_skipped, "24.0 KiB")

    add_nights("FFF", first: 7)
    once_broken = """
              build  branch  changes     size  why
      keep    n1     main         10  8.0 KiB  oldest on linux
      keep    n3     main         30  8.0 KiB  before io broke on linux
      remove  n6     main         60  8.0 KiB
      keep    n7     main         70  8.0 KiB  after io broke on linux
      remove  n8     main         80  8.0 KiB
      keep    n9     main         90  8.0 KiB  newest on linux

      main on linux: the largest gap is 40 changes (it was 30)
        n1  ..  n3  20  ##########
        n3  ..  n7  40  ####################
        n7  ..  n9  20  ##########

      To keep: 4 builds (4 protected), 32.0 KiB of the 0 B budget.
      To remove: 2 builds, 16.0 KiB.
      Removed 2 builds.
      The records in .removed take 415 B, on top of the budget.

      """
    expect run_command("thin b --budget 0B") == over_budget(once_broken, "32.0 KiB")
  })
}

test "one skip among the latest builds keeps a test listed" {
  with_tool(() => {
    add_nights("FFSMM")
    report = """
              build  branch  changes     size  why
      keep    n1     main         10  8.0 KiB  oldest on linux
      keep    n2     main         20  8.0 KiB  last to run io on linux
      remove  n3     main         30  8.0 KiB
      remove  n4     main         40  8.0 KiB
      keep    n5     main         50  8.0 KiB  newest on linux

      main on linux: the largest gap is 30 changes (it was 10)
        n1  ..  n2  10  #####
        n2  ..  n5  30  ###############

      To keep: 3 builds (3 protected), 24.0 KiB of the 24.0 KiB budget.
      To remove: 2 builds, 16.0 KiB.

      """
    expect run_command("plan b --budget 24K") == CommandResult { stdout: report }
  })
}

test "a test that none of the latest builds lists has been dropped" {
  with_tool(() => {
    add_nights("FFSMMM")
    report = """
              build  branch  changes     size  why
      keep    n1     main         10  8.0 KiB  oldest on linux
      remove  n2     main         20  8.0 KiB
      remove  n3     main         30  8.0 KiB
      remove  n4     main         40  8.0 KiB
      remove  n5     main         50  8.0 KiB
      keep    n6     main         60  8.0 KiB  newest on linux

      main on linux: the largest gap is 50 changes (it was 10)
        n1  ..  n6  50  #################

      To keep: 2 builds (2 protected), 16.0 KiB of the 16.0 KiB budget.
      To remove: 4 builds, 32.0 KiB.

      """
    expect run_command("plan b --budget 16K") == CommandResult { stdout: report }
  })
}

test "a test that comes back unchanged lets its earlier build go" {
  with_tool(() => {
    add_nights("PPSSSSP")
    report = """
              build  branch  changes     size  why
      keep    n1     main         10  8.0 KiB  oldest on linux
      remove  n2     main         20  8.0 KiB
      remove  n3     main         30  8.0 KiB
      keep    n4     main         40  8.0 KiB  spacing
      remove  n5     main         50  8.0 KiB
      remove  n6     main         60  8.0 KiB
      keep    n7     main         70  8.0 KiB  newest on linux

      main on linux: the largest gap is 30 changes (it was 10)
        n1  ..  n4  30  ###############
        n4  ..  n7  30  ###############

      To keep: 3 builds (2 protected), 24.0 KiB of the 24.0 KiB budget.
      To remove: 4 builds, 32.0 KiB.

      """
    expect run_command("plan b --budget 24K") == CommandResult { stdout: report }
  })
}

test "with --lasting 1, a skip in the latest build keeps a test listed" {
  with_tool(() => {
    add_nights("PPSS")
    report = """
              build  branch  changes     size  why
      keep    n1     main         10  8.0 KiB  oldest on linux
      keep    n2     main         20  8.0 KiB  last to run io on linux
      remove  n3     main         30  8.0 KiB
      keep    n4     main         40  8.0 KiB  newest on linux

      main on linux: the largest gap is 20 changes (it was 10)
        n1  ..  n2  10  ##########
        n2  ..  n4  20  ####################

      To keep: 3 builds (3 protected), 24.0 KiB of the 16.0 KiB budget.
      To remove: 1 build, 8.0 KiB.

      """
    expect run_command("plan b --budget 16K --lasting 1") == over_budget(report, "8.0 KiB")
  })
}

test "a test that has only ever been skipped protects nothing" {
  with_tool(() => {
    add_nights("SSSS")
    report = """
              build  branch  changes     size  why
      keep    n1     main         10  8.0 KiB  oldest on linux
      remove  n2     main         20  8.0 KiB
      remove  n3     main         30  8.0 KiB
      keep    n4     main         40  8.0 KiB  newest on linux

      main on linux: the largest gap is 30 changes (it was 10)
        n1  ..  n4  30  ###############

      To keep: 2 builds (2 protected), 16.0 KiB of the 16.0 KiB budget.
      To remove: 2 builds, 16.0 KiB.

      """
    expect run_command("plan b --budget 16K") == CommandResult { stdout: report }
  })
}

test "if the last build to run a test is gone, the newest remaining one that ran it stays" {
  with_tool(() => {
    add_nights("PPPSSSS")
    archive_build("n3")
    report = """
              build  branch  changes     size  why
      keep    n1     main         10  8.0 KiB  oldest on linux
      keep    n2     main         20  8.0 KiB  last to run io on linux
      remove  n4     main         40  8.0 KiB
      remove  n5     main         50  8.0 KiB
      remove  n6     main         60  8.0 KiB
      keep    n7     main         70  8.0 KiB  newest on linux

      main on linux: the largest gap is 50 changes (it was 20)
        n1  ..  n2  10  ####
        n2  ..  n7  50  #################

      To keep: 3 builds (3 protected), 24.0 KiB of the 24.0 KiB budget.
      To remove: 3 builds, 24.0 KiB.

      """
    expect run_command("plan b --budget 24K") == CommandResult { stdout: report }
  })
}

test "nights on which no tests ran don't lose the last good build" {
  with_tool(() => {
    for night in 1..=6 {
      add_record(night, if night <= 3 { `"io":"pass"` } else { "" })
    }

    without_tests = """
              build  branch  changes     size  why
      keep    n1     main         10  8.0 KiB  oldest on linux
      remove  n2     main         20  8.0 KiB
      keep    n3     main         30  8.0 KiB  last to run io on linux
      remove  n4     main         40  8.0 KiB
      remove  n5     main         50  8.0 KiB
      keep    n6     main         60  8.0 KiB  newest on linux

      main on linux: the largest gap is 30 changes (it was 10)
        n1  ..  n3  20  ##########
        n3  ..  n6  30  ###############

      To keep: 3 builds (3 protected), 24.0 KiB of the 24.0 KiB budget.
      To remove: 3 builds, 24.0 KiB.
      Removed 3 builds.
      The records in .removed take 179 B, on top of the budget.

      """
    expect run_command("thin b --budget 24K") == CommandResult { stdout: without_tests }

    for night in 7..=9 { add_record(night, `"io":"fail"`) }
    once_broken = """
              build  branch  changes     size  why
      keep    n1     main         10  8.0 KiB  oldest on linux
      keep    n3     main         30  8.0 KiB  before io broke on linux
      remove  n6     main         60  8.0 KiB
      keep    n7     main         70  8.0 KiB  after io broke on linux
      remove  n8     main         80  8.0 KiB
      keep    n9     main         90  8.0 KiB  newest on linux

      main on linux: the largest gap is 40 changes (it was 30)
        n1  ..  n3  20  ##########
        n3  ..  n7  40  ####################
        n7  ..  n9  20  ##########

      To keep: 4 builds (4 protected), 32.0 KiB of the 32.0 KiB budget.
      To remove: 2 builds, 16.0 KiB.
      Removed 2 builds.
      The records in .removed take 302 B, on top of the budget.

      """
    expect run_command("thin b --budget 32K") == CommandResult { stdout: once_broken }
  })
}

test "a night with no tests doesn't keep a test from being dropped by the others" {
  with_tool(() => {
    add_nights("PPMMMM")
    add_record(4, "")
    report = """
              build  branch  changes     size  why
      keep    n1     main         10  8.0 KiB  oldest on linux
      remove  n2     main         20  8.0 KiB
      remove  n3     main         30  8.0 KiB
      remove  n4     main         40  8.0 KiB
      remove  n5     main         50  8.0 KiB
      keep    n6     main         60  8.0 KiB  newest on linux

      main on linux: the largest gap is 50 changes (it was 10)
        n1  ..  n6  50  #################

      To keep: 2 builds (2 protected), 16.0 KiB of the 16.0 KiB budget.
      To remove: 4 builds, 32.0 KiB.

      """
    expect run_command("plan b --budget 16K") == CommandResult { stdout: report }
  })
}

test "both the first flip and the last of a change that wavers stay" {
  with_tool(() => {
    add_nights("PPPFPPFPFFFF")
    report = """
              build  branch  changes     size  why
      keep    n1     main         10  8.0 KiB  oldest on linux
      remove  n2     main         20  8.0 KiB
      keep    n3     main         30  8.0 KiB  before io broke on linux
      keep    n4     main         40  8.0 KiB  after io broke on linux
      remove  n5     main         50  8.0 KiB
      remove  n6     main         60  8.0 KiB
      remove  n7     main         70  8.0 KiB
      keep    n8     main         80  8.0 KiB  before io broke on linux
      keep    n9     main         90  8.0 KiB  after io broke on linux
      remove  n10    main        100  8.0 KiB
      remove  n11    main        110  8.0 KiB
      keep    n12    main        120  8.0 KiB  newest on linux

      main on linux: the largest gap is 40 changes (it was 10)
        n1  ..  n3   20  ##########
        n3  ..  n4   10  #####
        n4  ..  n8   40  ####################
        n8  ..  n9   10  #####
        n9  ..  n12  30  ###############

      To keep: 6 builds (6 protected), 48.0 KiB of the 48.0 KiB budget.
      To remove: 6 builds, 48.0 KiB.

      """
    expect run_command("plan b --budget 48K") == CommandResult { stdout: report }
  })
}
