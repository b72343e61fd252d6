// Which build is the newest when several have the same source, as with a `latest` copy.
import io
import server/scenarios { CommandResult, run_command, write_file }
import ../main { with_tool }
import ./helpers { add_night, add_nights, over_budget, rewrite_record }

with scenarios

test "of two builds with the same count of changes, n10 is newer than n9" {
  with_tool(() => {
    add_nights("PPPPFFFF", first: 6)
    write_file("b/n10/build.json", io.read_text("b/n10/build.json").replace("100", "90"))
    report = """
              build  branch  changes     size  why
      keep    n6     main         60  8.0 KiB  oldest on linux
      remove  n7     main         70  8.0 KiB
      remove  n8     main         80  8.0 KiB
      keep    n9     main         90  8.0 KiB  before io broke on linux
      keep    n10    main         90  8.0 KiB  after io broke on linux
      remove  n11    main        110  8.0 KiB
      remove  n12    main        120  8.0 KiB
      keep    n13    main        130  8.0 KiB  newest on linux

      main on linux: the largest gap is 40 changes (it was 20)
        n6   ..  n9   30  ###############
        n9   ..  n10   0
        n10  ..  n13  40  ####################

      To keep: 4 builds (4 protected), 32.0 KiB of the 32.0 KiB budget.
      To remove: 4 builds, 32.0 KiB.

      """
    expect run_command("plan b --budget 32K") == CommandResult { stdout: report }
  })
}

// Replaces one build with a copy of another.
fn copy_build(from: Str, to: Str) {
  io.remove_tree("b/{to}")
  for file in ["build.json", "io.so"] { write_file("b/{to}/{file}", io.read("b/{from}/{file}")) }
}

test "the last two builds are both newest if their records are the same, and a third isn't" {
  with_tool(() => {
    add_nights("PPP")
    rewrite_record(3, "pass")
    copy_build("n3", "n5")
    add_night(3, 'P')
    copy_build("n3", "n4")
    report = """
              build  branch  changes     size  why
      keep    n1     main         10  8.0 KiB  oldest on linux
      remove  n2     main         20  8.0 KiB
      remove  n3     main         30  8.0 KiB
      keep    n4     main         30  8.0 KiB  newest on linux
      keep    n5     main         30  8.0 KiB  newest on linux

      main on linux: the largest gap is 20 changes (it was 10)
        n1  ..  n4  20  ####################
        n4  ..  n5   0

      To keep: 3 builds (3 protected), 24.0 KiB of the 24.0 KiB budget.
      To remove: 2 builds, 16.0 KiB.

      """
    expect run_command("plan b --budget 24K") == CommandResult { stdout: report }
  })
}

test "a rebuild with another record is the only newest one" {
  with_tool(() => {
    add_nights("PPP")
    copy_build("n3", "n4")
    add_night(3, each('M', 'S'))
    report = """
              build  branch  changes     size  why
      keep    n1     main         10  8.0 KiB  oldest on linux
      remove  n2     main         20  8.0 KiB
      remove  n3     main         30  8.0 KiB
      keep    n4     main         30  8.0 KiB  newest on linux

      main on linux: the largest gap is 20 changes (it was 10)
        n1  ..  n4  20  ####################

      To keep: 2 builds (2 protected), 16.0 KiB of the 16.0 KiB budget.
      To remove: 2 builds, 16.0 KiB.

      """
    expect run_command("plan b --budget 16K") == CommandResult { stdout: report }
  })
}

// Adds the build for that day of January 2027, and makes `latest` a copy of it.
fn add_dated_night(day: Int, letter: u8) {
  add_night(day, letter)
  io.rename("b/n{day}", "b/2027-01-0{day}")
  copy_build("2027-01-0{day}", "latest")
}

test "a latest folder that's a copy doesn't take the place of the night's own build" {
  with_tool(() => {
    for day in 1..=5 { add_dated_night(day, 'P') }
    at_first = """
              build       branch  changes     size  why
      keep    2027-01-01  main         10  8.0 KiB  oldest on linux
      remove  2027-01-02  main         20  8.0 KiB
      remove  2027-01-03  main         30  8.0 KiB
      remove  2027-01-04  main         40  8.0 KiB
      keep    2027-01-05  main         50  8.0 KiB  newest on linux
      keep    latest      main         50  8.0 KiB  newest on linux

      main on linux: the largest gap is 40 changes (it was 10)
        2027-01-01  ..  2027-01-05  40  ####################
        2027-01-05  ..  latest       0

      To keep: 3 builds (3 protected), 24.0 KiB of the 24.0 KiB budget.
      To remove: 3 builds, 24.0 KiB.
      Removed 3 builds.
      The records in .removed take 249 B, on top of the budget.

      """
    expect run_command("thin b --budget 24K") == CommandResult { stdout: at_first }

    add_dated_night(6, 'F')
    unsettled = """
            build       branch  changes     size  why
      keep  2027-01-01  main         10  8.0 KiB  oldest on linux
      keep  2027-01-05  main         50  8.0 KiB  io is unsettled on linux
      keep  2027-01-06  main         60  8.0 KiB  io is unsettled on linux; newest on linux
      keep  latest      main         60  8.0 KiB  newest on linux

      main on linux: the largest gap is 40 changes (it was 40)
        2027-01-01  ..  2027-01-05  40  ####################
        2027-01-05  ..  2027-01-06  10  #####
        2027-01-06  ..  latest       0

      To keep: 4 builds (4 protected), 32.0 KiB of the 32.0 KiB budget.
      To remove: 0 builds, 0 B.
      Removed 0 builds.
      The records in .removed take 249 B, on top of the budget.

      """
    expect run_command("thin b --budget 32K") == CommandResult { stdout: unsettled }

    for day in 7..=8 { add_dated_night(day, 'F') }
    broken = """
              build       branch  changes     size  why
      keep    2027-01-01  main         10  8.0 KiB  oldest on linux
      keep    2027-01-05  main         50  8.0 KiB  before io broke on linux
      keep    2027-01-06  main         60  8.0 KiB  after io broke on linux
      remove  2027-01-07  main         70  8.0 KiB
      keep    2027-01-08  main         80  8.0 KiB  newest on linux
      keep    latest      main         80  8.0 KiB  newest on linux

      main on linux: the largest gap is 40 changes (it was 40)
        2027-01-01  ..  2027-01-05  40  ####################
        2027-01-05  ..  2027-01-06  10  #####
        2027-01-06  ..  2027-01-08  20  ##########
        2027-01-08  ..  latest       0

      To keep: 5 builds (5 protected), 40.0 KiB of the 32.0 KiB budget.
      To remove: 1 build, 8.0 KiB.
      Removed 1 build.
      The records in .removed take 332 B, on top of the budget.

      """
    expect run_command("thin b --budget 32K") == over_budget(broken, "8.0 KiB")
  })
}
