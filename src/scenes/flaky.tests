// The numbers that flaky.txt and `--flaky` give to tests.
import file_details
import io
import server/scenarios { CommandResult, run_command, write_file }
import ../main { with_tool }
import ./helpers { add_flaky_nights, add_nights, add_record, all_files, kept_in, link }

with scenarios

// The plan for those nights, if `io` has the number 4.
fn plan_without_flaky_nights() -> Text {
  """
            build  branch  changes     size  why
    keep    n1     main         10  8.0 KiB  oldest on linux
    remove  n2     main         20  8.0 KiB
    remove  n3     main         30  8.0 KiB
    remove  n4     main         40  8.0 KiB
    remove  n5     main         50  8.0 KiB
    remove  n6     main         60  8.0 KiB
    keep    n7     main         70  8.0 KiB  before parser broke on linux
    keep    n8     main         80  8.0 KiB  after parser broke on linux
    remove  n9     main         90  8.0 KiB
    keep    n10    main        100  8.0 KiB  before parser was fixed on linux
    keep    n11    main        110  8.0 KiB  before io broke on linux; after parser was fixed on linux
    keep    n12    main        120  8.0 KiB  after io broke on linux
    remove  n13    main        130  8.0 KiB
    remove  n14    main        140  8.0 KiB
    keep    n15    main        150  8.0 KiB  newest on linux

    main on linux: the largest gap is 60 changes (it was 10)
      n1   ..  n7   60  ####################
      n7   ..  n8   10  ####
      n8   ..  n10  20  #######
      n10  ..  n11  10  ####
      n11  ..  n12  10  ####
      n12  ..  n15  30  ##########

    To keep: 7 builds (7 protected), 56.0 KiB of the 56.0 KiB budget.
    To remove: 8 builds, 64.0 KiB.

    """
}

test "a test's own number lets its short break go, and keeps another test's" {
  with_tool(() => {
    add_flaky_nights()
    write_file("b/flaky.txt", "# lasting, platform, test\n4 * io\n")
    report = plan_without_flaky_nights()
    expect run_command("plan b --budget 56K") == CommandResult { stdout: report }
    expect run_command("thin b --budget 56K") == CommandResult {
      stdout: report
        + "Removed 8 builds.\nThe records in .removed take 666 B, on top of the budget.\n",
    }

    // With the number taken back, n1 and n7 stand in for the sides of the first break.
    io.remove("b/flaky.txt")
    later = run_command("plan b --budget 56K").stdout
    expect later.contains("n1     main         10  8.0 KiB  before io broke on linux; oldest")
    expect later.contains("n7     main         70  8.0 KiB  after io broke on linux;")
  })
}

test "a test's own number says when it's dropped" {
  with_tool(() => {
    add_nights("PPPMMMM")
    for night in 1..=2 {
      add_record(night, `"parser":"pass","io":"pass","zip":"pass"`)
    }

    write_file("b/flaky.txt", "5 linux io\n5 linux zip\n")
    report = """
              build  branch  changes     size  why
      keep    n1     main         10  8.0 KiB  oldest on linux
      remove  n2     main         20  8.0 KiB
      keep    n3     main         30  8.0 KiB  last to run io on linux
      remove  n4     main         40  8.0 KiB
      remove  n5     main         50  8.0 KiB
      remove  n6     main         60  8.0 KiB
      keep    n7     main         70  8.0 KiB  newest on linux

      main on linux: the largest gap is 40 changes (it was 10)
        n1  ..  n3  20  ##########
        n3  ..  n7  40  ####################

      To keep: 3 builds (3 protected), 24.0 KiB of the 24.0 KiB budget.
      To remove: 4 builds, 32.0 KiB.

      """
    expect run_command("plan b --budget 24K") == CommandResult { stdout: report }
  })
}

test "a bad line in flaky.txt stops the run before it changes anything" {
  with_tool(() => {
    add_nights("PPFPPP")
    write_file("b/.removing-old/io.so", "")
    write_file("b/flaky.txt", "6 * net/*\n6 io\n")
    before = all_files()
    expect run_command(each("plan b --budget 0B", "thin b --budget 0B", "tests b"))
      == CommandResult {
        exit_code: 2,
        stderr: "nightlies: b/flaky.txt: line 2: expected a number, a platform and a test\n",
      }

    expect all_files() == before
  })
}

type Obstacle = dangling | through_a_file | looping | denied | folder

test "a flaky.txt that can't be read stops the run before it changes anything" {
  with_tool(() => {
    add_nights("PPP")
    match each(Obstacle.all) {
      :dangling => link("b/flaky.txt", "../nowhere")
      :through_a_file => link("b/flaky.txt", "n1/io.so/flaky.txt")
      :looping => link("b/flaky.txt", "flaky.txt")
      :denied => {
        write_file("b/flaky.txt", "4 * io\n")
        file_details.chmod("b/flaky.txt", 0)
      }
      :folder => io.make_folders("b/flaky.txt")
    }

    before = all_files()
    result = run_command("thin b --budget 0B")
    expect result.exit_code == 2 and result.stdout == "" and all_files() == before
    expect result.stderr.starts_with("nightlies: b/flaky.txt: ")
  })
}

test "flaky.txt may be a link, and then a build that it leads into stays" {
  with_tool(() => {
    add_nights("PPPPFPPP")
    for path in ["settings/flaky.txt", "b/n2/flaky.txt"] { write_file(path, "1 * io\n") }
    is_in_a_build = each(false, true)
    link("b/flaky.txt", if is_in_a_build { "n2/flaky.txt" } else { "../settings/flaky.txt" })
    expected = if is_in_a_build { "n1 n2 n4 n5 n6 n8" } else { "n1 n4 n5 n6 n8" }
    for _ in 0..2 {
      expect kept_in(run_command("thin b --budget 0B")) == expected
    }
  })
}

// Under `--lasting`, the failure is a flaky night, and the builds beside it would go.
test "whatever fails, flaky.txt is never taken to be missing" {
  with_tool(() => {
    add_nights("PPFPPP")
    write_file("b/flaky.txt", "1 * io\n")
    simulate(() => { _ = run_command("thin b --budget 0B") })
    expect [2, 3, 4].all(night => io.exists("b/n{night}/io.so"))
  })
}

test "a line that matches no test in any record only gets a warning" {
  with_tool(() => {
    add_nights("PPP")
    write_file(
      "b/.removed/old.json",
      `{"branch":"old","changes":1,"platforms":{"mac":{"zip":"skip"},"bsd":{}}}`,
    )
    write_file("b/flaky.txt", "4 * io\n5 linux i*\n4 mac zip\n4 mac io\n# none\n4 bsd *\n4 * i\n")
    result = run_command("{each("plan", "thin")} b --budget 16K")
    expect result.exit_code == 0 and kept_in(result) == "n1 n3"
    expect result.stderr
      == [4, 6, 7]
        .map(line => "nightlies: b/flaky.txt: line {line} matches no test in any record\n")
        .join("")
  })
}

test "plan reads --flaky in place of flaky.txt" {
  with_tool(() => {
    add_flaky_nights()
    write_file("try.txt", "4 * io\n")
    if each(none, some("9 * parser"), some("bad")) is some(text) { write_file("b/flaky.txt", text) }
    expect run_command("plan b --budget 56K --flaky try.txt")
      == CommandResult { stdout: plan_without_flaky_nights() }
  })
}

test "the file that --flaky names has to exist and be understood, and thin refuses it" {
  with_tool(() => {
    add_nights("PPP")
    write_file("try.txt", "4 * io\n")
    write_file("bad.txt", "0 * io\n")
    before = all_files()
    for (arguments, message) in [
      ("plan b --budget 0B --flaky none.txt", "none.txt: no such file or folder"),
      (
        "plan b --budget 0B --flaky bad.txt",
        "bad.txt: line 1: expected a whole number of at least 1, as for --lasting",
      ),
      ("tests b --flaky none.txt", "none.txt: no such file or folder"),
      ("thin b --budget 0B --flaky try.txt", "unknown option --flaky (see --help)"),
    ] {
      expect run_command(arguments)
        == CommandResult { exit_code: 2, stderr: "nightlies: {message}\n" }
    }

    expect all_files() == before
  })
}
