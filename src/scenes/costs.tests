// The `tests` command, which shows what each test costs.
import io
import server/scenarios { CommandResult, run_command, write_file }
import ../main { with_tool }
import ./helpers {
  add_build, add_flaky_nights, add_nights, all_files, link, outcome_text, run_unheard,
}

with scenarios

test "tests shows what each test costs, before and after thinning, and changes nothing" {
  with_tool(() => {
    add_flaky_nights()
    before = all_files()
    at_first = """
      test    platform  lasting  flips  lasted  holds  alone      size
      io      linux           3      3       3      6      3  24.0 KiB
      parser  linux           3      2       2      4      1   8.0 KiB

      Protected: 9 builds, 72.0 KiB.

      """
    expect run_command("tests b") == CommandResult { stdout: at_first }
    expect all_files() == before

    write_file("b/flaky.txt", "# lasting, platform, test\n4 * io\n")
    write_file("none.txt", "# nothing is flaky\n")
    expect run_command("thin b --budget 56K").exit_code == 0
    once_thinned = """
      test    platform  lasting  flips  lasted  holds  alone     size
      io      linux           3      3       3      5      1  8.0 KiB
      parser  linux           3      2       2      4      1  8.0 KiB

      Protected: 7 builds, 56.0 KiB.

      """
    expect run_command("tests b --flaky none.txt") == CommandResult { stdout: once_thinned }
  })
}

// The three tests of one platform on one night, from a letter for each night.
fn network_tests(at: Int, lookup: Str, http: Str, io_letters: Str) -> Text {
  `{"net/dns lookup":`
    + outcome_text(lookup[at])
    + `,"net/http":`
    + outcome_text(http[at])
    + `,"io":`
    + outcome_text(io_letters[at])
    + "}"
}

test "tests has a row for each platform, with the number that's in force there" {
  with_tool(() => {
    for at in 0..12 {
      linux = network_tests(at, "PPFFFPPPPPPP", "PPPPPPFFFPPP", "PPPPPPPPPPFF")
      windows = network_tests(at, "PPFFFPPPPPPP", "PPPFPFFFFFFF", "PPPPPPPPPPPP")
      add_build(
        "n{at + 1}",
        `{"branch":"main","changes":`
          + "{at * 10 + 10}"
          + `,"platforms":{"linux":`
          + linux
          + `,"windows":`
          + windows
          + "}}",
      )
    }

    write_file("b/flaky.txt", "6 * net/*\r\n\n  3\tlinux  net/dns lookup \n1 win* i\n")
    expected = """
      test            platform  lasting  flips  lasted  holds  alone      size
      net/http        linux           6      2       0      4      2  16.0 KiB
      net/dns lookup  linux           3      2       2      4      1   8.0 KiB
      net/http        windows         6      3       1      4      1   8.0 KiB
      io              linux           2      1       1      2      1   8.0 KiB

      Protected: 11 builds, 88.0 KiB.

      """
    expect run_command("tests b --lasting 2") == CommandResult {
      stdout: expected,
      stderr: "nightlies: b/flaky.txt: line 4 matches no test in any record\n",
    }
  })
}

test "tests says so if no test holds a build" {
  with_tool(() => {
    add_nights("PPFPPP")
    write_file("b/flaky.txt", "6 * net/*\n6 io\n")
    write_file("try.txt", "2 * io\n")
    expect run_command("tests b --flaky try.txt")
      == CommandResult { stdout: "No test holds a build.\n\nProtected: 2 builds, 16.0 KiB.\n" }

    io.make_folders("empty")
    expect run_command("tests empty")
      == CommandResult { stdout: "No test holds a build.\n\nProtected: 0 builds, 0 B.\n" }
  })
}

test "a build that a link from --links names isn't a test's alone" {
  with_tool(() => {
    add_nights("PPPFFF")
    io.make_folders("site")
    link("site/good", "../b/n3")
    expected = """
      test  platform  lasting  flips  lasted  holds  alone     size
      io    linux           3      1       1      2      1  8.0 KiB

      Protected: 4 builds, 32.0 KiB.

      """
    expect run_command("tests b --links site") == CommandResult { stdout: expected }
  })
}

test "tests exits with 2 if it can't start, and with 3 if it can't write its table" {
  with_tool(() => {
    add_nights("PPP")
    for arguments in ["x", "b --budget 1G", "b --lasting 0", "b --links x"] {
      expect run_command("tests {arguments}").exit_code == 2
    }

    expect run_unheard("tests b").exit_code == 3
  })
}
