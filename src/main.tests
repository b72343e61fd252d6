// These tests run the real main on a simulated machine.
import file_details
import server/scenarios { CommandResult, main_host, run_command, start_command, write_file }

fn with_tool(scene: fn()) { scenarios.run(main, autostart: false, scene) }

// Adds the build n/bN, which has 10 N source changes and one test, and takes 32 KiB in all.
fn add_build(night: Int, letter: u8) {
  outcome = if letter == 'P' { "pass" } else { "fail" }
  write_file(
    "n/b{night}/build.json",
    `{"branch":"main","changes":`
      + "{night * 10}"
      + `,"platforms":{"x86":{"io":"`
      + outcome
      + `"}}}`,
  )
  write_file("n/b{night}/lib/io.so", List.filled(24_064, u8(1)))
}

// Each letter is one night's result: P for a pass, and F for a failure.
fn add_builds(letters: Str) {
  for night, letter in letters.bytes { add_build(night, letter) }
}

fn link(at: Path, target: Path) { file_details.make_symlink(target, at) }

fn all_files() -> Map<Text, List<u8>> { main_host().edit_disk(disk => copy disk.files) }

fn kept_in(result: CommandResult) -> Text {
  result.stdout.lines()
    .filter(line => line.starts_with("keep"))
    .filter_map(line => line.words().get(1))
    .join(" ")
}

test "a plan shows what stays and why, and the gaps, and changes nothing" with scenarios {
  with_tool(() => {
    add_builds("PPPFFFFFFF")
    link("n/bug-7", "b1")
    write_file("n/docs/index.html", "")
    write_file("n/.upload/build.json", "half a rec")
    before = all_files()
    report = """
              build  branch  changes      size  why
      keep    b0     main          0  32.0 KiB  oldest on x86
      keep    b1     main         10  32.0 KiB  linked by n/bug-7
      keep    b2     main         20  32.0 KiB  before io broke on x86
      keep    b3     main         30  32.0 KiB  after io broke on x86
      remove  b4     main         40  32.0 KiB
      remove  b5     main         50  32.0 KiB
      keep    b6     main         60  32.0 KiB  spacing
      remove  b7     main         70  32.0 KiB
      remove  b8     main         80  32.0 KiB
      keep    b9     main         90  32.0 KiB  newest on x86

      main on x86: the largest gap is 30 changes (it was 10)
        b0  ..  b1  10  #####
        b1  ..  b2  10  #####
        b2  ..  b3  10  #####
        b3  ..  b6  30  ###############
        b6  ..  b9  30  ###############

      To keep: 6 builds (5 protected), 192.0 KiB of the 200.0 KiB budget.
      To remove: 4 builds, 128.0 KiB.
      Left alone, with no build.json: docs

      """
    expect run_command("plan n --budget 200K") == CommandResult { stdout: report }
    expect all_files() == before
  })
}

test "protected builds stay over the budget, and the excess is reported" with scenarios {
  with_tool(() => {
    add_builds("PPPFFFF")
    result = run_command("plan n --budget 100K")
    expect kept_in(result) == "b0 b2 b3 b6" and result.exit_code == 1
    expect result.stderr
      == "nightlies: the protected builds exceed the budget by 28.0 KiB, and all stay\n"
    expect run_command("plan n --budget 128K").exit_code == 0
  })
}

test "--lasting sets how long a change has to last, and --links adds links from elsewhere"
    with scenarios {
  with_tool(() => {
    add_builds("PPPFFPPPP")
    write_file("site/index.html", "")
    link("site/stable", "../n/b6/lib/io.so")
    expect kept_in(run_command("plan n --budget 0B")) == "b0 b8"
    expect kept_in(run_command("plan n --budget 0B --lasting 2")) == "b0 b2 b3 b4 b5 b8"
    expect kept_in(run_command("plan n --budget 0B --links site")) == "b0 b6 b8"
  })
}

test "a folder with no builds has nothing to thin" with scenarios {
  with_tool(() => {
    write_file("n/README", "")
    expect run_command("plan n --budget 1G") == CommandResult {
      stdout: "To keep: 0 builds (0 protected), 0 B of the 1.0 GiB budget.\nTo remove: 0 builds, 0 B.\n",
    }
  })
}

test "a name from a record can't put control characters on the terminal" with scenarios {
  with_tool(() => {
    write_file("n/b/build.json", `{"branch":"a\u001b[2J","changes":1,"platforms":{"x\u001b":{}}}`)
    result = run_command("plan n --budget 1G")
    expect result.exit_code == 0 and not result.stdout.has(27)
  })
}

test "a damaged record, a missing folder or a bad option is an error" with scenarios {
  with_tool(() => {
    add_builds("PPP")
    for (arguments, message) in [
      ("x --budget 1G", "x: no such file or folder"),
      ("n --budget 1G --links x", "x: no such file or folder"),
      ("n --budget 30", "--budget must be a size with a unit, such as 500M or 40G (see --help)"),
      ("n --budget 1G --lasting 0", "--lasting: has to be at least 1 (see --help)"),
    ] {
      expect run_command("plan {arguments}")
        == CommandResult { exit_code: 2, stderr: "nightlies: {message}\n" }
    }

    write_file("n/b1/build.json", `{"branch":"main","changes":-7,"platforms":{}}`)
    expect run_command("plan n --budget 1G") == CommandResult {
      exit_code: 2,
      stderr: "nightlies: n/b1/build.json: \"changes\": can't be negative\n",
    }
  })
}
