import ./record { Outcome, Record }
import ./support/samples { DrawnRecord }

fn reasons_in(history: History, streak: Streak) -> List<List<Reason>> {
  from_records(history, timelines.of_builds(history.builds), Streaks { usual: streak })
}

// Each timeline is a branch, a platform and a letter for each night: P for a pass, F for a failure,
// S for a skip, M if the test is missing but another is listed, E if there are no tests, and a dash
// if the platform wasn't built. Lower case marks a build that's gone.
fn reasons_for(rows: [(Str, Str, Str)], streak: Streak = 3) -> List<List<Reason>> {
  var records = List<Record>(), is_present = List<Bool>()
  for _, of_branch in rows.group_by(row => Text(row.0)) {
    (branch, _, first_letters) = of_branch[0]
    for night, first_letter in first_letters.bytes {
      var record = Record { branch, changes: night, platforms: Map() }
      for (_, platform, letters) in of_branch {
        var tests = Map<Text, Outcome>()
        match letters[night].lower_ascii() {
          'p' => tests["t"] = :passed
          'f' => tests["t"] = :failed
          's' => tests["t"] = :skipped
          'm' => tests["other"] = :skipped
          'e' => {}
          else => continue
        }

        record.platforms[platform] = tests
      }

      records.push(record)
      is_present.push(first_letter is not 'a'..='z')
    }
  }

  reasons_in(samples.history_of(records, is_present), streak)
}

// Returns a mark for each build on the disk: # if it's protected, and a dot if it isn't.
fn marks(rows: [(Str, Str, Str)]) -> Text {
  reasons_for(rows).map(reasons => if reasons.is_empty() { "." } else { "#" }).join("")
}

fn marks_for(letters: Str) -> Text { marks([("main", "x86", letters)]) }

test "the ends, and both sides of a break and a fix, each have their reason" {
  check = Check { test_name: "t", platform: "x86" }
  expect reasons_for([("main", "x86", "PPFFFPPP")]) == [
    [Reason.oldest("x86")],
    [:before_break(check)],
    [:after_break(check)],
    [],
    [:before_fix(check)],
    [:after_fix(check)],
    [],
    [:newest("x86")],
  ]
}

test "a flaky night protects nothing, unless it's too recent to judge" {
  expect marks_for("PPPFFPPPP") == "#.......#"
  expect marks_for("PPPPPPFFF") == "#....##.#"
  expect marks_for("PPPPPFPP") == "#...####"
}

test "a change that wavers is kept where it began and where it settled" {
  expect marks_for("PPPFPPFPFFFF") == "#.##...##..#"
}

test "a skipped test is no result, so the change is between the builds that ran it" {
  expect marks_for("PPPSSFFFF") == "#.#..#..#"
}

test "a test's last result is kept for as long as the test is listed" {
  expect marks_for("PPPPSS") == "#..#.#"
  expect marks_for("PPPPSSS") == "#..#..#"
  expect marks_for("PPPPMM") == "#..#.#"
  expect marks_for("PPPPMMM") == "#.....#"
  expect marks_for("PPPPSSSsMM") == "#..#....#"
  expect marks_for("PPPPSSSmmM") == "#......#"
}

test "a night with no tests doesn't count toward dropping one, but can be an end" {
  expect marks_for("PPPPEEEE") == "#..#...#"
  expect marks_for("PPPPMEeMEE") == "#..#....#"
  expect marks_for("EPPPMEMEM") == "#.......#"
  expect marks([("main", "x86", "PPPEEE"), ("main", "arm", "PPPPPP")]) == "#.#..#"
}

test "the last build to run an unsettled test has both reasons, until the test is dropped" {
  check = Check { test_name: "t", platform: "x86" }
  expect reasons_for([("main", "x86", "PPFSSS")])[2]
    == [Reason.unsettled(check), :last_to_run(check)]
  expect reasons_for([("main", "x86", "PPFMMM")])[2] == [Reason.unsettled(check)]
}

test "under the largest --lasting, a test is never dropped" {
  check = Check { test_name: "t", platform: "x86" }
  expect reasons_for([("main", "x86", "PPMMMM")], Int.max_value())[1] == [Reason.last_to_run(check)]
}

test "builds that are gone still count toward whether a change lasted" {
  expect marks_for("PpPFfFPpPP") == "#####.#"
  expect marks_for("PpPFpFpFpppPP") == "#.....#"
}

test "the nearest build stands in for a side that's gone" {
  expect marks_for("PPPppSSSFFF") == "#.#...#.#"
}

test "platforms and branches are judged separately" {
  expect marks([("main", "x86", "PPPPPPPPPP"), ("main", "arm", "-PP-F-FF--")]) == "###.#..#.#"
  expect marks([("main", "x86", "PPPP"), ("stable", "x86", "FFFF")]) == "#..##..#"
  expect marks([("main", "x86", "PPMMMMMM"), ("main", "arm", "PPPS---M")]) == "#.#....#"
  expect marks([("main", "x86", "PPMMM"), ("stable", "x86", "PPSSS")]) == "#...###..#"
}

type DrawnRecords = List<DrawnRecord> where it.size <= 12
type ShortStreak = Int where 1 <= it <= 4

// A plain model, which returns the night that should stay as the last to run one test.
fn night_to_hold(
  drawn: [DrawnRecord],
  is_present: [Bool],
  platform: Int,
  test_at: Int,
  streak: Streak,
) -> Int? {
  var outcomes = List<Outcome?>(), is_named = List<Bool>(), newest_left: Int? = none
  for night, build in drawn {
    built = build.platforms[platform] else continue
    outcomes.push(built[test_at])
    if built.any(outcome => outcome is not none) { is_named.push(built[test_at] is not none) }
    if built[test_at] is some(:passed | :failed) and is_present[night] { newest_left = night }
  }

  if not is_named.last_items(streak).has(true) { return none }
  if outcomes[outcomes.size - 1] is some(:passed | :failed) { none } else { newest_left }
}

test "each test on each platform holds the build that a plain model says, and no other" (
  drawn: DrawnRecords,
  is_present: [Bool; 12],
  streak: ShortStreak,
) {
  records = List.filled_by(drawn.size, night => Record {
    ..drawn[night].record(),
    branch: "main",
    changes: night,
  })

  history = samples.history_of(records, is_present)
  reasons = reasons_in(history, streak)
  for (platform, test_at) in [(0, 0), (0, 1), (1, 0), (1, 1)] {
    reason = Reason.last_to_run(Check { test_name: "{test_at}", platform: "{platform}" })
    held = night_to_hold(drawn, is_present, platform, test_at, streak)
    for at, build in history.builds { expect reasons[at].has(reason) == (held == build.changes) }
  }
}
