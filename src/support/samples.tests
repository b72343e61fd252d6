// Inputs for the tests, chiefly drawn histories of nightly builds, with two tests on two platforms
// of two branches.
import ../history { Build, Collector, History }
import ../protection { Check }
import ../record { ChangeCount, Outcome, Record }
import ../streaks { Line, Pattern, Streaks }

pub type Length = Int where 1 <= it <= 4
type Step = Int where 0 <= it <= 3

// A flip changes the result that the test has whenever it's run.
pub type Event = run | flip | skip | leave_out

// Some nights that are alike. A platform is none if it wasn't built, and `step` is the number of
// source changes each night.
pub data Stretch { is_stable: Bool, platforms: [[Event; 2]?; 2], length: Length, step: Step }

pub type Stretches = List<Stretch> where it.size <= 16

pub const branches: List<Text> = ["main", "stable"]
pub const platforms: List<Text> = ["arm", "x86"]
pub const test_names: List<Text> = ["io", "parser"]

// `--lasting`, and the number that each test has on each platform, if it has its own.
pub data Numbers { usual: Length, own: [[Length?; 2]; 2] = [[none; 2]; 2] }

pub fn Numbers.for_check(self, check: Check) -> Length {
  platform = platforms.find(check.platform) else panic("it's one of the two")
  at = test_names.find(check.test_name) else panic("it's one of the two")
  @own[platform][at] else @usual
}

fn Numbers.lines(self) -> List<(Length, Text, Text)> {
  var lines = List<(Length, Text, Text)>()
  for platform, of_platform in @own {
    for at, number in of_platform {
      if number is some(streak) { lines.push((streak, platforms[platform], test_names[at])) }
    }
  }

  lines
}

pub fn Numbers.streaks(self) -> Streaks {
  lines = @lines().map(((streak, platform, test_name)) => Line {
    place: "",
    streak,
    platform: Pattern(platform),
    test_name: Pattern(test_name),
  })

  Streaks { usual: @usual, lines }
}

pub fn Numbers.flaky_text(self) -> Text {
  @lines().map(((streak, platform, test_name)) => "{streak} {platform} {test_name}\n").join("")
}

// Returns each night's record, oldest first.
pub fn records_of(stretches: [Stretch]) -> List<Record> {
  var records = List<Record>(), totals = [0, 0], is_failing = [[[false; 2]; 2]; 2]
  for stretch in stretches {
    branch = if stretch.is_stable { 1 } else { 0 }
    var built = Map<Text, Map<Text, Outcome>>()
    for platform, drawn in stretch.platforms {
      events = drawn else continue
      edit tests = built.get_or_insert(platforms[platform], Map())
      for at, event in events {
        edit is_broken = is_failing[branch][platform][at]
        if event is :flip { is_broken = not is_broken }
        match event {
          :run | :flip => tests[test_names[at]] = if is_broken { :failed } else { :passed }
          :skip => tests[test_names[at]] = :skipped
          :leave_out => {}
        }
      }
    }

    for _ in 0..stretch.length {
      totals[branch] += stretch.step
      records.push(Record { branch: branches[branch], changes: totals[branch], platforms: built })
    }
  }

  records
}

// A build that has no tests.
pub fn bare_build(
  name: Str,
  branch: Str = "main",
  changes: ChangeCount = 0,
  built_for: [Str] = [],
) -> Build {
  var collector = Collector.new()
  no_tests = Map.of(built_for, platform => (Text(platform), Map<Text, Outcome>()))
  collector.add(name, Record { branch, changes, platforms: no_tests })
  collector.finish().builds[0]
}

pub fn name_of(night: Int) -> Text { night.zero_pad(2) }

pub fn night_of(name: Str) -> Int { name.to_int() else panic("a build is named by its night") }

// Each record's build is named by its night, and is gone unless it `is_present`. `copy_name` is
// that of one more build, a copy of the last night's.
pub fn history_of(records: [Record], is_present: [Bool], copy_name: Str? = none) -> History {
  var collector = Collector.new()
  if copy_name is some(name) { collector.add(name, records[records.size - 1]) }

  // A folder isn't listed in the order of its builds, so these are given newest first.
  for night, record in reverse records {
    if is_present[night] {
      collector.add(name_of(night), record)
    } else {
      collector.add_gone(name_of(night), record)
    }
  }

  collector.finish()
}

// One of few enough records that drawn ones are often the same, or differ in just one thing. It has
// two tests on each of two platforms, all named "0" or "1", and none is for one that it leaves out.
// Its tests and its platforms may each be listed in either order.
pub data DrawnRecord {
  is_stable: Bool,
  is_later: Bool,
  platforms: [[Outcome?; 2]?; 2],
  is_reversed: [Bool; 2],
}

pub fn DrawnRecord.record(self) -> Record {
  var runs = List<(Text, Map<Text, Outcome>)>()
  for platform, built in @platforms {
    outcomes = built else continue
    var tests = [0, 1].filter_map(at => some(("{at}", try outcomes[at])))
    if @is_reversed[0] { tests.reverse() }
    runs.push(("{platform}", Map.of_pairs(tests)))
  }

  if @is_reversed[1] { runs.reverse() }
  Record {
    branch: if @is_stable { "stable" } else { "main" },
    changes: if @is_later { 2 } else { 1 },
    platforms: Map.of_pairs(runs),
  }
}
