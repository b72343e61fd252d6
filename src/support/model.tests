// A plain model of what has to stay in a drawn history. It shares no code with protection or rules,
// so that one slip can't change both.
import ../lasting { Streak }
import ../protection { Check, Reason }
import ../record { Outcome, Record }
import ./samples { Numbers, branches, platforms, test_names }

// One test on one platform of one branch. It has an outcome for each of the nights on which that
// platform was built, which is none if the record leaves the test out. `has_tests` says
// whether it lists any test there.
pub data Series {
  check: Check,
  nights: List<Int> = [],
  outcomes: List<Outcome?> = [],
  has_tests: List<Bool> = [],
}

// The outcomes at these positions, less those of the nights with no tests.
pub fn Series.tested_outcomes(self, from: Int, to: Int) -> List<Outcome?> {
  var tested = List<Outcome?>()
  for at in from..to {
    if @has_tests[at] { tested.push(@outcomes[at]) }
  }

  tested
}

pub fn all_series(records: [Record]) -> List<Series> {
  var found = List<Series>()
  for branch in branches {
    for platform in platforms {
      for test_name in test_names {
        var series = Series { check: Check { test_name, platform } }
        for night, record in records {
          if record.branch == branch and record.platforms.get(platform) is some(tests) {
            series.nights.push(night)
            series.outcomes.push(tests.get(test_name))
            series.has_tests.push(not tests.is_empty())
          }
        }

        found.push(series)
      }
    }
  }

  found
}

// The positions that have a result, in runs of the same result.
fn streaks_in(outcomes: [Outcome?]) -> List<List<Int>> {
  var streaks = List<List<Int>>()
  for night, outcome in outcomes {
    if outcome is not some(:passed | :failed) { continue }
    if streaks.last() is some(nights) and outcomes[nights[0]] == outcome {
      streaks[streaks.size - 1].push(night)
    } else {
      streaks.push([night])
    }
  }

  streaks
}

fn flip_after(streaks: [List<Int>], at: Int) -> (Int, Int) {
  (streaks[at][streaks[at].size - 1], streaks[at + 1][0])
}

// The positions before and after each lasting change, both where it began and where it settled.
pub fn sides_of_changes(outcomes: [Outcome?], streak: Streak) -> List<(Int, Int)> {
  streaks = streaks_in(outcomes)
  var sides = List<(Int, Int)>(), settled = 0
  for at in 1..streaks.size {
    if streaks[at].size < streak { continue }
    if outcomes[streaks[at][0]] != outcomes[streaks[settled][0]] {
      sides.append([flip_after(streaks, settled), flip_after(streaks, at - 1)])
    }

    settled = at
  }

  sides
}

// The same for the first and last flips since a result last lasted.
fn unsettled_sides(outcomes: [Outcome?], streak: Streak) -> List<(Int, Int)> {
  streaks = streaks_in(outcomes)
  settled = streaks.find_last_where(nights => nights.size >= streak) else 0
  if settled + 1 >= streaks.size { return [] }
  [flip_after(streaks, settled), flip_after(streaks, streaks.size - 2)]
}

pub fn stays_listed(outcomes: [Outcome?], streak: Streak) -> Bool {
  outcomes.split_where(outcome => outcome is not none).all(left_out => left_out.size < streak)
}

// Each night that has to stay, with a reason. `is_present` says which nights are on the disk.
pub fn reasons_to_stay(
  records: [Record],
  is_present: [Bool],
  numbers: Numbers,
) -> List<(Int, Reason)> {
  var found = List<(Int?, Reason)>()
  for series in all_series(records) {
    Series { check, nights, outcomes, .. } = series
    streak = numbers.for_check(check)
    left = nights.filter(night => is_present[night])
    found.push((left.first(), :oldest(check.platform)))
    found.push((left.last(), :newest(check.platform)))
    if left.last_items(2) is [one, other] and records[one] == records[other] {
      found.push((one, :newest(check.platform)))
    }

    var left_with_result = List<Int>()
    for at, night in nights {
      if is_present[night] and outcomes[at] is some(:passed | :failed) {
        left_with_result.push(night)
      }
    }

    var flips = List<((Int, Int), Reason, Reason)>()
    for sides in sides_of_changes(outcomes, streak) {
      flips.push(
        if outcomes[sides.1] == Outcome.passed {
          (sides, Reason.before_fix(check), Reason.after_fix(check))
        } else {
          (sides, Reason.before_break(check), Reason.after_break(check))
        }
      )
    }

    for sides in unsettled_sides(outcomes, streak) {
      flips.push((sides, :unsettled(check), :unsettled(check)))
    }

    for ((before, after), of_before, of_after) in flips {
      found.push((left_with_result.last_where(night => night <= nights[before]), of_before))
      found.push((left_with_result.first_where(night => night >= nights[after]), of_after))
    }

    if series.tested_outcomes(0, outcomes.size)
          .last_items(streak)
          .any(outcome => outcome is not none)
        and outcomes[outcomes.size - 1] is not some(:passed | :failed) {
      found.push((left_with_result.last(), :last_to_run(check)))
    }
  }

  found.filter_map(((night, reason)) => some((try night, reason)))
}

// Returns the nights that are gone, though they're beside a lasting change in a test that stayed
// listed. This is the harm itself, and doesn't depend on `reasons_to_stay`.
pub fn lost_sides(records: [Record], is_present: [Bool], numbers: Numbers) -> List<Int> {
  var sides = List<Int>()
  for series in all_series(records) {
    Series { check, nights, outcomes, .. } = series
    streak = numbers.for_check(check)
    for (before, after) in sides_of_changes(outcomes, streak) {
      sides.push(nights[after])
      if stays_listed(series.tested_outcomes(before, after), streak) { sides.push(nights[before]) }
    }
  }

  sides.filter(night => not is_present[night])
}

// The nights that `--recent` asks for, in the order in which they get room.
pub fn recent_nights(records: [Record], is_present: [Bool], count: Int) -> List<Int> {
  var recent = List<Int>()
  for _ in 0..count {
    for branch in branches {
      for night, record in reverse records {
        if is_present[night] and record.branch == branch and not recent.has(night) {
          recent.push(night)
          break
        }
      }
    }
  }

  recent
}

// Each of these nights but the last, with the one after it and the source changes between them.
pub fn gaps_between(records: [Record], nights: [Int]) -> List<(Int, Int, Int)> {
  var gaps = List<(Int, Int, Int)>()
  for at in 1..nights.size {
    (from, to) = (nights[at - 1], nights[at])
    gaps.push((from, to, records[to].changes - records[from].changes))
  }

  gaps
}
