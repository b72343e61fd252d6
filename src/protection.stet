// Which builds have to stay whatever the budget, and why.
import ./history { Build, History, TestId }
import ./lasting { Streak }
import ./results { Night, Sighting }
import ./rules
import ./streaks { Streaks }
import ./timelines { Timeline }

// A test on a platform.
pub data Check { test_name: Text, platform: Text }

pub type Reason =
  | linked(link: Text)
  | holds_links(folder: Text)
  | mounted(mount_point: Text)
  | before_break(Check)
  | after_break(Check)
  | before_fix(Check)
  | after_fix(Check)
  | unsettled(Check)    // it may yet turn out to be beside a lasting change
  | last_to_run(Check)  // the test may come back with another result
  | oldest(platform: Text)
  | newest(platform: Text)

// The test that this reason comes from, if it comes from one.
pub fn Reason.check(self) -> Check? {
  match self {
    :before_break(check) | :after_break(check) | :before_fix(check) | :after_fix(check) => check
    :unsettled(check) | :last_to_run(check) => check
    :linked(_) | :holds_links(_) | :mounted(_) | :oldest(_) | :newest(_) => none
  }
}

fn newest_remaining(sightings: [Sighting]) -> Size? {
  claim every build: Size {
    (result == build) == rules.is_last_left(sightings, sightings.size, build)
  }

  sightings.last_where(sighting => sighting.build is not none)?.build
}

// Returns the builds on either side of the flip between sightings `at - 1` and `at`. If one was
// gone before anyone could know of the change, the nearest that's left stands in for it.
fn builds_around(sightings: [Sighting], at: Size) -> (Size?, Size?) {
  require 0 < at < sightings.size

  // These say which side is which. The last claim would still hold if the two were swapped.
  claim if sightings[at - 1].build is not none { result.0 == sightings[at - 1].build }
  claim if sightings[at].build is not none { result.1 == sightings[at].build }
  claim every build: Size {
    (result.0 == build or result.1 == build) == rules.is_beside(sightings, at, build)
  }

  (
    newest_remaining(sightings[..at]),
    sightings[at..].first_where(sighting => sighting.build is not none)?.build,
  )
}

pub spec fn has_reason(reasons: [List<Reason>], build: Int) -> Bool {
  0 <= build < reasons.size and not reasons[build].is_empty()
}

fn protect_changes(
  edit reasons: [List<Reason>],
  sightings: [Sighting],
  streak: Streak,
  check: Check,
) {
  // The builds around each change are protected, and no others are added.
  claim every build: Size {
    has_reason(reasons, build)
      == (has_reason(old reasons, build) or rules.is_beside_change(sightings, streak, build))
  }

  changes = lasting.changes(sightings.map(sighting => sighting.passed), streak)
  for at, change in changes {
    invariant every build: Size {
      has_reason(reasons, build)
        == (has_reason(old reasons, build) or any done in 0..at {
          rules.is_beside(sightings, changes[done].began, build)
            or rules.is_beside(sightings, changes[done].arrived, build)
        })
    }

    (before, after) = if not change.has_lasted {
      (Reason.unsettled(check), Reason.unsettled(check))
    } else if sightings[change.arrived].passed {
      (Reason.before_fix(check), Reason.after_fix(check))
    } else {
      (Reason.before_break(check), Reason.after_break(check))
    }

    protect_pair(edit reasons, builds_around(sightings, change.began), before, after)
    if change.arrived != change.began {
      protect_pair(edit reasons, builds_around(sightings, change.arrived), before, after)
    }
  }
}

fn protect_pair(edit reasons: [List<Reason>], pair: (Size?, Size?), before: Reason, after: Reason) {
  claim every build: Size {
    has_reason(reasons, build)
      == (has_reason(old reasons, build) or pair.0 == build or pair.1 == build)
  }

  if pair.0 is some(build) { reasons[build].push(before) }
  if pair.1 is some(build) { reasons[build].push(after) }
}

// A test that has no result on the latest night may come back with another one. Returns the build
// that would then be the one before the change.
fn last_to_run(sightings: [Sighting], latest_night: Int) -> Size? {
  if sightings.last()?.night == latest_night { none } else { newest_remaining(sightings) }
}

fn protect_timeline(
  edit reasons: [List<Reason>],
  timeline: Timeline,
  history: History,
  streaks: Streaks,
) {
  proved require timeline.is_of(history.builds)
  claim every build in 0..reasons.size {
    has_reason(reasons, build)
      == (has_reason(old reasons, build)
        or rules.must_stay_for(history, timeline.branch, timeline.platform, streaks, build))
  }

  nights = results.nights_on(timeline, history)
  protect_tests(edit reasons, nights, history.test_names, timeline.platform, streaks)

  reasons[timeline.stops[0].build].push(:oldest(timeline.platform))
  reasons[timeline.stops[timeline.stops.size - 1].build].push(:newest(timeline.platform))
  if twin_of_newest(timeline, history.builds) is some(build) {
    reasons[build].push(:newest(timeline.platform))
  }
}

// If the last two builds have the same record, either may be a `latest` copy that tomorrow will
// replace. Returns the first of the two.
fn twin_of_newest(timeline: Timeline, builds: [Build]) -> Size? {
  proved require timeline.is_of(builds)
  claim every build: Size {
    (result == build) == rules.is_twin_of_newest(builds, timeline.branch, timeline.platform, build)
  }

  [twin, newest] = timeline.stops.last_items(2) else return none
  if builds[twin.build].has_record_of(builds[newest.build]) { twin.build } else { none }
}

fn protect_tests(
  edit reasons: [List<Reason>],
  nights: [Night],
  test_names: [Text],
  platform: Str,
  streaks: Streaks,
) {
  claim every build in 0..reasons.size {
    has_reason(reasons, build)
      == (has_reason(old reasons, build) or any id: TestId {
        rules.is_held_by(nights, id, rules.streak_of(streaks, platform, test_names, id), build)
      })
  }

  absences = results.absences(nights, streaks.longest())
  by_test = results.sightings_by_test(nights)
  for id, sightings in by_test {
    invariant every build in 0..reasons.size {
      has_reason(reasons, build)
        == (has_reason(old reasons, build) or any done: TestId {
          not _rest.has(done)
            and rules.is_held_by(
              nights,
              done,
              rules.streak_of(streaks, platform, test_names, done),
              build,
            )
        })
    }

    spec before = reasons
    check = Check { test_name: test_names[id], platform }
    streak = streaks.for_test(platform, test_names[id])
    protect_changes(edit reasons, sightings, streak, check)
    is_listed = absences.get(id) is some(absence) and absence < streak
    if is_listed and last_to_run(sightings, nights.size - 1) is some(build) {
      reasons[build].push(:last_to_run(check))
    }

    prove every build in 0..reasons.size {
      has_reason(reasons, build)
        == (has_reason(before, build) or rules.is_held_by(nights, id, streak, build))
    }
  }
}

// Returns, for each of `history.builds`, the reasons to keep it that come from the records.
pub fn from_records(history: History, lines: [Timeline], streaks: Streaks) -> List<List<Reason>> {
  proved require timelines.are_all_of(lines, history.builds)
  claim result.size == history.builds.size

  // The builds that have to stay are given a reason, and no others are.
  claim every build in 0..result.size {
    has_reason(result, build) == rules.must_stay(history, streaks, build)
  }

  var reasons = List.filled(history.builds.size, List<Reason>())
  for at, timeline in lines {
    invariant every build in 0..reasons.size {
      has_reason(reasons, build) == any done in 0..at {
        rules.must_stay_for(history, lines[done].branch, lines[done].platform, streaks, build)
      }
    }

    protect_timeline(edit reasons, timeline, history, streaks)
  }

  prove every build in 0..reasons.size {
    every timeline in lines {
      if rules.must_stay_for(history, timeline.branch, timeline.platform, streaks, build) {
        rules.must_stay(history, streaks, build)
      }
    }
  } by {
    rules.timeline_counts(history, timeline, streaks, build)
  }

  reasons
}
