// Which builds have to stay whatever the budget, and why.
import ./history { Build, History, Run, TestId }
import ./lasting { Streak }
import ./timelines { Timeline }

// A test on a platform.
pub data Check { test_name: Text, platform: Text }

pub type Reason =
  | linked(link: Text)
  | mounted(mount_point: Text)
  | before_break(Check)
  | after_break(Check)
  | before_fix(Check)
  | after_fix(Check)
  | unsettled(Check)    // it may yet turn out to be beside a lasting change
  | last_to_run(Check)  // the test may come back with another result
  | oldest(platform: Text)
  | newest(platform: Text)

// One result of one test. `night` counts the builds on the timeline, and `build` is none for one
// that has been removed.
data Sighting { night: Size, build: Size?, passed: Bool }

fn newest_remaining(sightings: [Sighting]) -> Size? {
  sightings.last_where(sighting => sighting.build is not none)?.build
}

// Returns the builds on either side of the flip between sightings `at - 1` and `at`. If one was
// removed before anyone could know of the change, the nearest that's left stands in for it.
fn builds_around(sightings: [Sighting], at: Size) -> (Size?, Size?) {
  require 0 < at < sightings.size
  claim if sightings[at - 1].build is not none { result.0 == sightings[at - 1].build }
  claim if sightings[at].build is not none { result.1 == sightings[at].build }

  (
    newest_remaining(sightings[..at]),
    sightings[at..].first_where(sighting => sighting.build is not none)?.build,
  )
}

spec fn is_protected(reasons: [List<Reason>], sightings: [Sighting], at: Int) -> Bool {
  0 <= at < sightings.size
    and if sightings[at].build is some(build) {
      build < reasons.size and not reasons[build].is_empty()
    } else {
      true
    }
}

spec fn is_flanked(reasons: [List<Reason>], sightings: [Sighting], change: lasting.Change) -> Bool {
  is_protected(reasons, sightings, change.began - 1)
    and is_protected(reasons, sightings, change.began)
    and is_protected(reasons, sightings, change.arrived - 1)
    and is_protected(reasons, sightings, change.arrived)
}

fn protect_changes(
  edit reasons: [List<Reason>],
  sightings: [Sighting],
  streak: Streak,
  check: Check,
) {
  // Both builds around each change are protected, if they're still on the disk.
  claim every change in lasting.changes(sightings.map(sighting => sighting.passed), streak) {
    is_flanked(reasons, sightings, change)
  }

  changes = lasting.changes(sightings.map(sighting => sighting.passed), streak)
  for at, change in changes {
    invariant every done in 0..at { is_flanked(reasons, sightings, changes[done]) }

    (before, after) = if not change.has_lasted {
      (Reason.unsettled(check), Reason.unsettled(check))
    } else if sightings[change.arrived].passed {
      (Reason.before_fix(check), Reason.after_fix(check))
    } else {
      (Reason.before_break(check), Reason.after_break(check))
    }

    protect_pair(edit reasons, builds_around(sightings, change.began), before, after)
    if change.arrived != change.began {
      protect_pair(edit reasons, builds_around(sightings, change.arrived), before, after)
    }
  }
}

fn protect_pair(edit reasons: [List<Reason>], pair: (Size?, Size?), before: Reason, after: Reason) {
  if pair.0 is some(build) { reasons[build].push(before) }
  if pair.1 is some(build) { reasons[build].push(after) }
}

// A test that has no result on the latest night may come back with another one. Returns the build
// that would then be the one before the change.
fn last_to_run(sightings: [Sighting], latest_night: Int) -> Size? {
  if sightings.last()?.night == latest_night { none } else { newest_remaining(sightings) }
}

// One build's run on a timeline.
data Night { source: read Build, run: read Run, build: Size? }

// Removed builds are included. Without them, a change that lasted would look like a flaky night
// once the builds that confirmed it were gone.
fn nights_on(timeline: Timeline, history: History) -> List<Night> {
  var nights = List<Night>()
  for stop in timeline.stops {
    source = history.builds[stop.build]
    if source.run_on(timeline.platform) is some(run) {
      nights.push(Night { source, run, build: stop.build })
    }
  }

  for source in history.removed {
    if source.branch == timeline.branch and source.run_on(timeline.platform) is some(run) {
      nights.push(Night { source, run, build: none })
    }
  }

  nights.sort_by(night => night.source.order())
  nights
}

fn sightings_by_test(nights: [Night]) -> Map<TestId, List<Sighting>> {
  var by_test = Map<TestId, List<Sighting>>()
  for night, Night { run, build, .. } in nights {
    for id in run.passed {
      by_test.get_or_insert(id, []).push(Sighting { night, build, passed: true })
    }

    for id in run.failed {
      by_test.get_or_insert(id, []).push(Sighting { night, build, passed: false })
    }
  }

  by_test
}

// The tests that any of the latest `streak` builds lists, even as skipped. The rest were dropped.
fn still_listed(nights: [Night], streak: Streak) -> Set<TestId> {
  var listed = Set<TestId>()
  for Night { run, .. } in nights.last_items(streak) {
    listed.extend(run.passed)
    listed.extend(run.failed)
    listed.extend(run.skipped)
  }

  listed
}

// Returns, for each of `history.builds`, the reasons to keep it that come from the records.
pub fn from_records(history: History, timelines: [Timeline], streak: Streak) -> List<List<Reason>> {
  claim result.size == history.builds.size

  var reasons = List.filled(history.builds.size, List<Reason>())
  for timeline in timelines {
    nights = nights_on(timeline, history)
    listed = still_listed(nights, streak)
    for id, sightings in sightings_by_test(nights) {
      check = Check { test_name: history.test_names[id], platform: timeline.platform }
      protect_changes(edit reasons, sightings, streak, check)
      if listed.has(id) and last_to_run(sightings, nights.size - 1) is some(build) {
        reasons[build].push(:last_to_run(check))
      }
    }

    reasons[timeline.stops[0].build].push(:oldest(timeline.platform))
    reasons[timeline.stops[timeline.stops.size - 1].build].push(:newest(timeline.platform))
  }

  reasons
}
