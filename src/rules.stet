// Which builds the records say have to stay. This is only for claims, and is kept apart from
// protection, which finds those builds, so that one slip can't change both.
import ./history { Build, History, TestId }
import ./lasting { Streak }
import ./results { Night, Sighting }
import ./streaks { Streaks }
import ./timelines { Timeline }

// Whether `build` is the newest on the disk to have one of the results before `end`.
pub spec fn is_last_left(sightings: [Sighting], end: Int, build: Int) -> Bool {
  end <= sightings.size and any at in 0..end {
    sightings[at].build is some(left)
      and left == build
      and every later in at + 1..end { sightings[later].build is none }
  }
}

// Whether `build` is the oldest on the disk to have one of the results from `start` on.
pub spec fn is_first_left(sightings: [Sighting], start: Int, build: Int) -> Bool {
  start >= 0 and any at in start..sightings.size {
    sightings[at].build is some(left)
      and left == build
      and every earlier in start..at { sightings[earlier].build is none }
  }
}

pub spec fn is_beside(sightings: [Sighting], at: Int, build: Int) -> Bool {
  is_last_left(sightings, at, build) or is_first_left(sightings, at, build)
}

pub spec fn is_beside_change(sightings: [Sighting], streak: Streak, build: Int) -> Bool {
  any at in 0..sightings.size {
    lasting.is_turning_point(sightings.map(sighting => sighting.passed), at, streak)
      and is_beside(sightings, at, build)
  }
}

// The test is still listed, the latest build has no result for it, and this is the last that has.
pub spec fn is_last_to_run(nights: [Night], id: TestId, streak: Streak, build: Int) -> Bool {
  sightings = results.sightings_of(nights, id)
  results.is_listed(nights, id, streak)
    and nights.last() is some(latest)
    and not (latest.run.passed.has(id) or latest.run.failed.has(id))
    and is_last_left(sightings, sightings.size, build)
}

pub spec fn is_held_by(nights: [Night], id: TestId, streak: Streak, build: Int) -> Bool {
  is_beside_change(results.sightings_of(nights, id), streak, build)
    or is_last_to_run(nights, id, streak, build)
}

// A test is judged by its own number, and by nothing about any other test's.
pub spec fn streak_of(streaks: Streaks, platform: Str, test_names: [Text], id: TestId) -> Streak {
  opaque  // Proofs get lost in the matching of patterns, which they don't need.

  claim result >= 1

  if id < test_names.size { streaks.for_test(platform, test_names[id]) } else { streaks.usual }
}

// Whether `build` is the oldest or the newest on the disk for this branch and platform.
pub spec fn is_end(builds: [Build], branch: Str, platform: Str, build: Int) -> Bool {
  0 <= build < builds.size
    and builds[build].is_on(branch, platform)
    and ((every earlier in 0..build { not builds[earlier].is_on(branch, platform) })
      or every later in build + 1..builds.size { not builds[later].is_on(branch, platform) })
}

// Whether just one build follows this one on its branch and platform, and it has the same record.
pub spec fn is_twin_of_newest(builds: [Build], branch: Str, platform: Str, build: Int) -> Bool {
  0 <= build < builds.size
    and builds[build].is_on(branch, platform)
    and any newest in build + 1..builds.size {
      builds[build].has_record_of(builds[newest]) and every later in build + 1..builds.size {
        builds[later].is_on(branch, platform) == (later == newest)
      }
    }
}

// How many builds of the same branch are newer than this one, of those on the disk.
pub spec fn age_of(builds: [Build], build: Int) -> Int {
  if 0 <= build < builds.size {
    builds[build + 1..].count(later => later.branch == builds[build].branch)
  } else {
    0
  }
}

// Whether `recent` has just the `count` newest builds of each branch, with the newer ones first.
pub spec fn are_recent(recent: [Size], builds: [Build], count: Int) -> Bool {
  (every build: Size {
    recent.has(build) == (build < builds.size and age_of(builds, build) < count)
  })
    and every later in 0..recent.size {
      every earlier in 0..later {
        age_of(builds, recent[earlier]) <= age_of(builds, recent[later])
      }
    }
}

pub spec fn must_stay_for(
  history: History,
  branch: Str,
  platform: Str,
  streaks: Streaks,
  build: Int,
) -> Bool {
  is_end(history.builds, branch, platform, build)
    or is_twin_of_newest(history.builds, branch, platform, build)
    or any id: TestId {
      streak = streak_of(streaks, platform, history.test_names, id)
      is_held_by(results.nights_in(history, branch, platform), id, streak, build)
    }
}

// Whether a build has to stay for any of the branches and platforms that are on the disk.
pub spec fn must_stay(history: History, streaks: Streaks, build: Int) -> Bool {
  any source in history.builds {
    any run in source.runs {
      must_stay_for(history, source.branch, run.platform, streaks, build)
    }
  }
}

// Each timeline is for a platform that some build has.
pub proof fn timeline_counts(history: History, timeline: Timeline, streaks: Streaks, build: Int) {
  require timeline.is_of(history.builds)
  claim if must_stay_for(history, timeline.branch, timeline.platform, streaks, build) {
    must_stay(history, streaks, build)
  }

  prove history.builds[timeline.stops[0].build].is_on(timeline.branch, timeline.platform)
}

// The harm that must never happen. If a test is listed, then whatever results come `later`, a build
// that turns out to be before or after a lasting change in it has to stay today. So it doesn't
// matter how often the folder is thinned, or how long the test is skipped.
pub proof fn no_side_is_lost(
  history: History,
  branch: Str,
  platform: Str,
  id: TestId,
  streaks: Streaks,
  later: [Bool],
  from: Int,
  to: Int,
) {
  spec streak = streak_of(streaks, platform, history.test_names, id)
  spec nights = results.nights_in(history, branch, platform)
  spec sightings = results.sightings_of(nights, id)
  spec known = sightings.map(sighting => sighting.passed)

  require results.is_listed(nights, id, streak)

  // One result last held at `from`, and the other one first held at `to`.
  require lasting.hold_in_turn(known + later, from, to, streak),
    (known + later)[from] != (known + later)[to]

  claim every side in [from, from + 1, to - streak, to - streak + 1] {
    if sightings.get(side)?.build is some(build) { must_stay(history, streaks, build) }
  }

  lasting.turning_points_are_known_in_time(known, later, from, to, streak)
  stays_beside_flip(history, branch, platform, id, streaks, from + 1)
  stays_beside_flip(history, branch, platform, id, streaks, to - streak + 1)
}

// Nights with no tests never drop a test, wherever they fall and however many there are.
pub proof fn empty_nights_drop_nothing(
  earlier: [Night],
  empty: [Night],
  later: [Night],
  id: TestId,
  streak: Streak,
) {
  require every night in empty {
    night.run.passed.is_empty() and night.run.failed.is_empty() and night.run.skipped.is_empty()
  }

  claim results.is_listed(earlier + empty + later, id, streak)
    == results.is_listed(earlier + later, id, streak)
}

proof fn stays_beside_flip(
  history: History,
  branch: Str,
  platform: Str,
  id: TestId,
  streaks: Streaks,
  at: Int,
) {
  spec streak = streak_of(streaks, platform, history.test_names, id)
  spec nights = results.nights_in(history, branch, platform)
  spec sightings = results.sightings_of(nights, id)

  require results.is_listed(nights, id, streak)
  require at >= sightings.size
    or lasting.is_turning_point(sightings.map(sighting => sighting.passed), at, streak)

  claim if sightings.get(at - 1)?.build is some(build) { must_stay(history, streaks, build) }
  claim if sightings.get(at)?.build is some(build) { must_stay(history, streaks, build) }

  results.nights_follow_builds(history, branch, platform)
  if sightings.get(at - 1)?.build is some(build) {
    prove history.builds[build].is_on(branch, platform)
    prove is_last_left(sightings, at, build)

    // If the flip is still to come, this is the last build to run the test, or else the newest.
    prove if nights[nights.size - 1].build == build {
      is_end(history.builds, branch, platform, build)
    }
  }

  if sightings.get(at)?.build is some(build) {
    prove history.builds[build].is_on(branch, platform)
    prove is_first_left(sightings, at, build)
    prove is_held_by(nights, id, streak, build)
  }
}
