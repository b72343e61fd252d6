// Gathers each test's results on a timeline from the records.
import ./history { Build, History, Run, TestId }
import ./lasting { Streak }
import ./timelines { Timeline }

// One build's run on a timeline. `build` is none for one that's gone.
pub data Night { source: read Build, run: read Run, build: Size? }

// One result of one test. `night` counts the builds on the timeline.
pub data Sighting { night: Size, build: Size?, passed: Bool }

// The nights of those builds that are for this branch and platform, in the order given.
spec fn nights_among(builds: [Build], are_on_disk: Bool, branch: Str, platform: Str) -> [Night] {
  claim are_on_disk or every night in result { night.build is none }

  if builds.size == 0 { return [] }
  last = builds.size - 1
  earlier = nights_among(builds[..last], are_on_disk, branch, platform)
  if builds[last].branch != branch { return earlier }
  at = builds[last].runs.find_where(run => run.platform == platform) else return earlier
  build = if are_on_disk { Size.of(last) } else { none }

  // This borrows straight from `builds`. By way of a local or a helper, `stet test --coverage`
  // evaluates the claims on a copy that has been freed.
  earlier + [Night { source: builds[last], run: builds[last].runs[at], build }]
}

// Every record of this branch and platform, gone or not, in the order of the source's history.
// A rebuild that took the name of one that's gone comes after it.
pub spec fn nights_in(history: History, branch: Str, platform: Str) -> [Night] {
  nights = nights_among(history.gone, false, branch, platform)
    + nights_among(history.builds, true, branch, platform)

  // Only a list that fits in memory can be sorted, and no run gets this far with one that doesn't.
  if nights.size > Size.max_items() { return [] }
  nights.sorted_by(night => night.source.order())
}

// Builds that are gone count. Without them, a change that lasted would look like a flaky night
// once the builds that confirmed it were gone.
pub fn nights_on(timeline: Timeline, history: History) -> List<Night> {
  proved require timeline.is_of(history.builds)
  claim result == nights_in(history, timeline.branch, timeline.platform)

  Timeline { branch, platform, stops } = timeline
  var nights = List<Night>()
  for at, source in history.gone {
    invariant nights == nights_among(history.gone[..at], false, branch, platform)

    if source.branch == branch and source.run_on(platform) is some(run) {
      nights.push(Night { source, run, build: none })
    }
  }

  spec var done = 0
  for at, stop in stops {
    invariant done == if at == 0 { 0 } else { stops[at - 1].build + 1 }
    invariant nights
      == nights_among(history.gone, false, branch, platform)
        + nights_among(history.builds[..done], true, branch, platform)

    proof nothing_between(history.builds, done, stop.build, branch, platform)
    spec done = stop.build + 1
    source = history.builds[stop.build]
    if source.run_on(platform) is some(run) {
      nights.push(Night { source, run, build: stop.build })
    }
  }

  proof nothing_between(history.builds, done, history.builds.size, branch, platform)
  spec unsorted = nights
  nights.sort_by(night => night.source.order())
  proof stable_sorts_agree(
    nights,
    nights_in(history, branch, platform),
    unsorted,
    (a, b) => a.source.order() < b.source.order(),
  )
  nights
}

proof fn nothing_between(builds: [Build], from: Int, to: Int, branch: Str, platform: Str) {
  require 0 <= from <= to <= builds.size
  require every at in from..to { not builds[at].is_on(branch, platform) }
  claim nights_among(builds[..to], true, branch, platform)
    == nights_among(builds[..from], true, branch, platform)
}

// A test's results, oldest first. A night that skips it or leaves it out gives none.
pub spec fn sightings_of(nights: [Night], id: TestId) -> [Sighting] {
  claim every sighting in result {
    sighting.night < nights.size and sighting.build == nights[sighting.night].build
  }

  claim if nights.size <= Size.max_items()
      and nights.last() is some(latest)
      and (latest.run.passed.has(id) or latest.run.failed.has(id)) {
    result.size > 0 and result[result.size - 1].build == latest.build
  }

  last = nights.last() else return []
  earlier = sightings_of(nights[..nights.size - 1], id)
  night = Size.of(nights.size - 1) else return earlier
  passed = last.run.passed.has(id)
  if passed or last.run.failed.has(id) {
    earlier + [Sighting { night, build: last.build, passed }]
  } else {
    earlier
  }
}

spec fn found_for(by_test: Map<TestId, List<Sighting>>, id: TestId) -> [Sighting] {
  if by_test.get(id) is some(sightings) { sightings } else { [] }
}

pub fn sightings_by_test(nights: [Night]) -> Map<TestId, List<Sighting>> {
  claim every id: TestId { found_for(result, id) == sightings_of(nights, id) }

  var by_test = Map<TestId, List<Sighting>>()
  for night, Night { run, build, .. } in nights {
    invariant every id: TestId { found_for(by_test, id) == sightings_of(nights[..night], id) }

    for at, id in run.passed {
      invariant every other: TestId {
        found_for(by_test, other) == sightings_of(
          nights[..if run.passed[..at].has(other) { night + 1 } else { night }],
          other,
        )
      }

      by_test.get_or_insert(id, []).push(Sighting { night, build, passed: true })
    }

    for at, id in run.failed {
      invariant every other: TestId {
        found_for(by_test, other) == sightings_of(
          nights[
            ..if run.passed.has(other) or run.failed[..at].has(other) { night + 1 } else { night }
          ],
          other,
        )
      }

      by_test.get_or_insert(id, []).push(Sighting { night, build, passed: false })
    }
  }

  by_test
}

spec fn Night.lists(self, id: TestId) -> Bool {
  @run.passed.has(id) or @run.failed.has(id) or @run.skipped.has(id)
}

fn Night.has_tests(self) -> Bool {
  claim result == any id: TestId { @lists(id) }

  not (@run.passed.is_empty() and @run.failed.is_empty() and @run.skipped.is_empty())
}

// Whether any of the latest `streak` builds that have tests lists this one, even as skipped.
pub spec fn is_listed(nights: [Night], id: TestId, streak: Streak) -> Bool {
  any night in nights.filter(night => night.has_tests()).last_items(streak) { night.lists(id) }
}

fn set_all(edit by_test: Map<TestId, Size>, ids: [TestId], value: Size) {
  claim every id: TestId {
    by_test.get(id) == if ids.has(id) { some(value) } else { (old by_test).get(id) }
  }

  for id in ids { by_test[id] = value }
}

// For each test, how many builds with tests have left it out since it was last listed. It only goes
// back far enough to tell which tests have been dropped, for any streak up to `longest`.
pub fn absences(nights: [Night], longest: Streak) -> Map<TestId, Size> {
  claim every id: TestId {
    every streak: Streak {
      if streak <= longest {
        is_listed(nights, id, streak) == (result.get(id) is some(absence) and absence < streak)
      }
    }
  }

  tested = nights.filter(night => night.has_tests())
  latest = tested.last_items(longest)
  var by_test = Map<TestId, Size>()
  for at, Night { run, .. } in latest {
    invariant every id: TestId {
      every streak: Streak {
        (by_test.get(id) is some(found) and found < streak)
          == any done in max(latest.size - streak, 0)..at { latest[done].lists(id) }
      }
    }

    absence: Size = latest.size - 1 - at
    set_all(edit by_test, run.passed, absence)
    set_all(edit by_test, run.failed, absence)
    set_all(edit by_test, run.skipped, absence)
  }

  by_test
}

// Of two builds on the disk, the one with the later night is the later one in `history.builds`.
pub proof fn nights_follow_builds(history: History, branch: Str, platform: Str) {
  spec nights = nights_in(history, branch, platform)

  require nights.size > 0

  claim every night in nights {
    if night.build is some(build) {
      build < history.builds.size and history.builds[build].is_on(branch, platform)
    }
  }

  claim every at, source in history.builds {
    if source.is_on(branch, platform) {
      any night in nights { night.build == at }
    }
  }

  claim keep_builds_in_order(nights)

  unsorted = nights_among(history.gone, false, branch, platform)
    + nights_among(history.builds, true, branch, platform)
  on_disk_follows_builds(history.builds, branch, platform)
  if unsorted.size <= Size.max_items() {
    prove every later in 0..nights.size {
      every earlier in 0..later { are_in_turn(nights[earlier], nights[later]) }
    }
  }
}

spec fn are_in_turn(earlier: Night, later: Night) -> Bool {
  if earlier.build is some(first) and later.build is some(second) { first < second } else { true }
}

pub spec fn keep_builds_in_order(nights: [Night]) -> Bool {
  every later in 0..nights.size {
    every earlier in 0..later { are_in_turn(nights[earlier], nights[later]) }
  }
}

proof fn on_disk_follows_builds(builds: [Build], branch: Str, platform: Str) {
  require builds.size <= Size.max_items()

  spec nights = nights_among(builds, true, branch, platform)
  claim every night in nights {
    night.build is some(build)
      and build < builds.size
      and builds[build].is_on(branch, platform)
      and night.source == builds[build]
  }

  claim every at, source in builds {
    if source.is_on(branch, platform) {
      any night in nights { night.build == at }
    }
  }

  claim keep_builds_in_order(nights)

  if builds.size > 0 {
    on_disk_follows_builds(builds[..builds.size - 1], branch, platform)
  }
}
