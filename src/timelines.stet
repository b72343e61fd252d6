// Gaps are measured along timelines. There's one for each platform of each branch, since a build
// for one platform is no help on another, and two branches count their changes separately.
import ./history { Build }
import ./record { ChangeCount }

// `build` is a position in `History.builds`.
pub data Stop { build: Size, changes: ChangeCount }

// The stops are in the builds' order, and there's at least one.
pub data Timeline { branch: Text, platform: Text, stops: List<Stop> }

// The source changes between two kept builds that have no kept build between them.
pub data Gap { from: Size, to: Size, changes: Int }

// Whether these are the stops of all the builds for this branch and platform, in order.
spec fn are_stops(stops: [Stop], builds: [Build], branch: Str, platform: Str) -> Bool {
  stops.size > 0
    and are_ascending(stops)
    and (every stop in stops {
      stop.build < builds.size
        and builds[stop.build].is_on(branch, platform)
        and stop.changes == builds[stop.build].changes
    })
    and every at, build in builds {
      if build.is_on(branch, platform) {
        any stop in stops { stop.build == at }
      }
    }
}

spec fn are_ascending(stops: [Stop]) -> Bool {
  every later in 0..stops.size {
    every earlier in 0..later { stops[earlier].build < stops[later].build }
  }
}

pub spec fn Timeline.is_of(self, builds: [Build]) -> Bool {
  are_stops(@stops, builds, @branch, @platform)
}

// Whether each platform of each branch has its timeline.
pub spec fn are_all_of(timelines: [Timeline], builds: [Build]) -> Bool {
  (every timeline in timelines { timeline.is_of(builds) }) and every build in builds {
    every run in build.runs {
      any timeline in timelines {
        timeline.branch == build.branch and timeline.platform == run.platform
      }
    }
  }
}

// Returns the timelines by branch and platform. `builds` have to be in `Build.order`.
pub fn of_builds(builds: [Build]) -> List<Timeline> {
  claim are_all_of(result, builds)

  var stops = Map<(Text, Text), List<Stop>>()
  for at, build in builds {
    invariant every (branch, platform), on_it in stops {
      are_stops(on_it, builds[..at], branch, platform)
    }

    invariant every done in builds[..at] {
      every run in done.runs { stops.has((done.branch, run.platform)) }
    }

    for next, run in build.runs {
      invariant every (branch, platform), on_it in stops {
        is_done = branch == build.branch
          and any done in 0..next { build.runs[done].platform == platform }
        are_stops(on_it, builds[..if is_done { at + 1 } else { at }], branch, platform)
      }

      invariant every done in builds[..at] {
        every other in done.runs { stops.has((done.branch, other.platform)) }
      }

      invariant every done in 0..next { stops.has((build.branch, build.runs[done].platform)) }

      stops.get_or_insert((build.branch, run.platform), [])
        .push(Stop { build: at, changes: build.changes })
    }
  }

  var timelines =
    stops.map(((branch, platform), on_it) => Timeline { branch, platform, stops: on_it })
  timelines.sort_by(timeline => (timeline.branch[..], timeline.platform[..]))
  timelines
}

// Whether a build stays, and is of use on this branch and platform.
pub spec fn Timeline.keeps(self, builds: [Build], kept: [Bool], at: Int) -> Bool {
  0 <= at < min(builds.size, kept.size) and kept[at] and builds[at].is_on(@branch, @platform)
}

pub spec fn Timeline.has_gap(self, builds: [Build], kept: [Bool], from: Int, to: Int) -> Bool {
  from < to
    and @keeps(builds, kept, from)
    and @keeps(builds, kept, to)
    and every between in from + 1..to { not @keeps(builds, kept, between) }
}

// Whether these are all the gaps between the kept builds, each once and in order. This goes by the
// builds themselves, and not by the stops.
pub spec fn Timeline.has_gaps(self, builds: [Build], kept: [Bool], gaps: [Gap]) -> Bool {
  (every gap in gaps {
    @has_gap(builds, kept, gap.from, gap.to)
      and gap.changes == builds[gap.to].changes - builds[gap.from].changes
  })
    and (every at in 1..gaps.size { gaps[at - 1].to == gaps[at].from })
    and every to in 0..builds.size {
      every from in 0..to {
        if @has_gap(builds, kept, from, to) {
          any gap in gaps { gap.from == from and gap.to == to }
        }
      }
    }
}

// A build that goes from between two kept ones is inside a gap.
pub proof fn is_in_a_gap(
  timeline: Timeline,
  builds: [Build],
  kept: [Bool],
  first: Int,
  at: Int,
  last: Int,
) {
  require timeline.keeps(builds, kept, first), timeline.keeps(builds, kept, last)
  require first < at < last, not timeline.keeps(builds, kept, at)
  claim any from in 0..at {
    any to in at + 1..builds.size { timeline.has_gap(builds, kept, from, to) }
  }

  decreases last - first

  if range_list(first + 1, last).first_where(other => timeline.keeps(builds, kept, other))
      is some(between) {
    if between < at {
      is_in_a_gap(timeline, builds, kept, between, at, last)
    } else {
      is_in_a_gap(timeline, builds, kept, first, at, between)
    }
  } else {
    prove every other in first + 1..last { range_list(first + 1, last)[other - first - 1] == other }
  }
}

// `kept` says of each build whether it stays.
pub fn Timeline.gaps(self, kept: [Bool]) -> List<Gap> {
  claim every builds: List<Build> {
    if @is_of(builds) { @has_gaps(builds, kept, result) }
  }

  stops = @stops.filter(stop => kept[stop.build])
  var gaps = List<Gap>()
  for at in 1..stops.size {
    invariant gaps.size == at - 1
    invariant every done, gap in gaps {
      gap.from == stops[done].build
        and gap.to == stops[done + 1].build
        and gap.changes == stops[done + 1].changes - stops[done].changes
    }

    (from, to) = (stops[at - 1], stops[at])
    gaps.push(Gap { from: from.build, to: to.build, changes: to.changes - from.changes })
  }

  gaps
}

pub fn largest(gaps: [Gap]) -> Int {
  claim every gap in gaps { gap.changes <= result }
  claim if gaps.is_empty() {
    result == 0
  } else {
    any gap in gaps { gap.changes == result }
  }

  gaps.map(gap => gap.changes).max() else 0
}

// It's 0 if at most one build is kept.
pub fn Timeline.largest_gap(self, kept: [Bool]) -> Int { largest(@gaps(kept)) }
