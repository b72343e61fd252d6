// Gaps are measured along timelines. There's one for each platform of each branch, since a build
// for one platform is no help on another, and two branches count their changes separately.
import ./history { Build }
import ./record { ChangeCount }

// `build` is a position in `History.builds`.
pub data Stop { build: Size, changes: ChangeCount }

// The stops are in the builds' order, and there's at least one.
pub data Timeline { branch: Text, platform: Text, stops: List<Stop> }

// The source changes between two kept builds that have no kept build between them.
pub data Gap { from: Size, to: Size, changes: Int }

// Returns the timelines by branch and platform. `builds` have to be in `Build.order`.
pub fn of_builds(builds: [Build]) -> List<Timeline> {
  var stops = Map<(Text, Text), List<Stop>>()
  for at, build in builds {
    for run in build.runs {
      stops.get_or_insert((build.branch, run.platform), [])
        .push(Stop { build: at, changes: build.changes })
    }
  }

  var timelines =
    stops.map(((branch, platform), on_it) => Timeline { branch, platform, stops: on_it })
  timelines.sort_by(timeline => (timeline.branch[..], timeline.platform[..]))
  timelines
}

// `kept` says of each build whether it stays.
pub fn Timeline.gaps(self, kept: [Bool]) -> List<Gap> {
  stops = @stops.filter(stop => kept[stop.build])
  var gaps = List<Gap>()
  for at in 1..stops.size {
    (from, to) = (stops[at - 1], stops[at])
    gaps.push(Gap { from: from.build, to: to.build, changes: to.changes - from.changes })
  }

  gaps
}

// It's 0 if at most one build is kept.
pub fn Timeline.largest_gap(self, kept: [Bool]) -> Int {
  @gaps(kept).map(gap => gap.changes).max() else 0
}
