// Puts together what was found on the disk, and decides which builds stay.
import ./contents { Contents, Inside }
import ./history { Build, History }
import ./links { Pin }
import ./protection { Reason, has_reason }
import ./recency { RecentCount }
import ./rules
import ./space { Selection, Space }
import ./streaks { Streaks }
import ./thinning
import ./timelines { Gap, Timeline }

// `reasons` and `kept` have an item for each build. `recent` has the positions of those that
// `--recent` asks for, in the order in which they get room.
pub type Plan {
  pub readonly builds: List<Build>,
  pub readonly timelines: List<Timeline>,
  pub readonly space: Space,
  pub readonly budget: Size,
  pub readonly reasons: List<List<Reason>>,
  pub readonly recent: List<Size>,
  pub readonly kept: List<Bool>,
}
  claim @reasons.size == @builds.size and @kept.size == @builds.size

  // Each platform of each branch has a timeline, with all of its builds.
  claim history.are_in_order(@builds) and timelines.are_all_of(@timelines, @builds)

  // The oldest and the newest build on each are kept.
  claim every timeline in @timelines {
    every build in 0..@builds.size {
      if rules.is_end(@builds, timeline.branch, timeline.platform, build) { @kept[build] }
    }
  }

  // A protected build is always kept.
  claim every build in 0..@builds.size { @reasons[build].is_empty() or @kept[build] }

  // The budget is only ever exceeded by protected builds.
  claim @space.usage(@kept) <= @budget
    or every build in 0..@builds.size { not (@kept[build] and @reasons[build].is_empty()) }

  // No build goes that there was room for.
  claim @space.usage(@kept) > @budget or thinning.is_full(@space, @kept, @budget)

  // A recent build only goes for protected builds, or recent ones before it, and never for spacing.
  claim every turn in 0..@recent.size {
    recency.had_its_turn(
      @space,
      @reasons.map(of_build => not of_build.is_empty()),
      @recent,
      @kept,
      @budget,
      turn,
    )
  }

spec fn is_held_on_disk(inside: [Inside], pins: [Pin], build: Int) -> Bool {
  (any pin in pins { pin.build == build })
    or (0 <= build < inside.size and not inside[build].mount_points.is_empty())
}

// These go first, since they're the reasons that the user can do something about.
fn with_reasons_on_disk(
  reasons: [List<Reason>],
  inside: [Inside],
  pins: [Pin],
) -> List<List<Reason>> {
  claim result.size == reasons.size
  claim every build in 0..result.size { result[build].size >= reasons[build].size }
  claim every pin in pins { pin.build < result.size and not result[pin.build].is_empty() }
  claim every build in 0..result.size {
    has_reason(result, build)
      == (has_reason(reasons, build) or is_held_on_disk(inside, pins, build))
  }

  var on_disk = List.filled(reasons.size, List<Reason>())
  for build, Inside { mount_points, .. } in inside {
    invariant every other in 0..on_disk.size {
      has_reason(on_disk, other) == is_held_on_disk(inside[..build], [], other)
    }

    for path in mount_points { on_disk[build].push(:mounted(path)) }
  }

  for at, pin in pins {
    invariant every done in pins[..at] { done.build < on_disk.size }
    invariant every other in 0..on_disk.size {
      has_reason(on_disk, other) == is_held_on_disk(inside, pins[..at], other)
    }

    on_disk[pin.build].push(pin.reason)
  }

  List.filled_by(reasons.size, build => on_disk[build].reversed() + reasons[build])
}

pub fn Plan.new(
  take history: History,
  take contents: Contents,
  pins: [Pin],
  budget: Size,
  streaks: Streaks,
  recent_count: RecentCount = 0,
) -> Plan {
  require contents.space.pieces_of.size == history.builds.size
  claim result.builds == (old history).builds
    and result.space == (old contents).space
    and result.budget == budget

  // A build that a link names, or that holds a folder of links, is kept.
  claim every pin in pins { pin.build < result.kept.size and result.kept[pin.build] }

  // So is each build that the records call for: beside a change, the last to run a test, or an end.
  claim every build in 0..result.kept.size {
    if rules.must_stay(old history, streaks, build) { result.kept[build] }
  }

  // Those, and the builds with mounts in them, are all that may exceed the budget.
  claim every build in 0..result.kept.size {
    has_reason(result.reasons, build)
      == (rules.must_stay(old history, streaks, build)
        or is_held_on_disk((old contents).inside, pins, build))
  }

  claim rules.are_recent(result.recent, result.builds, recent_count)

  lines = timelines.of_builds(history.builds)
  reasons =
    with_reasons_on_disk(protection.from_records(history, lines, streaks), contents.inside, pins)
  protected = reasons.map(of_build => not of_build.is_empty())
  recent = recency.newest(history.builds, recent_count)
  required = recency.given_room(contents.space, protected, recent, budget)
  kept = thinning.choose(contents.space, lines, required, budget)
  Plan {
    builds: history.builds,
    timelines: lines,
    space: contents.space,
    budget,
    reasons,
    recent,
    kept,
  }
}

// The harm that must never happen: a recent build goes, though they could all have stayed.
pub proof fn recent_builds_stay(plan: Plan, choice: List<Bool>) {
  require choice.size == plan.kept.size, plan.space.usage(choice) <= plan.budget
  require every build in 0..choice.size {
    if has_reason(plan.reasons, build) or plan.recent.has(build) { choice[build] }
  }

  claim every build in plan.recent { plan.kept[build] }
}

// The gaps that the plan leaves on one of its timelines.
pub fn Plan.gaps_on(self, timeline: Timeline) -> List<Gap> {
  proved require @timelines.has(timeline)
  claim timeline.has_gaps(@builds, @kept, result)
  claim every gap in result { gap.changes >= 0 }

  // No removal goes unreported: each build that goes is inside one of these gaps.
  claim every at, build in @builds {
    if build.is_on(timeline.branch, timeline.platform) and not @kept[at] {
      any gap in result { gap.from < at < gap.to }
    }
  }

  gaps = timeline.gaps(@kept)
  spec first = timeline.stops[0].build
  spec last = timeline.stops[timeline.stops.size - 1].build
  prove rules.is_end(@builds, timeline.branch, timeline.platform, first)
  prove rules.is_end(@builds, timeline.branch, timeline.platform, last)
  prove every at, build in @builds {
    if build.is_on(timeline.branch, timeline.platform) and not @kept[at] {
      any gap in gaps { gap.from < at < gap.to }
    }
  } by {
    timelines.is_in_a_gap(timeline, @builds, @kept, first, at, last)
  }

  gaps
}

// The gaps that there are before anything is removed.
pub fn Plan.gaps_before(self, timeline: Timeline) -> List<Gap> {
  proved require @timelines.has(timeline)
  claim timeline.has_gaps(@builds, @kept.map(_ => true), result)

  timeline.gaps(List.filled(@builds.size, true))
}

pub fn Plan.protected(self) -> List<Bool> { @reasons.map(of_build => not of_build.is_empty()) }

pub fn Plan.kept_bytes(self) -> Int {
  claim result == @space.usage(@kept)

  Selection.of(@space, @kept).bytes
}

// How many of the recent builds go, since there's no room for them.
pub fn Plan.recent_left_out(self) -> Int {
  claim (result == 0) == every build in @recent { @kept[build] }

  @recent.count(build => not @kept[build])
}

// How far the protected builds are over the budget, if they are.
pub fn Plan.excess(self) -> Int? {
  claim if result is some(bytes) {
    bytes > 0 and @space.usage(@kept) == @budget + bytes
  } else {
    @space.usage(@kept) <= @budget
  }

  bytes = @kept_bytes()
  if bytes > @budget { bytes - @budget } else { none }
}
