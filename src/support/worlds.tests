// Small sets of builds, for tests that compare a choice with every possible one.
import ../timelines { Stop, Timeline }

type Step = Int where 0 <= it <= 12
type Weight = Int where 1 <= it <= 9

// `step` is the number of source changes since the build before.
pub data Nightly { step: Step, size: Weight, platforms: [Bool; 3], is_required: Bool }

pub type World = List<Nightly> where it.size <= 9

pub fn timelines_of(world: [Nightly]) -> List<Timeline> {
  var timelines = List<Timeline>()
  for platform in 0..3 {
    var stops = List<Stop>(), changes = 0
    for build, nightly in world {
      changes += nightly.step
      if nightly.platforms[platform] { stops.push(Stop { build, changes }) }
    }

    if not stops.is_empty() {
      timelines.push(Timeline { branch: "main", platform: "{platform}", stops })
    }
  }

  timelines
}

// The builds that are marked as required, and each timeline's ends.
pub fn required_in(world: [Nightly]) -> List<Bool> {
  var required = world.map(nightly => nightly.is_required)
  for Timeline { stops, .. } in timelines_of(world) {
    required[stops[0].build] = true
    required[stops[stops.size - 1].build] = true
  }

  required
}

// Every way to keep the required builds and some others.
pub fn all_choices(required: [Bool]) -> List<List<Bool>> {
  var choices: List<List<Bool>> = [[]]
  for is_required in required {
    with_it = choices.map(choice => choice + [true])
    choices = if is_required { with_it } else { with_it + choices.map(choice => choice + [false]) }
  }

  choices
}

pub fn size_of(world: [Nightly], kept: [Bool]) -> Int {
  var total = 0
  for build, nightly in world {
    if kept[build] { total += nightly.size }
  }

  total
}

// The largest gap, on any platform, that would be narrower if every build were kept.
pub fn largest_new_gap(world: [Nightly], kept: [Bool]) -> Int {
  var largest = 0
  for Timeline { stops, .. } in timelines_of(world) {
    left = stops.filter(stop => kept[stop.build])
    for at in 1..left.size {
      (from, to) = (left[at - 1].changes, left[at].changes)
      if stops.any(stop => from < stop.changes < to) { largest = max(largest, to - from) }
    }
  }

  largest
}
