// Finds the newest builds of each branch, which `--recent` asks for, and gives them room.
import ./history { Build }
import ./space { Selection, Space }

pub type RecentCount = Int where it >= 0, "can't be negative"

// For each build, how many newer ones its branch has.
fn ages(builds: [Build]) -> List<Int> {
  var ages = List.filled(builds.size, 0), seen = Map<Text, Int>()
  for at, build in reverse builds {
    ages[at] = seen.get(build.branch) else 0
    seen.increment(build.branch)
  }

  ages
}

// Returns the positions of each branch's `count` newest builds, in the order in which they get
// room. The branches take turns, so that one can't use it all. `builds` have to be in
// `Build.order`.
pub fn newest(builds: [Build], count: RecentCount) -> List<Size> {
  age_of = ages(builds)
  var recent = List<Size>()
  for build, age in age_of {
    if age < count { recent.push(build) }
  }

  recent.sort_by(build => age_of[build])
  recent
}

// Returns which builds stay before any is chosen for spacing: the protected ones, and then each
// recent one that there's still room for. Only protected builds may exceed the budget.
pub fn given_room(space: Space, protected: [Bool], recent: [Size], budget: Size) -> List<Bool> {
  require protected.size == space.pieces_of.size

  var selection = Selection.of(space, protected)
  for build in recent {
    if selection.cost_of(build) <= budget - selection.bytes { selection.keep(build) }
  }

  selection.kept
}
