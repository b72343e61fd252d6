// Finds the newest builds of each branch, which `--recent` asks for, and gives them room.
import ./history { Build }
import ./rules
import ./space { Selection, Space, more_takes_more }

pub type RecentCount = Int where it >= 0, "can't be negative"

// For each build, how many newer ones its branch has.
fn ages(builds: [Build]) -> List<Int> {
  claim result.size == builds.size
  claim every build in 0..builds.size { result[build] == rules.age_of(builds, build) }

  var ages = List.filled(builds.size, 0), seen = Map<Text, Int>()
  for at, build in reverse builds {
    invariant every branch: Text {
      (seen.get(branch) else 0) == builds[at..].count(later => later.branch == branch)
    }

    invariant every done in at..builds.size { ages[done] == rules.age_of(builds, done) }

    ages[at] = seen.get(build.branch) else 0
    seen.increment(build.branch)
  }

  ages
}

// Returns the positions of each branch's `count` newest builds, in the order in which they get
// room. The branches take turns, so that one can't use it all. `builds` have to be in
// `Build.order`.
pub fn newest(builds: [Build], count: RecentCount) -> List<Size> {
  claim rules.are_recent(result, builds, count)

  age_of = ages(builds)
  var recent = List<Size>()
  for build, age in age_of {
    invariant every done: Size { recent.has(done) == (done < build and age_of[done] < count) }

    if age < count { recent.push(build) }
  }

  recent.sort_by(build => age_of[build])
  recent
}

// Whether `choice` has the recent build at `turn`, and all that come before it for room: the
// protected builds, and the recent ones with an earlier turn that are kept.
spec fn covers_turn(
  choice: [Bool],
  protected: [Bool],
  recent: [Size],
  kept: [Bool],
  turn: Int,
) -> Bool {
  choice.size == protected.size
    and kept.size == protected.size
    and (every build in 0..choice.size {
      if protected[build] { choice[build] }
    })
    and every at, build in recent {
      if build < choice.size and (at == turn or (at < turn and kept[build])) { choice[build] }
    }
}

// Whether the recent build at `turn` is kept, or else can't fit beside those that come before it.
pub spec fn had_its_turn(
  space: Space,
  protected: [Bool],
  recent: [Size],
  kept: [Bool],
  budget: Int,
  turn: Int,
) -> Bool {
  0 <= turn < recent.size
    and recent[turn] < kept.size
    and (kept[recent[turn]] or every choice: List<Bool> {
      if covers_turn(choice, protected, recent, kept, turn) { space.usage(choice) > budget }
    })
}

// Returns which builds stay before any is chosen for spacing: the protected ones, and then each
// recent one that there's still room for. Only protected builds may exceed the budget.
pub fn given_room(space: Space, protected: [Bool], recent: [Size], budget: Size) -> List<Bool> {
  require protected.size == space.pieces_of.size, every build in recent { build < protected.size }
  claim result.size == protected.size
  claim every build in 0..result.size {
    if protected[build] { result[build] }
  }

  claim space.usage(result) <= budget or result == protected
  claim every turn in 0..recent.size {
    had_its_turn(space, protected, recent, result, budget, turn)
  }

  var selection = Selection.of(space, protected)
  for turn, build in recent {
    invariant every other in 0..protected.size {
      if selection.kept[other] { protected[other] or recent[..turn].has(other) }
    }

    invariant every done in 0..turn {
      had_its_turn(space, protected, recent, selection.kept, budget, done)
    }

    prove every choice: List<Bool> {
      if covers_turn(choice, protected, recent, selection.kept, turn) {
        space.usage(selection.kept.with_item_at(build, true)) <= space.usage(choice)
      }
    } by {
      more_takes_more(space, selection.kept.with_item_at(build, true), choice)
    }

    if selection.cost_of(build) <= budget - selection.bytes { selection.keep(build) }
  }

  selection.kept
}
