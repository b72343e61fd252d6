// Tells the lasting changes in one test's results from flaky nights.

// How many builds in a row have to agree for their result to have lasted.
pub type Streak = Int where it >= 1, "has to be at least 1"

// Both positions are of a result that differs from the one before it. They're the same for a clean
// change, and apart if the test wavered on its way.
pub data Change {
  began: Size,       // where the old result first gave way
  arrived: Size,     // where the new result's streak starts
  has_lasted: Bool,  // false if it's too recent to judge
}

spec fn flips_at(results: [Bool], at: Int) -> Bool {
  0 < at < results.size and results[at - 1] != results[at]
}

spec fn lasts_from(results: [Bool], start: Int, streak: Streak) -> Bool {
  0 <= start
    and start + streak <= results.size
    and every at in start..start + streak { results[at] == results[start] }
}

spec fn lasts_differently(results: [Bool], from: Int, to: Int, streak: Streak) -> Bool {
  lasts_from(results, from, streak)
    and lasts_from(results, to, streak)
    and results[from] != results[to]
}

spec fn has_change_between(found: [Change], from: Int, to: Int) -> Bool {
  any change in found { change.has_lasted and from < change.arrived <= to }
}

// Whether the result at `at` had lasted by then: it ends a streak, or there has been no other.
pub spec fn has_held(results: [Bool], at: Int, streak: Streak) -> Bool {
  0 <= at < results.size
    and every earlier in max(at - streak + 1, 0)..at { results[earlier] == results[at] }
}

// Whether the results at `from` and `to` had lasted, and none between them had.
pub spec fn hold_in_turn(results: [Bool], from: Int, to: Int, streak: Streak) -> Bool {
  from < to
    and has_held(results, from, streak)
    and has_held(results, to, streak)
    and every at in from + 1..to { not has_held(results, at, streak) }
}

// A result that had lasted gives way here, and isn't the next one to last.
spec fn may_begin_at(results: [Bool], at: Int, streak: Streak) -> Bool {
  flips_at(results, at) and has_held(results, at - 1, streak) and every to in at..results.size {
    if hold_in_turn(results, at - 1, to, streak) { results[to] != results[at - 1] }
  }
}

// A result starts here that has lasted and wasn't the last one to, or that's too recent to judge.
spec fn may_arrive_at(results: [Bool], at: Int, streak: Streak) -> Bool {
  flips_at(results, at)
    and (every later in at..min(at + streak, results.size) { results[later] == results[at] })
    and every from in 0..at {
      if hold_in_turn(results, from, at + streak - 1, streak) { results[from] != results[at] }
    }
}

// Whether a lasting change begins or settles between `at - 1` and `at`, or may yet turn out to.
pub spec fn is_turning_point(results: [Bool], at: Int, streak: Streak) -> Bool {
  may_begin_at(results, at, streak) or may_arrive_at(results, at, streak)
}

spec fn is_marked(found: [Change], at: Int) -> Bool {
  any change in found { change.began == at or change.arrived == at }
}

// `results` says whether the test passed in each build, oldest first. The first result counts as
// one that has lasted, since nothing says how long it had held before.
pub fn changes(results: [Bool], streak: Streak) -> List<Change> {
  claim every change in result {
    flips_at(results, change.began) and flips_at(results, change.arrived)
  }

  // A result that didn't last is never taken for one that did.
  claim every change in result {
    if change.has_lasted { lasts_from(results, change.arrived, streak) }
  }

  // Between a lasting pass and a lasting failure, in either order, a lasting change is found.
  claim every to in 0..results.size {
    every from in 0..to {
      if lasts_differently(results, from, to, streak) { has_change_between(result, from, to) }
    }
  }

  // It finds the turning points, and nothing else.
  claim every change in result {
    is_turning_point(results, change.began, streak)
      and is_turning_point(results, change.arrived, streak)
  }

  claim every at in 0..results.size {
    if is_turning_point(results, at, streak) { is_marked(result, at) }
  }

  var found = List<Change>()
  var settled = results.first() else return found
  var streak_start: Size = 0, began: Size? = none
  for at, passed in results {
    invariant every done in streak_start..at { results[done] == results[streak_start] }
    invariant if began is some(first_flip) {
      flips_at(results, first_flip)
        and flips_at(results, streak_start)
        and at - streak_start < streak
    } else {
      results[streak_start] == settled
    }

    invariant every from in 0..at - streak + 1 {
      if lasts_from(results, from, streak) and results[from] != settled {
        has_change_between(found, from, streak_start)
      }
    }

    invariant every to in 0..at - streak + 1 {
      every from in 0..to {
        if lasts_differently(results, from, to, streak) { has_change_between(found, from, to) }
      }
    }

    invariant if began is some(first_flip) {
      first_flip <= streak_start < at
        and has_held(results, first_flip - 1, streak)
        and results[first_flip - 1] == settled
        and every done in first_flip..at { not has_held(results, done, streak) }
    } else {
      streak_start == 0 or at - streak_start >= streak
    }

    invariant every done in 0..at {
      if may_begin_at(results, done, streak) { began == done or is_marked(found, done) }
    }

    invariant every done in 0..at {
      if may_arrive_at(results, done, streak) {
        (began is not none and streak_start == done) or is_marked(found, done)
      }
    }

    if passed != results[streak_start] {
      streak_start = at
      if began is none { began = at }
    }

    if began is some(first_flip) and at - streak_start + 1 >= streak {
      if passed != settled {
        found.push(Change { began: first_flip, arrived: streak_start, has_lasted: true })
      }

      settled = passed
      began = none
    }
  }

  if began is some(first_flip) {
    found.push(Change { began: first_flip, arrived: streak_start, has_lasted: false })
  }

  found
}

// However the results go on after the `known` ones, a flip among those that turns out to begin or
// settle a lasting change is already a turning point.
pub proof fn turning_points_are_known_in_time(
  known: [Bool],
  later: [Bool],
  from: Int,
  to: Int,
  streak: Streak,
) {
  spec results = known + later

  require hold_in_turn(results, from, to, streak), results[from] != results[to]

  claim from <= to - streak
  claim if from + 1 < known.size { is_turning_point(known, from + 1, streak) }
  claim if to - streak + 1 < known.size { is_turning_point(known, to - streak + 1, streak) }
}
