// What each test costs: the builds that it protects in a plan, and the space that they take.
import ./history { History }
import ./lasting { Streak }
import ./plan { Plan }
import ./protection { Check, Reason }
import ./results
import ./streaks { Streaks }

// One test on one platform, over all the branches that have a build there.
pub data Cost {
  check: Check,
  streak: Streak,
  changes: Changes,
  holds: Int,  // the builds on the disk that it protects
  alone: Int,  // those of them that nothing else protects
  bytes: Int,  // how much less the protected builds would take without those
}

// These include the results of builds that are gone.
pub data Changes { flips: Int = 0, lasted: Int = 0 }

fn count_changes(plan: Plan, history: History, streaks: Streaks) -> Map<Check, Changes> {
  proved require plan.builds == history.builds

  var by_check = Map<Check, Changes>()
  for timeline in plan.timelines {
    for id, sightings in results.sightings_by_test(results.nights_on(timeline, history)) {
      check = Check { test_name: history.test_names[id], platform: timeline.platform }
      streak = streaks.for_test(check.platform, check.test_name)
      passed = sightings.map(sighting => sighting.passed)
      edit changes = by_check.get_or_insert(check, Changes {})
      for at in 1..passed.size {
        if passed[at] != passed[at - 1] { changes.flips += 1 }
      }

      changes.lasted += lasting.changes(passed, streak).count(change => change.has_lasted)
    }
  }

  by_check
}

// The test that all of a build's reasons come from, if there is one.
fn sole_check(reasons: [Reason]) -> Check? {
  check = (try reasons.first()).check()
  if reasons.all(reason => reason.check() == check) { check } else { none }
}

// Which builds would still be protected if this test protected none.
spec fn protected_without(plan: Plan, check: Check) -> [Bool] {
  plan.reasons.map(reasons => reasons.any(reason => reason.check() != check))
}

// Returns a cost for each test and platform that protects a build, the largest first. `history` and
// `streaks` are those that the plan was made from.
pub fn of_tests(plan: Plan, history: History, streaks: Streaks) -> List<Cost> {
  proved require plan.builds == history.builds

  // Each size is exact, with a file that's shared counted once.
  claim every cost in result {
    cost.bytes
      == plan.space.usage(plan.protected()) - plan.space.usage(protected_without(plan, cost.check))
  }

  var holds = Map<Check, Int>(), alone = Map<Check, Int>()
  for reasons in plan.reasons {
    for check in Set.of(reasons.filter_map(reason => reason.check())) { holds.increment(check) }
  }

  owners = plan.reasons.map(reasons => sole_check(reasons))
  for owner in owners {
    if owner is some(check) { alone.increment(check) }
  }

  savings = plan.space.savings(plan.protected(), owners)
  changes = count_changes(plan, history, streaks)
  var costs = holds.map((check, count) => Cost {
    check,
    streak: streaks.for_test(check.platform, check.test_name),
    changes: changes.get(check) else panic("a test that protects a build has a result"),
    holds: count,
    alone: alone.get(check) else 0,
    bytes: savings.get(check) else 0,
  })

  costs.sort_by(
    cost => (-cost.bytes, -cost.holds, cost.check.test_name[..], cost.check.platform[..])
  )
  costs
}
