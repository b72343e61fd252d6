// Chooses the builds to keep within a budget.
import ./evening
import ./space { Selection, Space }
import ./spacing
import ./timelines { Timeline }

spec fn includes(kept: [Bool], protected: [Bool]) -> Bool {
  kept.size == protected.size and every build in 0..kept.size {
    if protected[build] { kept[build] }
  }
}

// What each build adds to the protected ones. A total of these is only an estimate if unprotected
// builds share files, so a choice that's made with them has to be measured afterward.
fn estimated_costs(protected: Selection) -> List<Int> {
  List.filled_by(protected.kept.size, build => protected.cost_of(build))
}

// Searches for the lowest limit on gaps that the budget can pay for.
fn tightest_spacing(protected: Selection, timelines: [Timeline], budget: Int) -> List<Bool> {
  require protected.bytes <= budget
  claim includes(result, protected.kept) and protected.space.usage(result) <= budget

  costs = estimated_costs(protected)
  var best = copy protected.kept
  var low = 0, high = timelines.map(timeline => timeline.largest_gap(best)).max() else 0
  while low < high {
    limit = low + (high - low) / 2
    kept = spacing.cheapest_within(limit, timelines, protected.kept, costs)
    if Selection.of(protected.space, kept).bytes <= budget {
      (best, high) = (kept, limit)
    } else {
      low = limit + 1
    }
  }

  best
}

// Returns, for each build, how much keeping it would help: the largest gap that it splits, and then
// the smaller part of that gap, which is largest in the middle.
fn benefits(timelines: [Timeline], kept: [Bool]) -> List<(Int, Int)> {
  var benefits = List.filled(kept.size, (0, 0))
  for Timeline { stops, .. } in timelines {
    var from = 0
    for to, end in stops {
      if not kept[end.build] { continue }
      for at in from + 1..to {
        stop = stops[at]
        smaller_part = min(stop.changes - stops[from].changes, end.changes - stop.changes)
        if smaller_part > 0 {
          benefits[stop.build] =
            max(benefits[stop.build], (end.changes - stops[from].changes, smaller_part))
        }
      }

      from = to
    }
  }

  benefits
}

// Returns the most useful of the builds that there's still room for, and the newest among equals.
fn best_addition(selection: Selection, timelines: [Timeline], budget: Int) -> Size? {
  claim if result is some(build) {
    build < selection.kept.size
      and selection.space.usage(selection.kept.with_item_at(build, true)) <= budget
  } else {
    is_full(selection.space, selection.kept, budget)
  }

  var best: Size? = none
  helps = benefits(timelines, selection.kept)
  for build in reverse 0..selection.kept.size {
    if selection.kept[build] or (best is some(other) and helps[build] <= helps[other]) { continue }
    if selection.cost_of(build) <= budget - selection.bytes { best = build }
  }

  best
}

pub spec fn is_full(space: Space, kept: [Bool], budget: Int) -> Bool {
  every build in 0..kept.size {
    kept[build] or space.usage(kept.with_item_at(build, true)) > budget
  }
}

// Adds builds until there's no room for another.
fn filled(space: Space, kept: [Bool], timelines: [Timeline], budget: Int) -> List<Bool> {
  require kept.size == space.pieces_of.size
  claim includes(result, kept) and is_full(space, result, budget)
  claim if space.usage(kept) <= budget { space.usage(result) <= budget }

  var selection = Selection.of(space, kept)
  while best_addition(selection, timelines, budget) is some(build) { selection.keep(build) }
  selection.kept
}

fn evened(protected: Selection, kept: [Bool], timelines: [Timeline], budget: Int) -> List<Bool> {
  claim if includes(kept, protected.kept) { includes(result, protected.kept) }
  claim if protected.space.usage(kept) <= budget { protected.space.usage(result) <= budget }

  var moved = copy kept
  spare_bytes = budget - Selection.of(protected.space, kept).bytes
  evening.even_out(edit moved, timelines, protected.kept, estimated_costs(protected), spare_bytes)
  if Selection.of(protected.space, moved).bytes <= budget { moved } else { kept }
}

// Returns whether to keep each build. `protected` has to include the ends of each timeline. In this
// module, it also includes the recent builds that have been given room.
pub fn choose(space: Space, timelines: [Timeline], protected: [Bool], budget: Size) -> List<Bool> {
  require protected.size == space.pieces_of.size

  // Every protected build stays.
  claim includes(result, protected)

  // What stays fits the budget, unless the protected builds alone don't. Then nothing else stays.
  claim if space.usage(protected) <= budget {
    space.usage(result) <= budget
  } else {
    result == protected
  }

  // No build goes that there was room for.
  claim if space.usage(protected) <= budget { is_full(space, result, budget) }

  required = Selection.of(space, protected)
  if required.bytes > budget { return protected }

  everything = List.filled(protected.size, true)
  if Selection.of(space, everything).bytes <= budget { return everything }

  spaced = filled(space, tightest_spacing(required, timelines, budget), timelines, budget)

  // Evening out may swap in smaller builds, and so make room again.
  filled(space, evened(required, spaced, timelines, budget), timelines, budget)
}
