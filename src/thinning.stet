// Chooses the builds to keep within a budget.
import ./evening
import ./space { Selection, Space }
import ./spacing
import ./timelines { Timeline }

spec fn includes(kept: [Bool], required: [Bool]) -> Bool {
  kept.size == required.size and every build in 0..kept.size {
    if required[build] { kept[build] }
  }
}

// What each build adds to the required ones. A total of these is only an estimate if the other
// builds share files, so a choice that's made with them has to be measured afterward.
fn estimated_costs(required: Selection) -> List<Int> {
  List.filled_by(required.kept.size, build => required.cost_of(build))
}

// Searches for the lowest limit on gaps that the budget can pay for.
fn tightest_spacing(required: Selection, timelines: [Timeline], budget: Int) -> List<Bool> {
  require required.bytes <= budget
  claim includes(result, required.kept) and required.space.usage(result) <= budget

  costs = estimated_costs(required)
  var best = copy required.kept
  var low = 0, high = timelines.map(timeline => timeline.largest_gap(best)).max() else 0
  while low < high {
    limit = low + (high - low) / 2
    kept = spacing.cheapest_within(limit, timelines, required.kept, costs)
    if Selection.of(required.space, kept).bytes <= budget {
      (best, high) = (kept, limit)
    } else {
      low = limit + 1
    }
  }

  best
}

// Returns, for each build, how much keeping it would help: the largest gap that it splits, and then
// the smaller part of that gap, which is largest in the middle.
fn benefits(timelines: [Timeline], kept: [Bool]) -> List<(Int, Int)> {
  var benefits = List.filled(kept.size, (0, 0))
  for Timeline { stops, .. } in timelines {
    var from = 0
    for to, end in stops {
      if not kept[end.build] { continue }
      for at in from + 1..to {
        stop = stops[at]
        smaller_part = min(stop.changes - stops[from].changes, end.changes - stop.changes)
        if smaller_part > 0 {
          benefits[stop.build] =
            max(benefits[stop.build], (end.changes - stops[from].changes, smaller_part))
        }
      }

      from = to
    }
  }

  benefits
}

// Returns the most useful of the builds that there's still room for, and the newest among equals.
fn best_addition(selection: Selection, timelines: [Timeline], budget: Int) -> Size? {
  claim if result is some(build) {
    build < selection.kept.size
      and selection.space.usage(selection.kept.with_item_at(build, true)) <= budget
  } else {
    is_full(selection.space, selection.kept, budget)
  }

  var best: Size? = none
  helps = benefits(timelines, selection.kept)
  for build in reverse 0..selection.kept.size {
    if selection.kept[build] or (best is some(other) and helps[build] <= helps[other]) { continue }
    if selection.cost_of(build) <= budget - selection.bytes { best = build }
  }

  best
}

pub spec fn is_full(space: Space, kept: [Bool], budget: Int) -> Bool {
  every build in 0..kept.size {
    kept[build] or space.usage(kept.with_item_at(build, true)) > budget
  }
}

// Adds builds until there's no room for another.
fn filled(space: Space, kept: [Bool], timelines: [Timeline], budget: Int) -> List<Bool> {
  require kept.size == space.pieces_of.size
  claim includes(result, kept) and is_full(space, result, budget)
  claim if space.usage(kept) <= budget { space.usage(result) <= budget }

  var selection = Selection.of(space, kept)
  while best_addition(selection, timelines, budget) is some(build) { selection.keep(build) }
  selection.kept
}

fn evened(required: Selection, kept: [Bool], timelines: [Timeline], budget: Int) -> List<Bool> {
  claim if includes(kept, required.kept) { includes(result, required.kept) }
  claim if required.space.usage(kept) <= budget { required.space.usage(result) <= budget }

  var moved = copy kept
  spare_bytes = budget - Selection.of(required.space, kept).bytes
  evening.even_out(edit moved, timelines, required.kept, estimated_costs(required), spare_bytes)
  if Selection.of(required.space, moved).bytes <= budget { moved } else { kept }
}

// Returns whether to keep each build. The `required` ones are those that are protected, which have
// to include the ends of each timeline, and the recent ones that have been given room.
pub fn choose(space: Space, timelines: [Timeline], required: [Bool], budget: Size) -> List<Bool> {
  require required.size == space.pieces_of.size

  // Every required build stays.
  claim includes(result, required)

  // What stays fits the budget, unless the required builds alone don't. Then nothing else stays.
  claim if space.usage(required) <= budget {
    space.usage(result) <= budget
  } else {
    result == required
  }

  // No build goes that there was room for.
  claim if space.usage(required) <= budget { is_full(space, result, budget) }

  base = Selection.of(space, required)
  if base.bytes > budget { return required }

  everything = List.filled(required.size, true)
  if Selection.of(space, everything).bytes <= budget { return everything }

  spaced = filled(space, tightest_spacing(base, timelines, budget), timelines, budget)

  // Evening out may swap in smaller builds, and so make room again.
  filled(space, evened(base, spaced, timelines, budget), timelines, budget)
}
