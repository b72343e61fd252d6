import random
import ./support/worlds { Nightly, World }

type Limit = Int where 0 <= it <= 40

fn expect_cheapest(world: [Nightly], limit: Int) {
  required = worlds.required_in(world)
  kept = cheapest_within(
    limit,
    worlds.timelines_of(world),
    required,
    world.map(nightly => Int(nightly.size)),
  )
  allowed =
    worlds.all_choices(required).filter(choice => worlds.largest_new_gap(world, choice) <= limit)
  expect allowed.has(kept)
  expect allowed.map(choice => worlds.size_of(world, choice)).min() == worlds.size_of(world, kept)
}

test "no other choice within the limit is cheaper" (world: World, limit: Limit) {
  expect_cheapest(world, limit)
}

test "when only the ends have to stay, no other choice within the limit is cheaper" (
  world: World,
  limit: Limit,
) {
  expect_cheapest(world.map(nightly => Nightly { ..nightly, is_required: false }), limit)
}

test "one build for two platforms beats a smaller one for each" {
  (both, first, second) = ([true, true, false], [true, false, false], [false, true, false])
  world = [(both, 1), (first, 2), (both, 3), (second, 2), (both, 1)].map(
    ((platforms, size)) => Nightly { step: 1, size, platforms, is_required: false }
  )
  expect cheapest_within(3, worlds.timelines_of(world), [false; 5], [1, 2, 3, 2, 1])
    == [true, false, true, false, true]
}

// Only a long history has more routes than are followed. Then the choice needn't be the cheapest.
test "a long history with many mixes of platforms is still spaced within the limit" (seed: u8) {
  var rng = random.new(seed)
  world = List.filled_by(200, _ => Nightly {
    step: rng.below(3),
    size: 1 + rng.below(9),
    platforms: [rng.below(2) == 0, rng.below(2) == 0, rng.below(2) == 0],
    is_required: false,
  })

  required = worlds.required_in(world)
  costs = world.map(nightly => Int(nightly.size))
  kept = cheapest_within(40, worlds.timelines_of(world), required, costs)
  expect worlds.largest_new_gap(world, kept) <= 40
}
