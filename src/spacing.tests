import ./worlds { Nightly, World }

type Limit = Int where 0 <= it <= 40

fn expect_cheapest(world: [Nightly], limit: Int) {
  required = worlds.protected_in(world)
  kept = cheapest_within(
    limit,
    worlds.timelines_of(world),
    required,
    world.map(nightly => Int(nightly.size)),
  )
  allowed =
    worlds.all_choices(required).filter(choice => worlds.largest_new_gap(world, choice) <= limit)
  expect allowed.has(kept)
  expect allowed.map(choice => worlds.size_of(world, choice)).min() == worlds.size_of(world, kept)
}

test "no other choice within the limit is cheaper" (world: World, limit: Limit) {
  expect_cheapest(world, limit)
}

test "nor is one when only the ends are protected" (world: World, limit: Limit) {
  expect_cheapest(world.map(nightly => Nightly { ..nightly, is_protected: false }), limit)
}

test "one build for two platforms beats a smaller one for each" {
  (both, first, second) = ([true, true, false], [true, false, false], [false, true, false])
  world = [(both, 1), (first, 2), (both, 3), (second, 2), (both, 1)].map(
    ((platforms, size)) => Nightly { step: 1, size, platforms, is_protected: false }
  )
  expect cheapest_within(3, worlds.timelines_of(world), [false; 5], [1, 2, 3, 2, 1])
    == [true, false, true, false, true]
}
