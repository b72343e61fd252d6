import ./support/worlds { Nightly, World }

type Spare = Int where 0 <= it <= 9

test "evening out widens no platform's largest gap, and stays within the spare room" (
  world: World,
  spare: Spare,
) {
  // Only the ends are required here. The builds that are marked are the ones kept at the start.
  ends = worlds.required_in(world.map(nightly => Nightly { ..nightly, is_required: false }))
  before = worlds.required_in(world)
  timelines = worlds.timelines_of(world)
  var after = copy before
  even_out(edit after, timelines, ends, world.map(nightly => Int(nightly.size)), spare)

  expect timelines.all(timeline => timeline.largest_gap(after) <= timeline.largest_gap(before))
  expect worlds.size_of(world, after) <= worlds.size_of(world, before) + spare
  expect after.count(is_kept => is_kept) == before.count(is_kept => is_kept)
}

test "counts of changes may be as large as a record allows" {
  counts = [0, 1, Int.max_value() / 2, Int.max_value()]
  stops = List.filled_by(4, build => Stop { build, changes: counts[build] })
  timelines = ["a", "b", "c"].map(platform => Timeline { branch: "main", platform, stops })
  var kept = [true, true, false, true]
  even_out(edit kept, timelines, [true, false, false, true], [1; 4], 0)
  expect kept == [true, false, true, true]
}

test "the same swaps are made when the counts of changes are scaled up as far as they go" (
  drawn: World,
) {
  world = drawn.map(nightly => Nightly { ..nightly, platforms: [true; 3] })
  ends = worlds.required_in(world.map(nightly => Nightly { ..nightly, is_required: false }))
  costs = world.map(_ => 1)
  var timelines = worlds.timelines_of(world), expected = worlds.required_in(world)
  even_out(edit expected, timelines, ends, costs, 0)

  scale = Int.max_value() / max(world.sum(nightly => nightly.step), 1)
  for edit timeline in timelines {
    for edit stop in timeline.stops { stop.changes *= scale }
  }

  var kept = worlds.required_in(world)
  even_out(edit kept, timelines, ends, costs, 0)
  expect kept == expected
}
