import ./worlds { Nightly, World }

type Spare = Int where 0 <= it <= 9

test "evening out widens no platform's largest gap, and stays within the spare room" (
  world: World,
  spare: Spare,
) {
  // Only the ends are protected here. The builds that are marked are the ones kept at the start.
  ends = worlds.protected_in(world.map(nightly => Nightly { ..nightly, is_protected: false }))
  before = worlds.protected_in(world)
  timelines = worlds.timelines_of(world)
  var after = copy before
  even_out(edit after, timelines, ends, world.map(nightly => Int(nightly.size)), spare)

  expect timelines.all(timeline => timeline.largest_gap(after) <= timeline.largest_gap(before))
  expect worlds.size_of(world, after) <= worlds.size_of(world, before) + spare
  expect after.count(is_kept => is_kept) == before.count(is_kept => is_kept)
}

test "counts of changes may be as large as a record allows" {
  counts = [0, 1, Int.max_value() / 2, Int.max_value()]
  stops = List.filled_by(4, build => Stop { build, changes: counts[build] })
  timelines = ["a", "b", "c"].map(platform => Timeline { branch: "main", platform, stops })
  var kept = [true, true, false, true]
  even_out(edit kept, timelines, [true, false, false, true], [1; 4], 0)
  expect kept == [true, false, true, true]
}
