import ./worlds { Nightly, World }

type Spare = Int where 0 <= it <= 9

test "evening out widens no platform's largest gap, and stays within the spare room" (
  world: World,
  spare: Spare,
) {
  // Only the ends are protected here. The builds that are marked are the ones kept at the start.
  ends = worlds.protected_in(world.map(nightly => Nightly { ..nightly, is_protected: false }))
  before = worlds.protected_in(world)
  timelines = worlds.timelines_of(world)
  var after = copy before
  even_out(edit after, timelines, ends, world.map(nightly => Int(nightly.size)), spare)

  expect timelines.all(timeline => timeline.largest_gap(after) <= timeline.largest_gap(before))
  expect worlds.size_of(world, after) <= worlds.size_of(world, before) + spare
  expect after.count(is_kept => is_kept) == before.count(is_kept => is_kept)
}
