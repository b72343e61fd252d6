import ./space { FileId, Meter }
import ./support/worlds { Nightly, World }

type Budget = Int where 0 <= it <= 50

// Each build also holds one file of `shared_bytes`, which is the same file in them all.
fn choose_in(world: [Nightly], budget: Size, shared_bytes: Size = 0) -> List<Bool> {
  var meter = Meter.new()
  for nightly in world {
    meter.begin_build()
    meter.add(nightly.size)
    meter.add_shared(FileId { device: 1, inode: 1 }, shared_bytes)
  }

  choose(meter.finish(), worlds.timelines_of(world), worlds.required_in(world), budget)
}

fn expect_best(world: [Nightly], budget: Size) {
  required = worlds.required_in(world)
  kept = choose_in(world, budget)
  affordable =
    worlds.all_choices(required).filter(choice => worlds.size_of(world, choice) <= budget)
  if affordable.is_empty() {
    expect kept == required
  } else {
    expect affordable.has(kept)
    expect affordable.map(choice => worlds.largest_new_gap(world, choice)).min()
      == worlds.largest_new_gap(world, kept)
  }
}

test "no affordable choice has a smaller largest gap" (world: World, budget: Budget) {
  expect_best(world, budget)
}

test "when only the ends have to stay, no affordable choice has a smaller largest gap" (
  world: World,
  budget: Budget,
) {
  expect_best(world.map(nightly => Nightly { ..nightly, is_required: false }), budget)
}

// Builds of one size for one platform, with these numbers of changes between them.
fn alike(steps: [Int]) -> List<Nightly> {
  steps.map(step => Nightly { step, size: 1, platforms: [true, false, false], is_required: false })
}

fn marks(kept: [Bool]) -> Text {
  kept.map(is_kept => if is_kept { "#" } else { "." }).join("")
}

test "builds are spaced by source changes, and not by nights" {
  expect marks(choose_in(alike([1; 13]), 5)) == "#..#..#..#..#"
  expect marks(choose_in(alike([0, 1, 1, 1, 1, 1, 1, 6, 6]), 4)) == "#.....###"
}

test "a large gap that nothing can close doesn't spoil the spacing elsewhere" {
  expect marks(choose_in(alike([0, 1, 1, 1, 1, 1, 1, 12]), 5)) == "#.#.#.##"
}

test "a large gap with a rebuild at either end doesn't spoil the spacing elsewhere" {
  expect marks(choose_in(alike([0, 1, 1, 1, 1, 1, 1, 12, 0]), 4)) == "#..#..#.#"
  expect marks(choose_in(alike([0, 0, 12, 1, 1, 1, 1, 1, 1]), 4)) == "#.#..#..#"
}

test "a file that the builds share is paid for once" {
  expect marks(choose_in(alike([1; 13]), 105, shared_bytes: 100)) == "#..#..#..#..#"
}

test "spare room goes to the middle of the largest gap, and last to a rebuild" {
  expect marks(choose_in(alike([0, 0, 2, 2]), 3)) == "#.##"
  expect marks(choose_in(alike([0, 0, 2, 2]), 4)) == "####"
  expect marks(choose_in(alike([0, 1, 1, 1, 1]), 4)) == "#.###"
}

test "a short stretch is cut in the middle, though a longer one sets the largest gap" {
  var world = alike([1; 21])
  world[12].is_required = true
  expect marks(choose_in(world, 5)) == "#.....#.....#...#...#"
}

type Inode = Int where 0 <= it < 3
type Sharing = List<(Nightly, Inode?)> where it.size <= 9

const shared_file_bytes = 5

fn size_with_shared(builds: [(Nightly, Inode?)], kept: [Bool]) -> Int {
  var inodes = Set<Inode>()
  for at, (_, shared) in builds {
    if kept[at] and shared is some(inode) { inodes.add(inode) }
  }

  worlds.size_of(builds.map(build => build.0), kept) + inodes.size * shared_file_bytes
}

// The search only estimates such builds' costs, so this is where its choice may have to be refused.
test "builds that share files with only some others fill the budget, and don't exceed it" (
  builds: Sharing,
  budget: Budget,
) {
  var meter = Meter.new()
  for (nightly, shared) in builds {
    meter.begin_build()
    meter.add(nightly.size)
    if shared is some(inode) {
      meter.add_shared(FileId { device: 1, inode }, shared_file_bytes)
    }
  }

  world = builds.map(build => Nightly { ..build.0, is_required: false })
  required = worlds.required_in(world)
  kept = choose(meter.finish(), worlds.timelines_of(world), required, budget)
  if size_with_shared(builds, required) > budget {
    expect kept == required
  } else {
    affordable = worlds.all_choices(kept).filter(more => size_with_shared(builds, more) <= budget)
    expect affordable == [kept]
  }
}
