import ./space { FileId, Meter }
import ./support/samples

// Each letter is one build's branch.
fn builds_on(branches: Str) -> List<Build> {
  List.filled_by(branches.size, at => samples.bare_build("{at}", branches[at..at + 1], at))
}

test "the branches take turns, newest first, and one with too few gives all that it has" {
  expect newest(builds_on("aaaabbc"), 3) == [3, 5, 6, 2, 4, 1]
  expect newest(builds_on("aab"), Int.max_value()) == [1, 2, 0]
}

expect newest(builds_on("aab"), 0) == []
expect newest([], 3) == []

// The first build is protected, and the rest are recent, with the newest last. They also share a
// file of `shared_bytes`.
fn staying(sizes: [Size], budget: Size, shared_bytes: Size = 0) -> Text {
  var meter = Meter.new(), recent = List<Size>()
  for build, size in sizes {
    meter.begin_build()
    meter.add(size)
    if build > 0 {
      meter.add_shared(FileId { device: 1, inode: 1 }, shared_bytes)
      recent.insert(0, build)
    }
  }

  protected = List.filled_by(sizes.size, build => build == 0)
  given_room(meter.finish(), protected, recent, budget)
    .map(is_kept => if is_kept { "#" } else { "." })
    .join("")
}

test "recent builds stay while there's room, the newest first" {
  expect staying([2, 2, 2, 2], 8) == "####"
  expect staying([2, 2, 2, 2], 7) == "#.##"
  expect staying([2, 2, 2, 2], 2) == "#..."
}

test "a recent build that's too large doesn't keep an older one out" {
  expect staying([1, 1, 9, 1], 4) == "##.#"
}

test "a file that recent builds share is paid for once" {
  expect staying([1, 1, 1, 1], 14, shared_bytes: 10) == "####"
  expect staying([1, 1, 1, 1], 11, shared_bytes: 10) == "#..."
}

test "if the protected builds exceed the budget, not even an empty one is added" {
  expect staying([5, 0, 1], 4) == "#.."
}
