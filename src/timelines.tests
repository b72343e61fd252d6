import ./support/samples

fn build(branch: Str, changes: ChangeCount, platforms: [Str]) -> Build {
  samples.bare_build("{branch}-{changes}", branch, changes, platforms)
}

test "each platform of each branch has its own gaps" {
  timelines = of_builds([
    build("main", 10, ["x86", "arm"]),
    build("main", 14, ["x86"]),
    build("main", 25, ["x86", "arm"]),
    build("stable", 12, ["x86"]),
  ])
  all_kept = [true; 4]
  expect timelines.map(
    each_one => "{each_one.branch} {each_one.platform} {each_one.largest_gap(all_kept)}"
  ) == ["main arm 15", "main x86 11", "stable x86 0"]
}

test "a gap reaches across the builds that aren't kept" {
  timelines = of_builds([1, 3, 7, 7].map(changes => build("main", changes, ["x86"])))
  expect timelines[0].gaps([true, false, true, true])
    == [Gap { from: 0, to: 2, changes: 6 }, Gap { from: 2, to: 3, changes: 0 }]
}
