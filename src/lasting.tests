// Each letter is one build's result: P for a pass, and F for a failure.
fn found_in(letters: Str, streak: Streak = 3) -> List<(Int, Int, Bool)> {
  changes(letters.bytes.map(letter => letter == 'P'), streak)
    .map(change => (Int(change.began), Int(change.arrived), change.has_lasted))
}

test "a break and its fix are both changes" {
  expect found_in("PPPFFFPPP") == [(3, 3, true), (6, 6, true)]
}

test "steady results and flaky nights aren't changes" {
  expect found_in(each("", "F", "PPPP", "PPPFPPP", "PPPFFPPP", "FFFPFPPFFF")).is_empty()
}

test "a change that wavers is marked where it began and where it settled" {
  expect found_in("PPPFPFFF") == [(3, 5, true)]
}

test "a change at the end is too recent to judge" {
  expect found_in("PPPFF") == [(3, 3, false)]
  expect found_in("PPPFPP") == [(3, 4, false)]
}

test "the first result counts as one that has lasted" { expect found_in("PFFF") == [(1, 1, true)] }

test "with a streak of one, every flip has lasted" {
  expect found_in("PFPP", 1) == [(1, 1, true), (2, 2, true)]
}
