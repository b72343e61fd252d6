import system { FakeDisk }
import ./streaks { Streaks }
import ./survey

fn three_builds() -> FakeDisk {
  var disk = FakeDisk.new()
  for name in ["a", "b", "c"] {
    disk.write_file("n/{name}/build.json", `{"branch":"main","changes":1,"platforms":{}}`)
  }

  disk
}

with Fs, Disk, FileInfo, FileControl = three_builds()

// These builds have no platforms, so none is protected.
fn remove_all(meanwhile: fn() fails io.Error) -> Progress {
  top = io.Folder.open_to_edit("n")
  found = survey.survey(top)
  plan = Plan.new(found.history, contents.of_builds(top, found.history.builds), [], 0, Streaks {
    usual: 3,
  })

  meanwhile()
  var progress = hide_unkept(top, plan, found, Set())
  finish(top, edit progress)
  progress
}

test "a folder that took a build's name after the plan was made is left, and the rest go" {
  progress = remove_all(() => {
    io.make_folders("n/new")
    io.rename("n/b", "n/old")
    io.rename("n/new", "n/b")
  })

  expect progress.removed == 2 and progress.problems.size == 1
  expect progress.problems[0].starts_with("couldn't remove b: n/b: ")
  expect io.list_names("n") == [".removed", "b", "old"]
}

test "a build whose record was cut off after the plan was made is left, and the rest go" {
  progress = remove_all(() => io.save("n/b/build.json", ""))
  expect progress.removed == 2 and progress.problems.size == 1
  expect io.list_names("n") == [".removed", "b"]
}

test "a rename that finds no room is tried again once room has been made" {
  progress = remove_all(() => { FileControl.rename_new_in.answer_next(:failed(:full)) })
  expect progress == Progress { removed: 3, hidden: Set.of([0, 1, 2]) }
}

test "a build that can't be confirmed once it's hidden isn't erased, even if it stays hidden" {
  is_stuck = each(false, true)
  progress = remove_all(() => {
    io.save("n/b/file", "mine")
    Fs.denied = ["n/.removing-b/build.json"]

    // The first two changes hide a and b.
    if is_stuck { Fs.failing_changes = [2] }
  })

  expect progress.removed == 2 and progress.hidden == Set.of([0, 2])
  expect progress.problems[0].starts_with("couldn't give b its name back") == is_stuck
  expect io.read_text(if is_stuck { "n/.removing-b/file" } else { "n/b/file" }) == "mine"
}

test "a build that has gone since the plan was made is reported, and the rest go" {
  progress = remove_all(() => io.remove_tree("n/b"))
  expect progress == Progress {
    removed: 2,
    hidden: Set.of([0, 2]),
    problems: ["couldn't remove b: n/b: no such file or folder"],
  }
}

test "a file or a link with a hidden build's name is left, and so is what the link leads to" {
  progress = remove_all(() => {
    io.make_folders("outside")
    io.save("outside/file", "mine")
    io.save("n/.removing-file", "mine")
    file_details.make_symlink("../outside", "n/.removing-link")
  })

  expect progress == Progress { removed: 3, hidden: Set.of([0, 1, 2]) }
  expect io.list_names("n") == [".removed", ".removing-file", ".removing-link"]
  expect io.read_text("outside/file") == "mine"
}

test "a disk that's mounted on a hidden build isn't emptied" {
  progress = remove_all(() => {
    io.make_folders("n/.removing-old")
    Fs.mount("n/.removing-old")
    io.save("n/.removing-old/file", "mine")
  })

  expect progress.removed == 3 and progress.problems.size == 1
  expect io.read_text("n/.removing-old/file") == "mine"
}
