import system { FakeDisk }
import ./space { Selection }
import ./support/samples

fn two_builds() -> FakeDisk {
  var disk = FakeDisk.new()
  disk.files["n/a/lib/big"] = List.filled(1 << 20, u8(1))
  disk.files["n/b/lib/small"] = [1]
  disk
}

with Fs, Disk, FileInfo, FileControl = two_builds()

fn look() -> Contents {
  builds = ["a", "b"].map(name => samples.bare_build(name))
  of_builds(io.Folder.open_to_read("n"), builds)
}

// Rounding down leaves out the folders' own blocks.
fn mebibytes(kept: [Bool]) -> Int {
  found = look()
  Selection.of(found.space, kept).bytes >> 20
}

test "a hard link counts toward each build that has it, and once toward both" {
  expect mebibytes([false, true]) == 0
  file_details.make_hard_link("n/a/lib/big", "n/b/big")
  expect mebibytes(each([true, false], [false, true], [true, true])) == 1
}

test "a symbolic link is listed, and what it leads to isn't counted" {
  file_details.make_symlink("../a/lib", "n/b/shared")
  expect look().inside
    == [Inside {}, Inside { links: [Symlink { path: "b/shared", target: "../a/lib" }] }]
  expect mebibytes([false, true]) == 0
}

test "a mount is listed, and isn't counted" {
  mount_point = each("a", "a/lib")
  _ = look()
  Fs.mount("n/{mount_point}")
  expect look().inside[0].mount_points == [mount_point]
  expect mebibytes([true, true]) == 0
}

test "a folder that can't be read is an error, since a link could be in it" {
  file_details.chmod("n/a/lib", 0)
  expect look() fails io.Error { path: "n/a/lib", reason: :denied, .. }
}

test "in a mount, a folder that can't be read is passed over, and the other links are listed" {
  for name in ["closed", "open"] { io.make_folders("n/a/lib/{name}") }
  Fs.mount("n/a/lib")
  file_details.make_symlink("../../../b", "n/a/lib/open/next")
  file_details.chmod("n/a/lib/closed", each(0, 0o444))
  expect look().inside[0].links == [Symlink { path: "a/lib/open/next", target: "../../../b" }]
}
