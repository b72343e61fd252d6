import file_details
import system { FakeDisk }
import ./support/samples

const names: List<Text> = ["a", "b", "c"]

fn three_builds() -> FakeDisk {
  var disk = FakeDisk.new()
  for name in names { disk.files["n/{name}/lib/file"] = [] }
  for path in ["n/tags/file", "site/file", "private/file", "n/lost+found/file"] {
    disk.files[path] = []
  }

  disk
}

with Fs, Disk, FileInfo, FileControl = three_builds()

fn build_ids() -> BuildIds {
  var ids = Map<FileId, Size>()
  for build, name in names {
    ids[
      contents.id_of(file_details.metadata("n/{name}", follow: false) else panic("it was made"))
    ] = build
  }

  ids
}

fn link(at: Str, target: Str) {
  file_details.make_symlink(system.any_path(target), system.any_path(at))
}

fn pins_in(path: Path) -> List<Pin> {
  top = io.Folder.open_to_read("n")
  in_folder(path, Home.new(top, "n"), build_ids(), Listing {})
}

fn named_from(path: Path) -> List<Text> { pins_in(path).map(pin => names[pin.build]) }

test "a link names a build however its path is spelled" {
  link("alias", "n")
  link(
    "n/pin",
    each(
      "b",
      "b/",
      "./b",
      "../n/b",
      "/here/n/b",
      "/here/alias/b",
      "b/lib/file",
      "b/gone",
      "tags/../b",
    ),
  )
  expect pins_in("n") == [Pin { build: 1, reason: :linked("n/pin") }]
}

test "links count at any depth, and in another folder" {
  link("n/tags/v1", "../a")
  link("site/stable", "../n/c/lib")
  expect named_from("n") == ["a"] and named_from("site") == ["c"]
}

test "a link names each build that it passes through, even if it ends outside them" {
  link("site/pin", "../n/a/next")
  link("n/a/next", "../b/out")
  link("n/b/out", "/here/private")
  expect named_from("site") == ["a", "b"]
}

test "two dots go up from where a link really leads" {
  link("shortcut", "n/tags")
  link("site/pin", "../shortcut/../c")
  expect named_from("site") == ["c"]
}

test "a dangling link, a loop and a link to the whole folder name nothing" {
  link("n/pin", each("gone", "pin", ".", "/", "tags/file/below"))
  expect named_from("n").is_empty()
}

test "a build's links protect other builds, but not itself" {
  link("n/a/own", "/here/n/a/lib")
  link("n/a/lib/borrowed", "../../c/lib/file")
  link("n/b/stale", "/here/private/file")
  file_details.chmod("private", 0)
  builds = names.map(name => samples.bare_build(name))
  top = io.Folder.open_to_read("n")
  inside = contents.of_builds(top, builds).inside
  expect between_builds(Home.new(top, "n"), inside, build_ids())
    == [Pin { build: 2, reason: :linked("a/lib/borrowed") }]
  expect named_from("n").is_empty()
}

test "a link or a folder of links that can't be read is an error, apart from lost+found" {
  link("site/pin", "../private/file")
  for path in ["private", "n/lost+found"] { file_details.chmod(system.any_path(path), 0) }
  expect named_from("site") fails io.Error { reason: :denied, .. }
  expect named_from("n").is_empty()
  file_details.chmod("n/tags", 0)
  expect named_from("n") fails io.Error { reason: :denied, .. }
}
