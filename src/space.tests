type Inode = Int where 0 <= it < 4

data Folder { own_bytes: u8, shared: List<Inode>, is_kept: Bool }

fn size_of(inode: Inode) -> Size { 1000 * (1 << inode) }

fn space_of(folders: [Folder]) -> Space {
  var meter = Meter.new()
  for folder in folders {
    meter.begin_build()
    meter.add(folder.own_bytes)
    for inode in folder.shared {
      meter.add_shared(FileId { device: 1, inode }, size_of(inode))
    }
  }

  meter.finish()
}

fn plain_usage(kept: [Folder]) -> Int {
  inodes = Set.of(kept.flat_map(folder => folder.shared)).keys()
  kept.sum(folder => Int(folder.own_bytes)) + inodes.sum(inode => size_of(inode))
}

test "a shared file counts once, if any build that holds it is kept" (folders: List<Folder>) {
  space = space_of(folders)
  expect Selection.of(space, folders.map(folder => folder.is_kept)).bytes
    == plain_usage(folders.filter(folder => folder.is_kept))
}

test "an owner saves no file that another kept build holds" (owned: List<(Folder, Bool?)>) {
  folders = owned.map(pair => pair.0)
  savings =
    space_of(folders).savings(folders.map(folder => folder.is_kept), owned.map(pair => pair.1))
  kept = owned.filter(pair => pair.0.is_kept)
  for owner in [false, true] {
    others = kept.filter(pair => pair.1 != owner)
    expect (savings.get(owner) else 0)
      == plain_usage(kept.map(pair => pair.0)) - plain_usage(others.map(pair => pair.0))
  }
}

test "files on different disks aren't the same file" {
  var meter = Meter.new()
  meter.begin_build()
  for device in [1, 2] { meter.add_shared(FileId { device, inode: 9 }, 100) }
  space = meter.finish()
  expect Selection.of(space, [true]).bytes == 200
}
