type Inode = Int where 0 <= it < 4

data Folder { own_bytes: u8, shared: List<Inode>, is_kept: Bool }

fn size_of(inode: Inode) -> Size { 1000 * (1 << inode) }

test "a shared file counts once, if any build that holds it is kept" (folders: List<Folder>) {
  var meter = Meter.new()
  for folder in folders {
    meter.begin_build()
    meter.add(folder.own_bytes)
    for inode in folder.shared {
      meter.add_shared(FileId { device: 1, inode }, size_of(inode))
    }
  }

  kept = folders.filter(folder => folder.is_kept)
  inodes = Set.of(kept.flat_map(folder => folder.shared)).keys()
  space = meter.finish()
  expect Selection.of(space, folders.map(folder => folder.is_kept)).bytes
    == kept.sum(folder => Int(folder.own_bytes)) + inodes.sum(inode => size_of(inode))
}

test "files on different disks aren't the same file" {
  var meter = Meter.new()
  meter.begin_build()
  for device in [1, 2] { meter.add_shared(FileId { device, inode: 9 }, 100) }
  space = meter.finish()
  expect Selection.of(space, [true]).bytes == 200
}
