// Looks through the builds' files, for their size on the disk and for what they link to or mount.
import file_details
import file_trees
import io
import system { FsError }
import unix { Metadata }
import ./history { Build }
import ./mounts { Mount }
import ./space { FileId, Meter, Space }
import ./trees

// `path` is relative to the folder that was searched.
pub data Symlink { path: Text, target: Text }

pub fn Symlink.at(entry: file_trees.WalkEntry, path: Str) -> Symlink {
  Symlink { path, target: system.decode_file_name(file_trees.link_target_of(entry)) }
}

// `mount_points` are relative to the folder of builds.
pub data Inside { links: List<Symlink> = [], mount_points: List<Text> = [] }

pub data Contents { space: Space, inside: List<Inside> }

// The system counts a file's blocks in this unit on every kind of disk.
const block_bytes = 512

pub fn id_of(metadata: Metadata) -> FileId {
  FileId { device: metadata.device, inode: metadata.inode }
}

fn count(edit meter: Meter, metadata: Metadata) {
  bytes: Size = metadata.blocks * block_bytes
  if metadata.kind is not :folder and metadata.links > 1 {
    meter.add_shared(id_of(metadata), bytes)
  } else {
    meter.add(bytes)
  }
}

// Calls `measure` for the build's folder and for each thing in it that's on the builds' own mount.
fn look_inside(
  top: io.Folder,
  name: Str,
  own_mount: Mount,
  with_files: Bool,
  measure: fn(Metadata),
) -> Inside {
  folder = top.subfolder(name)
  if mounts.of_folder(folder) != own_mount { return Inside { mount_points: [name] } }

  var inside = Inside {}
  measure(file_details.metadata_of(folder))
  trees.walk(folder, with_files, found => {
    path = "{name}/{found.path}"
    if found.metadata.kind is :folder and mounts.of_entry(found.entry) != own_mount {
      inside.mount_points.push(path)
      return :skip
    }

    if found.metadata.kind is :link { inside.links.push(Symlink.at(found.entry, path)) }
    measure(found.metadata)
    :enter
  })

  inside
}

// A mount isn't the build's own, and may be a /proc, where things are private or come and go.
fn is_out_of_reach(_name: Str, reason: FsError) -> Bool { reason is :denied | :missing }

fn links_in_mount(top: io.Folder, mount_point: Str) -> List<Symlink> {
  var links = List<Symlink>()
  trees.walk(top.subfolder(mount_point), with_files: false, excuses: is_out_of_reach, found => {
    if found.metadata.kind is :link {
      links.push(Symlink.at(found.entry, "{mount_point}/{found.path}"))
    }

    :enter
  })

  links
}

fn search(
  top: io.Folder,
  name: Str,
  own_mount: Mount,
  with_files: Bool,
  measure: fn(Metadata),
) -> Inside {
  var found = look_inside(top, name, own_mount, with_files, measure)
  for path in found.mount_points { found.links.append(links_in_mount(top, path)) }
  found
}

// The links in a folder that's searched like a build, though it takes none of the budget.
pub fn links_in(top: io.Folder, path: Str) -> List<Symlink> {
  search(top, path, mounts.of_folder(top), with_files: false, _ => {}).links
}

pub fn of_builds(top: io.Folder, builds: [Build]) -> Contents {
  own_mount = mounts.of_folder(top)
  var meter = Meter.new(), inside = List<Inside>()
  for build in builds {
    meter.begin_build()
    inside.push(
      search(top, build.name, own_mount, with_files: true, file => count(edit meter, file))
    )
  }

  Contents { space: meter.finish(), inside }
}

// Searches the builds again, for any links that aren't where they were `before`. A build that has
// been taken away since has none.
pub fn moved_links(top: io.Folder, builds: [Build], before: [Inside]) -> List<Inside> {
  List.filled_by(builds.size, at => {
    known = Set.of(before[at].links)
    links = links_in(top, builds[at].name) catch io.Error {
      reason: :missing | :not_folder | :link,
      ..,
    } {
      []
    }

    Inside { links: links.filter(link => not known.has(link)) }
  })
}
