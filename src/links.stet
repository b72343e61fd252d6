// Finds the builds that symbolic links name. A link names every build that the system would pass
// through to follow it, however the path is spelled, and even if it ends nowhere.
import cli
import file_details
import io
import system { FsError }
import ./contents { Inside, Symlink }
import ./layout
import ./protection { Reason }
import ./space { FileId }
import ./trees

pub data Pin { build: Size, reason: Reason }

// Each build's position, by the identity of its folder.
pub type BuildIds = Map<FileId, Size>

// Whether each of these folders is found by its identity, and nothing else is.
pub spec fn is_index(builds: BuildIds, folder_ids: [FileId]) -> Bool {
  (every id in folder_ids { builds.has(id) })
    and every id, build in builds { folder_ids.get(build) == id }
}

pub fn index(folder_ids: [FileId]) -> BuildIds {
  claim is_index(result, folder_ids)

  var builds = Map<FileId, Size>()
  for build, id in folder_ids { builds[id] = build }
  builds
}

// Linux gives up on a path after this many links.
const max_hops = 40

// What a path passes through: builds, and further links, by the real paths of their folders.
data Trail { builds: List<Size> = [], link_folders: List<Text> = [] }

// `origin` is the real path of the folder that has the link. Each thing goes into `trail` as it's
// met, so those before a failure are there too.
fn follow(origin: Str, target: Str, builds: BuildIds, edit trail: Trail) {
  var here = names_in(if target.starts_with("/") { "" } else { origin })
  var ahead = names_in(target).reversed(), hops = 1
  while ahead.pop() is some(name) {
    if name == ".." {
      _ = here.pop()
      continue
    }

    // A link may lead anywhere on its way back to a build. This only looks, and opens no file.
    path = system.any_path(if here.is_empty() { "/{name}" } else { "/{here.join("/")}/{name}" })
    metadata = file_details.metadata(path, follow: false) else return
    if metadata.kind is :link {
      if hops == max_hops { return }
      hops += 1
      trail.link_folders.push("/{here.join("/")}")
      next = system.decode_file_name(file_details.link_target(path))
      if next.starts_with("/") { here.clear() }
      ahead.append(names_in(next).reversed())
    } else {
      if builds.get(contents.id_of(metadata)) is some(build) { trail.builds.push_unique(build) }
      here.push(name)
    }
  }
}

fn names_in(path: Str) -> List<Text> {
  path.split('/').filter(name => name != "" and name != ".").map(name => Text(name))
}

// The real path of the folder that has the link, which is below the real path `top`.
fn origin_of(link: Symlink, top: Str) -> Text { "{top}/{link.path}".cut_last('/').0 }

// Builds often have stale links into the private folders of the machine that made them.
fn follow_from_build(link: Symlink, top: Str, builds: BuildIds, edit trail: Trail) {
  follow(origin_of(link, top), link.target, builds, edit trail) catch io.Error {
    reason: :denied | :invalid | :missing,
    ..,
  } {}
}

// Returns the links in builds that name other builds. `top` is the real path of the builds' folder.
pub fn between_builds(top: Str, inside: [Inside], builds: BuildIds) -> List<Pin> {
  var pins = List<Pin>()
  for owner, Inside { links, .. } in inside {
    for link in links {
      var trail = Trail {}
      follow_from_build(link, top, builds, edit trail)
      for build in trail.builds {
        if build != owner { pins.push(Pin { build, reason: :linked(link.path) }) }
      }
    }
  }

  pins
}

// Returns the links at any depth in a folder that name builds, apart from those in the builds and
// in the `hidden` ones, which are being removed. An `incomplete` folder is a build but for its
// record, so whatever a build may hold doesn't stop the search there either.
pub fn in_folder(
  path: Path,
  builds: BuildIds,
  hidden: [FileId],
  incomplete: [FileId],
) -> List<Pin> {
  folder = io.Folder.open_to_read(path)
  top = io.real_path(path)
  var pins = List<Pin>()
  for Located { link, is_in_build } in symlinks_below(folder, builds, hidden, incomplete) {
    var trail = Trail {}
    if is_in_build {
      follow_from_build(link, top, builds, edit trail)
    } else {
      follow(origin_of(link, top), link.target, builds, edit trail)
    }

    for build in trail.builds {
      pins.push(Pin { build, reason: :linked(folder.name_of(link.path)) })
    }
  }

  pins
}

// Returns the builds that are or contain a folder of links, or a link on the way to it.
pub fn holders_of(folder: cli.File, builds: BuildIds) -> List<Pin> {
  given = folder.text()
  origin = if given.starts_with("/") { "" } else { io.real_path(".") }
  var way = Trail {}, holders = Trail {}
  follow(origin, given, builds, edit way)

  // A real path passes through just the builds that contain it.
  for path in way.link_folders + [io.real_path(folder.path())] {
    follow("", path, builds, edit holders)
  }

  holders.builds.map(build => Pin { build, reason: :holds_links(given) })
}

fn is_closed_lost_and_found(name: Str, reason: FsError) -> Bool {
  name == layout.lost_and_found and reason is :denied
}

data Located { link: Symlink, is_in_build: Bool = false }

fn symlinks_below(
  folder: io.Folder,
  builds: BuildIds,
  hidden: [FileId],
  incomplete: [FileId],
) -> List<Located> {
  var symlinks = List<Located>()
  trees.walk(folder, excuses: is_closed_lost_and_found, found => {
    if found.metadata.kind is :link {
      symlinks.push(Located { link: Symlink.at(found.entry, found.path) })
    }

    id = contents.id_of(found.metadata)
    if incomplete.has(id) {
      for link in contents.links_in(folder, found.path) {
        symlinks.push(Located { link, is_in_build: true })
      }

      return :skip
    }

    if builds.has(id) or hidden.has(id) { :skip } else { :enter }
  })

  symlinks
}
