// Finds the builds that symbolic links name. A link names every build that the system would pass
// through to follow it, however the path is spelled, and even if it ends nowhere.
import cli
import io
import system { FsError }
import ./contents { Inside, Symlink }
import ./layout
import ./protection { Reason }
import ./space { FileId }
import ./trails { Home, Trail }
import ./trees

pub data Pin { build: Size, reason: Reason }

// Each build's position, by the identity of its folder.
pub type BuildIds = Map<FileId, Size>

// Whether each of these folders is found by its identity, and nothing else is.
pub spec fn is_index(builds: BuildIds, folder_ids: [FileId]) -> Bool {
  (every id in folder_ids { builds.has(id) })
    and every id, build in builds { folder_ids.get(build) == id }
}

pub fn index(folder_ids: [FileId]) -> BuildIds {
  claim is_index(result, folder_ids)

  var builds = Map<FileId, Size>()
  for build, id in folder_ids { builds[id] = build }
  builds
}

fn builds_on(trail: Trail, builds: BuildIds) -> List<Size> {
  var passed = List<Size>()
  for (_, node) in trail.steps {
    if node is :other(id) and builds.get(id) is some(build) { passed.push_unique(build) }
  }

  passed
}

// `real_folder` is the real path of the folder that the link was found below.
fn named_by(
  link: Symlink,
  real_folder: Str,
  home: Home,
  builds: BuildIds,
  is_in_build: Bool,
) -> List<Size> {
  var trail = Trail {}
  home.follow(trails.parent_of("{real_folder}/{link.path}"), link.target, edit trail) catch e {
    // Builds often have stale links into the private folders of the machine that made them.
    if not (is_in_build and e.reason is :denied | :invalid | :missing) { fail e }
  }

  builds_on(trail, builds)
}

// Returns the links in builds that name other builds.
pub fn between_builds(home: Home, inside: [Inside], builds: BuildIds) -> List<Pin> {
  var pins = List<Pin>()
  for owner, Inside { links, .. } in inside {
    for link in links {
      for build in named_by(link, home.real_path, home, builds, is_in_build: true) {
        if build != owner { pins.push(Pin { build, reason: :linked(link.path) }) }
      }
    }
  }

  pins
}

// Returns the links at any depth in a folder that name builds, apart from those in the builds and
// in the `hidden` ones, which are being removed. An `incomplete` folder is a build but for its
// record, so whatever a build may hold doesn't stop the search there either. The folder is the
// builds' own if `other` is none.
pub fn in_folder(
  other: Path?,
  home: Home,
  builds: BuildIds,
  hidden: [FileId],
  incomplete: [FileId],
) -> List<Pin> {
  opened = if other is some(path) { some(io.Folder.open_to_read(path)) } else { none }
  folder = if opened is some(elsewhere) { elsewhere } else { home.top }
  real_folder = if other is some(path) { io.real_path(path) } else { home.real_path }
  var pins = List<Pin>()
  for Located { link, is_in_build } in symlinks_below(folder, builds, hidden, incomplete) {
    for build in named_by(link, real_folder, home, builds, is_in_build) {
      pins.push(Pin { build, reason: :linked(folder.name_of(link.path)) })
    }
  }

  pins
}

// Returns the builds that are or contain a folder of links, or a link on the way to it.
pub fn holders_of(folder: cli.File, home: Home, builds: BuildIds) -> List<Pin> {
  builds_on(home.containers_of(folder.path()), builds)
    .map(build => Pin { build, reason: :holds_links(folder.text()) })
}

fn is_closed_lost_and_found(name: Str, reason: FsError) -> Bool {
  name == layout.lost_and_found and reason is :denied
}

data Located { link: Symlink, is_in_build: Bool = false }

fn symlinks_below(
  folder: io.Folder,
  builds: BuildIds,
  hidden: [FileId],
  incomplete: [FileId],
) -> List<Located> {
  var symlinks = List<Located>()
  trees.walk(folder, with_files: false, excuses: is_closed_lost_and_found, found => {
    if found.metadata.kind is :link {
      symlinks.push(Located { link: Symlink.at(found.entry, found.path) })
    }

    id = contents.id_of(found.metadata)
    if incomplete.has(id) {
      for link in contents.links_in(folder, found.path) {
        symlinks.push(Located { link, is_in_build: true })
      }

      return :skip
    }

    if builds.has(id) or hidden.has(id) { :skip } else { :enter }
  })

  symlinks
}
