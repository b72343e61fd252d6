// Finds the builds that symbolic links name. A link names every build that the system would pass
// through to follow it, however the path is spelled, and even if it ends nowhere.
import cli
import io
import system { FsError }
import ./contents { Inside, Symlink }
import ./layout
import ./listing { Listing }
import ./protection { Reason }
import ./space { FileId }
import ./trails { Home, Trail }
import ./trees

pub data Pin { build: Size, reason: Reason }

// Each build's position, by the identity of its folder.
pub type BuildIds = Map<FileId, Size>

// Whether each of these folders is found by its identity, and nothing else is.
pub spec fn is_index(builds: BuildIds, folder_ids: [FileId]) -> Bool {
  (every id in folder_ids { builds.has(id) })
    and every id, build in builds { folder_ids.get(build) == id }
}

pub fn index(folder_ids: [FileId]) -> BuildIds {
  claim is_index(result, folder_ids)

  var builds = Map<FileId, Size>()
  for build, id in folder_ids { builds[id] = build }
  builds
}

fn builds_on(trail: Trail, builds: BuildIds) -> List<Size> {
  var passed = List<Size>()
  for (_, node) in trail.steps {
    if node is :other(id) and builds.get(id) is some(build) { passed.push_unique(build) }
  }

  passed
}

// `real_folder` is the real path of the folder that the link was found below.
fn named_by(
  link: Symlink,
  real_folder: Str,
  home: Home,
  builds: BuildIds,
  is_in_build: Bool,
) -> List<Size> {
  var trail = Trail {}
  home.follow(trails.parent_of("{real_folder}/{link.path}"), link.target, edit trail) catch e {
    // Builds often have stale links into the private folders of the machine that made them.
    if not (is_in_build and e.reason is :denied | :invalid | :missing) { fail e }
  }

  builds_on(trail, builds)
}

// Returns the links in builds that name other builds.
pub fn between_builds(home: Home, inside: [Inside], builds: BuildIds) -> List<Pin> {
  var pins = List<Pin>()
  for owner, Inside { links, .. } in inside {
    for link in links {
      for build in named_by(link, home.real_path, home, builds, is_in_build: true) {
        if build != owner { pins.push(Pin { build, reason: :linked(link.path) }) }
      }
    }
  }

  pins
}

// Returns the links in the builds' own folder that name builds, apart from those inside a build.
pub fn beside_builds(home: Home, builds: BuildIds, folders: Listing) -> List<Pin> {
  pins_below(home.top, home.real_path, home, builds, folders)
}

// Returns the links in a `--links` folder that name builds, apart from those inside a build.
pub fn in_folder(path: Path, home: Home, builds: BuildIds, folders: Listing) -> List<Pin> {
  folder = io.Folder.open_to_read(path)
  pins_below(folder, io.real_path(path), home, builds, folders)
}

// Returns the builds that are or contain a folder of links, or a link on the way to it.
pub fn holders_of(folder: cli.File, home: Home, builds: BuildIds) -> List<Pin> {
  builds_on(home.containers_of(folder.path()), builds)
    .map(build => Pin { build, reason: :holds_links(folder.text()) })
}

fn pins_below(
  folder: io.Folder,
  real_folder: Str,
  home: Home,
  builds: BuildIds,
  folders: Listing,
) -> List<Pin> {
  var pins = List<Pin>()
  for Located { link, is_in_build } in symlinks_below(folder, builds, folders) {
    for build in named_by(link, real_folder, home, builds, is_in_build) {
      pins.push(Pin { build, reason: :linked(folder.name_of(link.path)) })
    }
  }

  pins
}

fn is_closed_lost_and_found(name: Str, reason: FsError) -> Bool {
  name == layout.lost_and_found and reason is :denied
}

data Located { link: Symlink, is_in_build: Bool = false }

// Returns the links at any depth, apart from those in the builds and in the hidden ones, which are
// being removed. An incomplete folder is a build but for its record, so whatever a build may hold
// doesn't stop the search there either.
fn symlinks_below(folder: io.Folder, builds: BuildIds, folders: Listing) -> List<Located> {
  hidden = folders.hidden.values()
  incomplete = folders.incomplete.values()
  var symlinks = List<Located>()
  trees.walk(folder, with_files: false, excuses: is_closed_lost_and_found, found => {
    if found.metadata.kind is :link {
      symlinks.push(Located { link: Symlink.at(found.entry, found.path) })
    }

    id = contents.id_of(found.metadata)
    if incomplete.has(id) {
      for link in contents.links_in(folder, found.path) {
        symlinks.push(Located { link, is_in_build: true })
      }

      return :skip
    }

    if builds.has(id) or hidden.has(id) { :skip } else { :enter }
  })

  symlinks
}
