// Finds the builds that symbolic links name. A link names every build that the system would pass
// through to follow it, however the path is spelled, and even if it ends nowhere.
import cli
import file_details
import io
import system { FsError }
import ./contents { Inside, Symlink }
import ./layout
import ./protection { Reason }
import ./space { FileId }
import ./trees

pub data Pin { build: Size, reason: Reason }

// Each build's position, by the identity of its folder.
pub type BuildIds = Map<FileId, Size>

// Whether each of these folders is found by its identity, and nothing else is.
pub spec fn is_index(builds: BuildIds, folder_ids: [FileId]) -> Bool {
  (every id in folder_ids { builds.has(id) })
    and every id, build in builds { folder_ids.get(build) == id }
}

pub fn index(folder_ids: [FileId]) -> BuildIds {
  claim is_index(result, folder_ids)

  var builds = Map<FileId, Size>()
  for build, id in folder_ids { builds[id] = build }
  builds
}

// Linux gives up on a path after this many links.
const max_hops = 40

// What a name is, if it's anything.
type Node = link(target: Text) | other(id: FileId)

// A link may lead anywhere on its way back to a build. This only looks, and opens no file.
fn look_up(real_path: Str) -> Node? {
  path = system.any_path(real_path)
  metadata = try file_details.metadata(path, follow: false)
  if metadata.kind is not :link { return :other(contents.id_of(metadata)) }
  :link(system.decode_file_name(file_details.link_target(path)))
}

// The builds' open folder, and the way to it as it was when the run began. Links are followed by
// that way, so they name the same builds even while the folder is somewhere else.
pub type Home {
  pub readonly top: read io.Folder,
  path: Path,
  real_path: Text,
  way: Map<Text, Node>,
}

// Fails unless `path` leads to `top`.
pub fn Home.new(top: io.Folder, path: Path) -> Home {
  claim if succeeds { identical(result.top, top) }

  // A path such as /dev/fd/3 leads through /proc, where a link can be opened but not looked at.
  trail = trail_of(absolute(path)) catch io.Error { reason: :denied, .. } {
    trail_of(io.real_path(path))
  }

  real_path = trail.end else fail top.error("", :changed)
  home = Home { top, path, real_path, way: Map.of_pairs(trail.steps) }
  if home.look_up(real_path) != Node.other(contents.id_of(file_details.metadata_of(top))) {
    fail top.error("", :changed)
  }

  home
}

// Fails if the folder has moved, since links may then have been made that go by its new place.
pub fn Home.confirm(self) {
  if Home.new(@top, @path).real_path != @real_path { fail @top.error("", :changed) }
}

fn Home.look_up(self, real_path: Str) -> Node? {
  if @way.get(real_path) is some(node) { return node }
  below = real_path.strip_prefix("{@real_path}/") else return look_up(real_path)
  metadata =
    try (file_details.metadata_in(@top, below) catch io.Error { reason: :not_folder, .. } { none })
  if metadata.kind is not :link { return :other(contents.id_of(metadata)) }
  :link(system.decode_file_name(file_details.link_target_in(@top, below)))
}

fn Home.follow(self, origin: Str, target: Str, edit trail: Trail) {
  follow(origin, target, name => @look_up(name), edit trail)
}

fn absolute(path: Path) -> Text {
  given = path.display()
  if given.starts_with("/") { given } else { "{io.real_path(".")}/{given}" }
}

// What a path passes through and where it ends, if it does, by their real paths.
data Trail { steps: List<(Text, Node)> = [], end: Text? = none }

fn trail_of(absolute_path: Str) -> Trail {
  var trail = Trail {}
  follow("", absolute_path, name => look_up(name), edit trail)
  trail
}

fn Trail.builds(self, builds: BuildIds) -> List<Size> {
  var passed = List<Size>()
  for (_, node) in @steps {
    if node is :other(id) and builds.get(id) is some(build) { passed.push_unique(build) }
  }

  passed
}

// `origin` is the real path of the folder that has the link. Each thing goes into `trail` as it's
// met, so those before a failure are there too.
fn follow(origin: Str, target: Str, find: fn(Str) -> Node? fails io.Error, edit trail: Trail) {
  var here = names_in(if target.starts_with("/") { "" } else { origin })
  var ahead = names_in(target).reversed(), hops = 1
  while ahead.pop() is some(name) {
    if name == ".." {
      _ = here.pop()
      continue
    }

    path = if here.is_empty() { "/{name}" } else { "/{here.join("/")}/{name}" }
    node = find(path) else return
    if node is :link(next) {
      if hops == max_hops { return }
      hops += 1
      if next.starts_with("/") { here.clear() }
      ahead.append(names_in(next).reversed())
    } else {
      here.push(name)
    }

    trail.steps.push((path, node))
  }

  trail.end = "/{here.join("/")}"
}

fn names_in(path: Str) -> List<Text> {
  path.split('/').filter(name => name != "" and name != ".").map(name => Text(name))
}

// The real path of the folder that has the link, which is below the real path `top`.
fn origin_of(link: Symlink, top: Str) -> Text { "{top}/{link.path}".cut_last('/').0 }

// Builds often have stale links into the private folders of the machine that made them.
fn follow_from_build(link: Symlink, top: Str, home: Home, edit trail: Trail) {
  home.follow(origin_of(link, top), link.target, edit trail) catch io.Error {
    reason: :denied | :invalid | :missing,
    ..,
  } {}
}

// Returns the links in builds that name other builds.
pub fn between_builds(home: Home, inside: [Inside], builds: BuildIds) -> List<Pin> {
  var pins = List<Pin>()
  for owner, Inside { links, .. } in inside {
    for link in links {
      var trail = Trail {}
      follow_from_build(link, home.real_path, home, edit trail)
      for build in trail.builds(builds) {
        if build != owner { pins.push(Pin { build, reason: :linked(link.path) }) }
      }
    }
  }

  pins
}

// Returns the links at any depth in a folder that name builds, apart from those in the builds and
// in the `hidden` ones, which are being removed. An `incomplete` folder is a build but for its
// record, so whatever a build may hold doesn't stop the search there either. The folder is the
// builds' own if `other` is none.
pub fn in_folder(
  other: Path?,
  home: Home,
  builds: BuildIds,
  hidden: [FileId],
  incomplete: [FileId],
) -> List<Pin> {
  opened = if other is some(path) { some(io.Folder.open_to_read(path)) } else { none }
  folder = if opened is some(elsewhere) { elsewhere } else { home.top }
  top = if other is some(path) { io.real_path(path) } else { home.real_path }
  var pins = List<Pin>()
  for Located { link, is_in_build } in symlinks_below(folder, builds, hidden, incomplete) {
    var trail = Trail {}
    if is_in_build {
      follow_from_build(link, top, home, edit trail)
    } else {
      home.follow(origin_of(link, top), link.target, edit trail)
    }

    for build in trail.builds(builds) {
      pins.push(Pin { build, reason: :linked(folder.name_of(link.path)) })
    }
  }

  pins
}

// Returns the builds that are or contain a folder of links, or a link on the way to it.
pub fn holders_of(folder: cli.File, home: Home, builds: BuildIds) -> List<Pin> {
  var way = Trail {}, holders = Trail {}
  home.follow("", absolute(folder.path()), edit way)

  // A real path passes through just the builds that contain it.
  for (path, node) in way.steps {
    if node is :link(_) { home.follow("", path.cut_last('/').0, edit holders) }
  }

  home.follow("", way.end else fail io.error(folder.path(), :changed), edit holders)
  holders.builds(builds).map(build => Pin { build, reason: :holds_links(folder.text()) })
}

fn is_closed_lost_and_found(name: Str, reason: FsError) -> Bool {
  name == layout.lost_and_found and reason is :denied
}

data Located { link: Symlink, is_in_build: Bool = false }

fn symlinks_below(
  folder: io.Folder,
  builds: BuildIds,
  hidden: [FileId],
  incomplete: [FileId],
) -> List<Located> {
  var symlinks = List<Located>()
  trees.walk(folder, with_files: false, excuses: is_closed_lost_and_found, found => {
    if found.metadata.kind is :link {
      symlinks.push(Located { link: Symlink.at(found.entry, found.path) })
    }

    id = contents.id_of(found.metadata)
    if incomplete.has(id) {
      for link in contents.links_in(folder, found.path) {
        symlinks.push(Located { link, is_in_build: true })
      }

      return :skip
    }

    if builds.has(id) or hidden.has(id) { :skip } else { :enter }
  })

  symlinks
}
