// Follows a path one name at a time, as the system would, to see all that it passes through.
import file_details
import io
import system
import unix { Metadata }
import ./contents
import ./space { FileId }

// Linux gives up on a path after this many links.
const max_hops = 40

// What a name is, if it's anything.
pub type Node = link(target: Text) | other(id: FileId)

// `read_target` is only called for a link.
fn node_for(metadata: Metadata, read_target: fn() -> List<u8> fails io.Error) -> Node {
  if metadata.kind is :link {
    :link(system.decode_file_name(read_target()))
  } else {
    :other(contents.id_of(metadata))
  }
}

// A link may lead anywhere on its way back to a build. This only looks, and opens no file.
fn look_up_anywhere(real_path: Str) -> Node? {
  path = system.any_path(real_path)
  node_for(try file_details.metadata(path, follow: false), () => file_details.link_target(path))
}

// The builds' open folder, and the way to it as it was when the run began. Links are followed by
// that way, so they name the same builds even while the folder is somewhere else.
pub type Home {
  pub readonly top: read io.Folder,
  path: Path,
  pub readonly real_path: Text,
  way: Map<Text, Node>,
}

// Fails unless `path` leads to `top`.
pub fn Home.new(top: io.Folder, path: Path) -> Home {
  claim if succeeds { identical(result.top, top) }

  // A path such as /dev/fd/3 leads through /proc, where a link can be opened but not looked at.
  trail = trail_of(absolute(path)) catch io.Error { reason: :denied, .. } {
    trail_of(io.real_path(path))
  }

  real_path = trail.end else fail top.error("", :changed)
  home = Home { top, path, real_path, way: Map.of_pairs(trail.steps) }
  if home.look_up(real_path) != Node.other(contents.id_of(file_details.metadata_of(top))) {
    fail top.error("", :changed)
  }

  home
}

// Fails if the folder has moved, since links may then have been made that go by its new place.
pub fn Home.confirm(self) {
  if Home.new(@top, @path).real_path != @real_path { fail @top.error("", :changed) }
}

// What's in the builds' folder is looked up through `top`, wherever that is by now.
fn Home.look_up(self, real_path: Str) -> Node? {
  if @way.get(real_path) is some(node) { return node }
  below = real_path.strip_prefix("{@real_path}/") else return look_up_anywhere(real_path)
  metadata =
    try (file_details.metadata_in(@top, below) catch io.Error { reason: :not_folder, .. } { none })
  node_for(metadata, () => file_details.link_target_in(@top, below))
}

// Follows a link to `target` from `origin`, the real path of the folder that has it. Each thing
// goes into `trail` as it's met, so those before a failure are there too.
pub fn Home.follow(self, origin: Str, target: Str, edit trail: Trail) {
  follow(origin, target, name => @look_up(name), edit trail)
}

// A trail through each folder that is or contains what a path leads to, or a link on its way there.
pub fn Home.containers_of(self, path: Path) -> Trail {
  var way = Trail {}, containers = Trail {}
  @follow("", absolute(path), edit way)

  // A real path passes through just the folders that contain it.
  for (real_path, node) in way.steps {
    if node is :link(_) { @follow("", parent_of(real_path), edit containers) }
  }

  @follow("", way.end else fail io.error(path, :changed), edit containers)
  containers
}

fn absolute(path: Path) -> Text {
  given = path.display()
  if given.starts_with("/") { given } else { "{io.real_path(".")}/{given}" }
}

// What a path passes through and where it ends, if it does, by their real paths.
pub data Trail { steps: List<(Text, Node)> = [], end: Text? = none }

fn trail_of(absolute_path: Str) -> Trail {
  var trail = Trail {}
  follow("", absolute_path, name => look_up_anywhere(name), edit trail)
  trail
}

// `find` says what is at a real path.
fn follow(origin: Str, target: Str, find: fn(Str) -> Node? fails io.Error, edit trail: Trail) {
  var here = names_in(if target.starts_with("/") { "" } else { origin })
  var ahead = names_in(target).reversed(), hops = 1
  while ahead.pop() is some(name) {
    if name == ".." {
      _ = here.pop()
      continue
    }

    path = if here.is_empty() { "/{name}" } else { "/{here.join("/")}/{name}" }
    node = find(path) else return
    if node is :link(next) {
      if hops == max_hops { return }
      hops += 1
      if next.starts_with("/") { here.clear() }
      ahead.append(names_in(next).reversed())
    } else {
      here.push(name)
    }

    trail.steps.push((path, node))
  }

  trail.end = "/{here.join("/")}"
}

fn names_in(path: Str) -> List<Text> {
  path.split('/').filter(name => name != "" and name != ".").map(name => Text(name))
}

pub fn parent_of(real_path: Str) -> Str { real_path.cut_last('/').0 }
