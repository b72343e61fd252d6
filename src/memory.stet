// Brings the copies of the builds' records up to date. copies.stet tells the life of a copy, and
// execution.stet says why each of the last three functions here is called when it is.
import io
import json
import ./copies { Copies }
import ./history { Build, History }
import ./layout
import ./record { Record }
import ./survey { Survey }

// A build is given by its position in the history.
type Step =
  | save(build: Size)                 // copy its record, in place of any earlier one
  | forget(build: Size)               // delete that copy
  | set_aside(name: Text, turn: Int)  // keep the copy of one that's gone from being replaced

// A build that's on the disk, with its record and the copies that it had when the run began.
data Subject { name: Text, built: Record, had: Copies }

fn subject_at(found: Survey, at: Size) -> Subject {
  build = found.history.builds[at]
  had = found.remembered.get(build.name) else Copies {}
  Subject { name: build.name, built: found.history.record_of(build), had }
}

// A restored build's latest copy is all that ties it to its old record in the archive. So if the
// build has been corrected, that copy has to be kept. Renaming it needs no free space.
fn keep_if_corrected(top: io.Folder, name: Str, built: Record) {
  latest = layout.latest_copy_path(name)
  if not top.exists(latest) or record.says(top.read(latest), built) { return }

  var free = 1
  while top.exists(layout.corrected_copy_path(name, free)) { free += 1 }
  top.rename_new(latest, layout.corrected_copy_path(name, free))
}

// If a record was set aside or corrected and is back, its copy is the latest again. Returns whether
// there was one.
fn take_back(top: io.Folder, name: Str, built: Record) -> Bool {
  folder = layout.remembered_folder(name)
  file_names = top.list_names(folder) catch io.Error { reason: :missing, .. } { return false }
  var is_back = false
  for file_name in file_names {
    path = "{folder}/{file_name}"
    is_earlier = layout.gone_copy_turn(file_name) is not none or layout.is_corrected_copy(file_name)
    if is_earlier and record.says(top.read(path), built) {
      top.rename(path, layout.latest_copy_path(name))
      is_back = true
    }
  }

  is_back
}

fn save(top: io.Folder, subject: Subject) {
  Subject { name, built, had } = subject
  if had.latest is :restored { keep_if_corrected(top, name, built) }
  top.make_folders(layout.remembered_folder(name))
  if not take_back(top, name, built) { top.save(layout.latest_copy_path(name), json.encode(built)) }
}

fn forget(top: io.Folder, subject: Subject) {
  Subject { name, built, had } = subject
  if had.latest is :restored { keep_if_corrected(top, name, built) }

  // If saving failed, a corrected copy may be left that would keep this record from counting.
  if not had.corrected_paths.is_empty() { _ = take_back(top, name, built) }

  // Otherwise a power cut could give the build its name back, but not its copy.
  top.sync()
  top.remove(layout.latest_copy_path(name))
  _ = top.remove_folder_if_empty(layout.remembered_folder(name), durable: false)
}

fn set_aside(top: io.Folder, name: Str, turn: Int) {
  var free = turn
  while top.exists(layout.gone_copy_path(name, free)) { free += 1 }
  top.rename_new(layout.latest_copy_path(name), layout.gone_copy_path(name, free))
}

// The rules spell out the names, so that they don't share a slip with layout.
spec fn is_in_memory(path: Str) -> Bool { path.starts_with(".remembered/") }

spec fn is_copy_of(path: Str, history: History, build: Size) -> Bool {
  build < history.builds.size and path == ".remembered/{history.builds[build].name}/latest.json"
}

fn apply(top: io.Folder, found: Survey, step: Step) {
  claim never uses files except [
    files.read,
    io.Folder.sync,
    io.Folder.make_folders,
    io.Folder.save,
    io.Folder.rename,
    io.Folder.rename_new,
    io.Folder.remove,
    io.Folder.remove_folder_if_empty,
  ]

  // The only file that's replaced or deleted is the copy for the build that the step names.
  claim before io.Folder.save(folder, path, _, _, _) {
    identical(folder, top) and step is :save(build) and is_copy_of(path, found.history, build)
  }

  claim before io.Folder.rename(folder, from, to, _, into) {
    identical(folder, top)
      and into is none
      and is_in_memory(from)
      and step is :save(build) | :forget(build)
      and is_copy_of(to, found.history, build)
  }

  claim before io.Folder.remove(folder, path, _) {
    identical(folder, top) and step is :forget(build) and is_copy_of(path, found.history, build)
  }

  claim before io.Folder.rename_new(folder, from, to, _, into) {
    identical(folder, top) and into is none and is_in_memory(from) and is_in_memory(to)
  }

  claim before io.Folder.make_folders(folder, path, _, _) {
    identical(folder, top) and is_in_memory(path)
  }

  claim before io.Folder.remove_folder_if_empty(folder, path, _) {
    identical(folder, top) and is_in_memory(path)
  }

  match step {
    :save(build) => save(top, subject_at(found, build))
    :forget(build) => forget(top, subject_at(found, build))
    :set_aside(name, turn) => set_aside(top, name, turn)
  }
}

// Whether the copy is just what `save` would write. This compares bytes, and not records, so that a
// run needn't parse every build's copy. The same record in another order is simply saved again.
fn is_up_to_date(top: io.Folder, history: History, build: Build) -> Bool {
  // A copy that can't be read is made again.
  saved = top.read(layout.latest_copy_path(build.name)) catch _ { return false }
  saved == json.encode(history.record_of(build)).bytes
}

// `steps` are left for after the removals. The `stale` builds were to be removed, but have a copy
// that's out of date and could be neither replaced nor deleted.
pub type Backlog { steps: List<Step>, pub readonly stale: Set<Size> }

// Sets aside the copies of the builds that are gone, and saves those that are new or have changed.
pub fn update(top: io.Folder, found: Survey, kept: [Bool]) -> Backlog {
  var left = List<Step>(), stale = Set<Size>()
  for name, had in found.remembered {
    :gone(turn) = had.latest else continue
    step = Step.set_aside(name, turn)
    apply(top, found, step) catch _ { left.push(step) }
  }

  for at, build in found.history.builds {
    has_copy = found.remembered.has(build.name)
    if has_copy and is_up_to_date(top, found.history, build) { continue }

    // A build that's about to leave its record in the archive needs no first copy.
    if not has_copy and not kept[at] {
      left.push(:save(at))
      continue
    }

    apply(top, found, :save(at)) catch _ {
      left.push(:save(at))

      // Once the build is hidden, nothing would show that this copy had been corrected.
      if not kept[at] {
        apply(top, found, :forget(at)) catch _ { stale.add(at) }
      }
    }
  }

  Backlog { steps: left, stale }
}

// Deletes the latest copies of the builds that this run began to remove.
pub fn forget_hidden(top: io.Folder, found: Survey, hidden: Set<Size>, edit backlog: Backlog) {
  backlog.steps.retain(step => not (step is :save(build) and hidden.has(build)))
  for build in hidden {
    if not found.remembered.has(found.history.builds[build].name) { continue }
    apply(top, found, :forget(build)) catch _ { backlog.steps.push(:forget(build)) }
  }
}

// Takes the steps that were left, and returns what still couldn't be done.
pub fn retry(top: io.Folder, found: Survey, backlog: Backlog) -> List<Text> {
  var problems = List<Text>()
  for step in backlog.steps {
    apply(top, found, step) catch e {
      task = match step {
        :save(build) => "remember {found.history.builds[build].name}"
        :forget(build) => "delete the remembered copy of {found.history.builds[build].name}"
        :set_aside(name, _) => "remember that {name} is gone"
      }

      problems.push("couldn't {task}: {e.unquoted()}")
    }
  }

  problems
}
