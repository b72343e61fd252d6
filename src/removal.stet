// Removes builds, in steps that are safe to interrupt and that begin by needing no free space:
// 1. The build's folder gets a hidden name, so nobody ever sees half of a build.
// 2. Everything in it but its record is deleted.
// 3. The record moves to the archive, and the empty folder is deleted.
// Each run does steps 2 and 3 for every hidden build, including those that an earlier run left.
import file_details
import file_trees
import io
import ./contents
import ./layout
import ./mounts
import ./plan { Plan }
import ./record { Record }
import ./space { FileId }
import ./survey { Survey }
import ./trees

// `removed` counts the builds that are wholly gone, including any that an earlier run began on.
// `hidden` are those of the plan's builds that this run hid. Those that are `spared` have a hidden
// name only because they couldn't be given their own back.
pub data Progress {
  removed: Int = 0,
  hidden: Set<Size> = Set(),
  spared: Set<Text> = Set(),
  problems: List<Text> = [],
}

fn Progress.note(edit self, build: Str, error: io.Error) {
  @problems.push_unique("couldn't remove {build}: {error.unquoted()}")
}

// What the plan was made for. An inode number may be used again, so it isn't enough alone.
data Planned { id: FileId, record: Record }

// Fails unless the folder is the one that was measured, and still has the same record.
fn confirm(top: io.Folder, name: Str, planned: Planned) {
  metadata = file_details.metadata_in(top, name) else fail top.error(name, :missing)
  if contents.id_of(metadata) != planned.id { fail top.error(name, :changed) }

  record_path = "{name}/{record.file_name}"
  if not record.says(top.read(record_path), planned.record) {
    fail top.error(record_path, :changed)
  }
}

fn hide(top: io.Folder, name: Str, planned: Planned, edit progress: Progress) {
  confirm(top, name, planned)
  hidden = layout.hidden_name(name)
  top.rename_new(name, hidden, durable: false)

  // It may have changed just before the rename. From here on, nobody can reach it by its name.
  confirm(top, hidden, planned) catch e {
    top.rename_new(hidden, name) catch failure {
      progress.spared.add(name)
      progress.problems.push(
        "couldn't give {name} its name back, so do that before the next run: {failure.unquoted()}"
      )
    }

    fail top.error(name, e.reason)
  }
}

const owner_may_write = 0o200

// Fails before it changes anything if there's a mount in the build.
fn delete_all_but_record(top: io.Folder, name: Str) {
  folder = top.subfolder(layout.hidden_name(name))
  own_mount = mounts.of_folder(top)
  if mounts.of_folder(folder) != own_mount { fail folder.error("", :cross_device) }

  var folder_modes: List<(Text, Int)> = [("", file_details.metadata_of(folder).mode)]
  trees.walk(folder, found => {
    if found.metadata.kind is :folder {
      if mounts.of_entry(found.entry) != own_mount {
        fail file_trees.error_at(found.entry, :cross_device)
      }

      folder_modes.push((found.path, found.metadata.mode))
    }

    :enter
  })

  // Builds are often made read-only, and nothing can be deleted from such a folder.
  for (path, mode) in folder_modes {
    if (mode & owner_may_write) == 0 {
      file_details.set_metadata(folder, path, mode: mode | owner_may_write)
    }
  }

  for child in folder.list_names() {
    if child != record.file_name { folder.remove_tree(child, durable: false) }
  }
}

fn archive_record(top: io.Folder, name: Str) {
  hidden = layout.hidden_name(name)
  record_path = "{hidden}/{record.file_name}"
  if top.exists(record_path) {
    top.make_folders(layout.archive)
    var number = 1
    while top.exists(layout.archived_path(name, number)) { number += 1 }
    top.rename_new(record_path, layout.archived_path(name, number))
  }

  if not top.remove_folder_if_empty(hidden) { fail top.error(hidden, :not_empty) }
}

// Whether `folder` was opened by a hidden build's name. No path leads out of a Folder.
spec fn is_hidden_in(top: io.Folder, folder: io.Folder) -> Bool {
  any io.Folder.subfolder(parent, name) returned opened {
    identical(parent, top) and name.starts_with(".removing-") and identical(opened, folder)
  }
}

// Whether this is one of the folder's entries, and not the folder itself.
spec fn is_listed_in(folder: io.Folder, name: Str) -> Bool {
  any io.Folder.list_names(listed, path) returned names {
    identical(listed, folder) and path == "" and any entry in names { entry == name }
  }
}

// Whether each hidden name would outlast a power cut, even one that an earlier run gave.
spec fn has_synced(top: io.Folder) -> Bool {
  any io.Folder.sync(folder, path) returned _ { identical(folder, top) and path == "" }
}

spec fn hides_unkept_build(plan: Plan, from: Str, to: Str) -> Bool {
  to == ".removing-{from}"
    and any at in 0..plan.builds.size { plan.builds[at].name == from and not plan.kept[at] }
}

// Whether this moves a hidden build's record to the archive, under that build's name.
spec fn archives_record(from: Str, to: Str) -> Bool {
  from.strip_prefix(".removing-") is some(rest)
    and rest.strip_suffix("/build.json") is some(name)
    and (to == ".removed/{name}.json"
      or any number: Int { number > 1 and to == ".removed/{name}.json.{number}" })
}

fn erase_hidden(top: io.Folder, edit progress: Progress) {
  // These are all its ways to change the disk, and none can replace a file. The rules below spell
  // out the names, so that they don't share a slip with layout.
  claim never uses files except [
    files.read,
    io.Folder.sync,
    io.Folder.rename_new,
    io.Folder.remove_tree,
    file_details.set_metadata,
    io.Folder.make_folders,
    io.Folder.remove_folder_if_empty,
  ]

  // The only thing that's moved is a hidden build's record.
  claim before io.Folder.rename_new(folder, from, to, durable, into) {
    identical(folder, top)
      and into is none
      and archives_record(from, to)
      and durable
      and has_synced(top)
  }

  // Files are only deleted from a build that's hidden for good, and its record never is.
  claim before io.Folder.remove_tree(folder, child, _) {
    is_hidden_in(top, folder)
      and has_synced(top)
      and is_listed_in(folder, child)
      and child != "build.json"
  }

  claim before file_details.set_metadata<io.Folder>(folder, _, _, _, _, _, _) {
    is_hidden_in(top, folder)
  }

  claim before io.Folder.make_folders(folder, path, _, _) {
    identical(folder, top) and path == ".removed"
  }

  // This call can't delete a file, or a folder that has anything left in it.
  claim before io.Folder.remove_folder_if_empty(folder, path, _) {
    identical(folder, top) and path.starts_with(".removing-")
  }

  // Otherwise a power cut could give a build its name back, but not its files.
  top.sync()

  var emptied = List<Text>()
  for entry in top.list() {
    name = layout.hidden_build(entry.name) else continue
    if entry.stat.kind is not :folder or progress.spared.has(name) { continue }
    delete_all_but_record(top, name) catch e {
      progress.note(name, e)
      continue
    }

    emptied.push(name)
  }

  // The archive may need room, so this waits until all that can be has been freed.
  for name in emptied {
    archive_record(top, name) catch e {
      progress.note(name, e)
      continue
    }

    progress.removed += 1
  }
}

// Hides the builds that the plan doesn't keep. One that can't be hidden doesn't stop the rest.
// `found` is what the plan was made from, and the `stale` builds have to wait for a later run.
pub fn hide_unkept(top: io.Folder, plan: Plan, found: Survey, stale: Set<Size>) -> Progress {
  claim never uses files except [files.read, io.Folder.rename_new, erase_hidden]
  claim before erase_hidden(folder, _) { identical(folder, top) }

  // Only a build that the plan doesn't keep is hidden.
  claim before hide(_, name, _, _) {
    any at in 0..plan.builds.size { plan.builds[at].name == name and not plan.kept[at] }
  }

  // Otherwise it only gives such a build its name back, or moves a hidden build's record.
  claim before io.Folder.rename_new(folder, from, to, _, into) {
    identical(folder, top)
      and into is none
      and (hides_unkept_build(plan, from, to)
        or hides_unkept_build(plan, to, from)
        or archives_record(from, to))
  }

  var progress = Progress {}
  for at, build in plan.builds {
    if plan.kept[at] { continue }
    if stale.has(at) {
      progress.problems.push("couldn't remove {build.name}: its remembered copy is out of date")
      continue
    }

    planned = Planned { id: found.folder_ids[at], record: found.history.record_of(build) }
    {
      // Erasing makes room for the new name, and frees it if an earlier run left a folder there.
      hide(top, build.name, planned, edit progress) catch io.Error { reason: :full | :exists, .. } {
        erase_hidden(top, edit progress)
        hide(top, build.name, planned, edit progress)
      }

      progress.hidden.add(at)
    } catch e {
      progress.note(build.name, e)
    }
  }

  progress
}

pub fn finish(top: io.Folder, edit progress: Progress) {
  erase_hidden(top, edit progress) catch e { progress.note("the hidden builds", e) }
}
