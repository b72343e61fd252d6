// Walks a tree without passing over anything that can't be read, unless the caller excuses it.
import file_trees { WalkAction, WalkEntry }
import io
import system { FsError }
import unix { Metadata }

// `path` is relative to the folder that's being walked.
pub data Found { path: Text, metadata: Metadata, entry: read WalkEntry }

pub fn excuses_nothing(_name: Str, _reason: FsError) -> Bool { false }

// Calls `visit` for each thing below the folder, and follows no link. It stops at the first failure
// that `excuses` doesn't pick by its file's name and its reason, and then names that file in full.
// Without `with_files` it leaves out the plain files, which saves most of its time.
pub fn walk(
  folder: io.Folder,
  with_files: Bool = true,
  excuses: fn(Str, FsError) -> Bool = excuses_nothing,
  visit: fn(Found) -> WalkAction fails io.Error,
) {
  file_trees.walk_in(folder, entry => {
    if not with_files and entry.event is :found(:file) { return :skip }
    step(entry, visit) catch e {
      if excuses(system.decode_file_name(entry.name), e.reason) { :skip } else { fail e }
    }
  }) catch e {
    fail folder.error(e.path, e.reason)
  }
}

fn step(entry: WalkEntry, visit: fn(Found) -> WalkAction fails io.Error) -> WalkAction {
  if entry.event is :leaving(..) { return :skip }
  if entry.event is :failed(reason) { fail file_trees.error_at(entry, reason) }

  metadata = file_trees.metadata_of(entry) else return :skip
  visit(Found { path: system.decode_file_name(entry.relative_path), metadata, entry })
}
