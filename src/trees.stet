// Walks a tree without passing over anything that can't be read.
import file_trees { WalkAction, WalkEntry }
import io
import system
import unix { Metadata }

// `path` is relative to the folder that's being walked.
pub data Found { path: Text, metadata: Metadata, entry: read WalkEntry }

pub fn skips_nothing(_name: Str) -> Bool { false }

// Calls `visit` for each thing below the folder, but for the names that `skips` picks, and follows
// no link. A failure names its file in full.
pub fn walk(
  folder: io.Folder,
  skips: fn(Str) -> Bool = skips_nothing,
  visit: fn(Found) -> WalkAction fails io.Error,
) {
  file_trees.walk_in(folder, entry => {
    if entry.event is :leaving(..) or skips(system.decode_file_name(entry.name)) { return :skip }
    if entry.event is :failed(e) { fail e }

    metadata = file_trees.metadata_of(entry) else return :skip
    visit(Found { path: system.decode_file_name(entry.relative_path), metadata, entry })
  }) catch e {
    fail folder.error(e.path, e.reason)
  }
}
