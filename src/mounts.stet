// Notices where a tree crosses onto another mount, whose files belong to someone else.
import file_trees
import io
import system
import unix { FileInfo }

// `id` tells a bind mount from the disk that it's on. It's none if the system doesn't report one.
pub data Mount { device: Int, id: Int? }

pub fn of_folder(folder: io.Folder) -> Mount {
  of_handle(folder.handle) catch reason { fail folder.error("", reason) }
}

pub fn of_entry(entry: file_trees.WalkEntry) -> Mount {
  opened = file_trees.open_entry(entry) else fail file_trees.error_at(entry, :missing)
  of_handle(opened.handle) catch reason { fail file_trees.error_at(entry, reason) }
}

fn of_handle(handle: system.OpenFile) -> Mount {
  id: Int? = match FileInfo.id_of(handle) {
    :ok(identity) => identity.mount
    :unsupported => none
    :failed(reason) => fail reason
  }

  match FileInfo.stat_of(handle) {
    :ok(metadata) => Mount { device: metadata.device, id }
    :failed(reason) => fail reason
  }
}
