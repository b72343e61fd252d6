// Looks in the archive, where removal puts the record of each build that it removes.
import io
import ./layout

// Where the records of builds that are gone may be, by name and oldest first.
pub type RecordPaths = Map<Text, List<Text>>

pub fn record_paths(top: io.Folder) -> RecordPaths {
  var paths = Map<Text, List<Text>>()
  file_names = top.list_names(layout.archive) catch io.Error { reason: :missing, .. } {
    return paths
  }

  for file_name in file_names.sorted_by(name => layout.sort_key(name)) {
    name = layout.archived_build(file_name) else continue
    paths.get_or_insert(name, []).push("{layout.archive}/{file_name}")
  }

  paths
}

pub fn total_bytes(top: io.Folder) -> Int {
  entries = top.list(layout.archive) catch io.Error { reason: :missing, .. } { return 0 }
  entries.sum(entry => entry.stat.size)
}
