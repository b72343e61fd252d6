// Finds the builds in a folder, and reads their records and those of the builds that were removed.
import io
import ./history { Collector, History }
import ./layout
import ./record { Record }
import ./space { FileId }

pub data Survey {
  history: History,
  folder_ids: List<FileId>,   // for each of the history's builds
  hidden_ids: List<FileId>,   // the folders of builds that an earlier run began to remove
  other_folders: List<Text>,  // folders that have no record
}

pub data BadRecord { path: Text, problem: Text }

// Returns none if there's no such file.
fn read_record(folder: io.Folder, path: Str) -> Record? {
  contents = folder.read(path) catch io.Error { reason: :missing, .. } { return none }
  record.parse(contents) catch e {
    fail BadRecord { path: folder.name_of(path), problem: "{e}" }
  }
}

fn add_archived(folder: io.Folder, edit collector: Collector) {
  file_names = folder.list_names(layout.archive) catch io.Error { reason: :missing, .. } { return }
  for file_name in file_names.sorted_by(name => layout.sort_key(name)) {
    if layout.archived_build(file_name) is some(name)
        and read_record(folder, "{layout.archive}/{file_name}") is some(found) {
      collector.add_removed(name, found)
    }
  }
}

// The total size of the removed builds' records.
pub fn archived_bytes(folder: io.Folder) -> Int {
  entries = folder.list(layout.archive) catch io.Error { reason: :missing, .. } { return 0 }
  entries.sum(entry => entry.stat.size)
}

// One bad record fails the whole survey, since it could hide a change in the builds beside it.
pub fn survey(folder: io.Folder) -> Survey {
  var collector = Collector.new(), ids = Map<Text, FileId>(), other_folders = List<Text>()
  var hidden_ids = List<FileId>()
  add_archived(folder, edit collector)
  for entry in folder.list() {
    if entry.stat.kind is not :folder { continue }
    record_path = "{entry.name}/{record.file_name}"
    id = FileId { device: entry.stat.device, inode: entry.stat.inode }
    if layout.hidden_build(entry.name) is some(name) {
      hidden_ids.push(id)
      if read_record(folder, record_path) is some(found) { collector.add_removed(name, found) }
    } else if layout.may_be_build(entry.name) {
      if read_record(folder, record_path) is some(found) {
        collector.add(entry.name, found)
        ids[entry.name] = id
      } else {
        other_folders.push(entry.name)
      }
    }
  }

  history = collector.finish()
  folder_ids = history.builds.map(build => ids.get(build.name) else panic("each build was listed"))
  Survey { history, folder_ids, hidden_ids, other_folders }
}
