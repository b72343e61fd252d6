// Finds the builds in a folder, and reads their records and those of the builds that are gone.
import io
import ./history { Collector, History }
import ./layout
import ./record { Record }
import ./space { FileId }

pub data Survey {
  history: History,
  folder_ids: List<FileId>,       // for each of the history's builds
  hidden_ids: List<FileId>,       // the folders of builds that an earlier run began to remove
  other_folders: List<Text>,      // folders that have no record
  incomplete: Map<Text, FileId>,  // folders whose record is cut off
  remembered: Set<Text>,          // the names that have a latest copy
  vanished: Map<Text, Int>,       // those of them that no folder has any more, each with its turn
}

pub data BadRecord { path: Text, problem: Text, is_cut_off: Bool }

// Returns none if there's no such file.
fn read_record(folder: io.Folder, path: Str) -> Record? {
  contents = folder.read(path) catch io.Error { reason: :missing, .. } { return none }
  record.parse(contents) catch e {
    fail BadRecord {
      path: folder.name_of(path),
      problem: "{e}",
      is_cut_off: record.is_cut_off(contents),
    }
  }
}

// Where the records of builds that are gone may be, by name and oldest first.
type GonePaths = Map<Text, List<Text>>

fn archived_paths(folder: io.Folder) -> GonePaths {
  var paths = Map<Text, List<Text>>()
  file_names = folder.list_names(layout.archive) catch io.Error { reason: :missing, .. } {
    return paths
  }

  for file_name in file_names.sorted_by(name => layout.sort_key(name)) {
    name = layout.archived_build(file_name) else continue
    paths.get_or_insert(name, []).push("{layout.archive}/{file_name}")
  }

  paths
}

// Puts each copy that was set aside in its turn, and returns the names that have a latest copy.
fn find_remembered(folder: io.Folder, edit gone: GonePaths) -> Set<Text> {
  var names = Set<Text>()
  entries = folder.list(layout.memory) catch io.Error { reason: :missing | :not_folder, .. } {
    return names
  }

  for entry in entries {
    if entry.stat.kind is not :folder { continue }
    file_names = folder.list_names(layout.remembered_folder(entry.name))
    if file_names.has(layout.latest_copy) { names.add(entry.name) }
    for turn in file_names.filter_map(name => layout.vanished_turn(name)).sorted() {
      // The user may have deleted the records of earlier turns.
      edit paths = gone.get_or_insert(entry.name, [])
      paths.insert((turn - 1).clamp(0, paths.size), layout.vanished_path(entry.name, turn))
    }
  }

  names
}

// The total size of the removed builds' records.
pub fn archived_bytes(folder: io.Folder) -> Int {
  entries = folder.list(layout.archive) catch io.Error { reason: :missing, .. } { return 0 }
  entries.sum(entry => entry.stat.size)
}

// One bad record fails the whole survey, since it could hide a change in the builds beside it. The
// exception is a build's that's cut off, since a full disk does that and has to be thinned.
pub fn survey(folder: io.Folder) -> Survey {
  var collector = Collector.new(), ids = Map<Text, FileId>(), other_folders = List<Text>()
  var hidden_ids = List<FileId>(), incomplete = Map<Text, FileId>()
  var gone = archived_paths(folder)
  for entry in folder.list() {
    if entry.stat.kind is not :folder { continue }
    record_path = "{entry.name}/{record.file_name}"
    id = FileId { device: entry.stat.device, inode: entry.stat.inode }
    if layout.hidden_build(entry.name) is some(name) {
      hidden_ids.push(id)
      gone.get_or_insert(name, []).push(record_path)
    } else if layout.may_be_build(entry.name) {
      built = read_record(folder, record_path) catch BadRecord { is_cut_off: true, .. } {
        incomplete[entry.name] = id
        continue
      }

      if built is some(found) {
        collector.add(entry.name, found)
        ids[entry.name] = id
      } else {
        other_folders.push(entry.name)
      }
    }
  }

  remembered = find_remembered(folder, edit gone)
  var vanished = Map<Text, Int>()
  for name in remembered {
    if ids.has(name) { continue }
    edit paths = gone.get_or_insert(name, [])
    paths.push(layout.remembered_path(name))

    // While the folder is there, its record may yet be mended.
    if not (other_folders.has(name) or incomplete.has(name)) { vanished[name] = paths.size }
  }

  for name, paths in gone {
    for path in paths {
      if read_record(folder, path) is some(found) { collector.add_removed(name, found) }
    }
  }

  history = collector.finish()
  folder_ids = history.builds.map(build => ids.get(build.name) else panic("each build was listed"))
  Survey { history, folder_ids, hidden_ids, other_folders, incomplete, remembered, vanished }
}
