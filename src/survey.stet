// Finds the builds in a folder, and reads their records and those of the builds that are gone.
import io
import ./history { Collector, History }
import ./layout
import ./record { Record }
import ./space { FileId }

pub data Survey {
  history: History,
  folder_ids: List<FileId>,       // for each of the history's builds
  hidden_ids: List<FileId>,       // the folders of builds that an earlier run began to remove
  other_folders: List<Text>,      // folders that have no record
  incomplete: Map<Text, FileId>,  // folders whose record is cut off
  remembered: Set<Text>,          // the names that have a latest copy
  to_set_aside: Map<Text, Int>,   // those of them that no folder has any more, each with its turn
  restored: Set<Text>,            // those of them whose build had gone, and was then seen back
  corrected: Set<Text>,           // the names that have a copy of a corrected record
}

pub data BadRecord { path: Text, problem: Text, is_cut_off: Bool }

// Returns none if there's no such file.
fn read_record(folder: io.Folder, path: Str) -> Record? {
  contents = folder.read(path) catch io.Error { reason: :missing, .. } { return none }
  record.parse(contents) catch e {
    fail BadRecord {
      path: folder.name_of(path),
      problem: "{e}",
      is_cut_off: record.is_cut_off(contents),
    }
  }
}

// Where the records of builds that are gone may be, by name and oldest first.
type GonePaths = Map<Text, List<Text>>

fn archived_paths(folder: io.Folder) -> GonePaths {
  var paths = Map<Text, List<Text>>()
  file_names = folder.list_names(layout.archive) catch io.Error { reason: :missing, .. } {
    return paths
  }

  for file_name in file_names.sorted_by(name => layout.sort_key(name)) {
    name = layout.archived_build(file_name) else continue
    paths.get_or_insert(name, []).push("{layout.archive}/{file_name}")
  }

  paths
}

// The names that have a latest copy, and the paths of each name's copies of corrected records.
data Copies { latest: Set<Text> = Set(), corrected: Map<Text, List<Text>> = Map() }

// Puts each copy that was set aside in its turn, and returns the others.
fn find_remembered(folder: io.Folder, edit gone: GonePaths) -> Copies {
  var copies = Copies {}
  entries = folder.list(layout.memory) catch io.Error { reason: :missing | :not_folder, .. } {
    return copies
  }

  for entry in entries {
    if entry.stat.kind is not :folder { continue }
    place = layout.remembered_folder(entry.name)
    file_names = folder.list_names(place)
    if file_names.has(layout.latest_copy) { copies.latest.add(entry.name) }
    for file_name in file_names.filter(name => layout.is_corrected_copy(name)) {
      copies.corrected.get_or_insert(entry.name, []).push("{place}/{file_name}")
    }

    for turn in file_names.filter_map(name => layout.gone_copy_turn(name)).sorted() {
      // The user may have deleted the records of earlier turns.
      edit paths = gone.get_or_insert(entry.name, [])
      paths.insert((turn - 1).clamp(0, paths.size), layout.gone_copy_path(entry.name, turn))
    }
  }

  copies
}

// The record that `thin` last saw of a build that's on the disk. A damaged copy is made again.
fn last_seen(folder: io.Folder, name: Str) -> Record? {
  read_record(folder, layout.latest_copy_path(name)) catch BadRecord(_) { none }
}

// The total size of the removed builds' records.
pub fn archived_bytes(folder: io.Folder) -> Int {
  entries = folder.list(layout.archive) catch io.Error { reason: :missing, .. } { return 0 }
  entries.sum(entry => entry.stat.size)
}

// One bad record fails the whole survey, since it could hide a change in the builds beside it. The
// exception is a build's that's cut off, since a full disk does that and has to be thinned.
pub fn survey(folder: io.Folder) -> Survey {
  var collector = Collector.new(), ids = Map<Text, FileId>(), other_folders = List<Text>()
  var hidden = Map<Text, FileId>(), incomplete = Map<Text, FileId>()
  var gone = archived_paths(folder)
  for entry in folder.list() {
    if entry.stat.kind is not :folder { continue }
    record_path = "{entry.name}/{record.file_name}"
    id = FileId { device: entry.stat.device, inode: entry.stat.inode }
    if layout.hidden_build(entry.name) is some(name) {
      hidden[name] = id
      gone.get_or_insert(name, []).push(record_path)
    } else if layout.may_be_build(entry.name) {
      built = read_record(folder, record_path) catch BadRecord { is_cut_off: true, .. } {
        incomplete[entry.name] = id
        continue
      }

      if built is some(found) {
        collector.add(entry.name, found)
        ids[entry.name] = id
      } else {
        other_folders.push(entry.name)
      }
    }
  }

  copies = find_remembered(folder, edit gone)
  var to_set_aside = Map<Text, Int>()
  for name in copies.latest {
    if ids.has(name) { continue }
    edit paths = gone.get_or_insert(name, [])
    paths.push(layout.latest_copy_path(name))

    // While the folder is there, its record may yet be mended.
    if not (other_folders.has(name) or incomplete.has(name)) { to_set_aside[name] = paths.size }
  }

  var restored = Set<Text>()
  for name, paths in gone {
    // A removal that was cut short leaves its latest copy too, though the build never came back.
    may_be_back = ids.has(name) and copies.latest.has(name) and not hidden.has(name)
    seen = if may_be_back { last_seen(folder, name) } else { none }
    corrected = (copies.corrected.get(name) else []).filter_map(path => read_record(folder, path))
    for path in paths {
      found = read_record(folder, path) else continue
      if seen == found {
        // That's the build on the disk, whatever its record says now.
        restored.add(name)
      } else if not corrected.has(found) {
        collector.add_gone(name, found)
      }
    }
  }

  history = collector.finish()
  folder_ids = history.builds.map(build => ids.get(build.name) else panic("each build was listed"))
  Survey {
    history,
    folder_ids,
    hidden_ids: hidden.values(),
    other_folders,
    incomplete,
    remembered: copies.latest,
    to_set_aside,
    restored,
    corrected: Set.of(copies.corrected.keys()),
  }
}
