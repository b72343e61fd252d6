// Finds the builds in a folder, and reads their records and those of the builds that are gone.
import io
import ./archive { RecordPaths }
import ./history { Collector, History }
import ./layout
import ./listing { Listing }
import ./record { BadRecord, Record }
import ./space { FileId }

pub data Survey {
  history: History,
  folder_ids: List<FileId>,  // for each of the history's builds
  folders: Listing,
  remembered: Set<Text>,         // the names that have a latest copy
  to_set_aside: Map<Text, Int>,  // those of them that no folder has any more, each with its turn
  restored: Set<Text>,           // those of them whose build had gone, and was then seen back
  corrected: Set<Text>,          // the names that have a copy of a corrected record
}

// The names that have a latest copy, and the paths of each name's copies of corrected records.
data Copies { latest: Set<Text> = Set(), corrected: Map<Text, List<Text>> = Map() }

// Puts each copy that was set aside in its turn, and returns the others.
fn find_remembered(top: io.Folder, edit gone: RecordPaths) -> Copies {
  var copies = Copies {}
  entries = top.list(layout.memory) catch io.Error { reason: :missing | :not_folder, .. } {
    return copies
  }

  for entry in entries {
    if entry.stat.kind is not :folder { continue }
    place = layout.remembered_folder(entry.name)
    file_names = top.list_names(place)
    if file_names.has(layout.latest_copy) { copies.latest.add(entry.name) }
    for file_name in file_names.filter(name => layout.is_corrected_copy(name)) {
      copies.corrected.get_or_insert(entry.name, []).push("{place}/{file_name}")
    }

    for turn in file_names.filter_map(name => layout.gone_copy_turn(name)).sorted() {
      // The user may have deleted the records of earlier turns.
      edit paths = gone.get_or_insert(entry.name, [])
      paths.insert((turn - 1).clamp(0, paths.size), layout.gone_copy_path(entry.name, turn))
    }
  }

  copies
}

// The record that `thin` last saw of a build that's on the disk. A damaged copy is made again.
fn last_seen(top: io.Folder, name: Str) -> Record? {
  record.read(top, layout.latest_copy_path(name)) catch BadRecord(_) { none }
}

// A damaged record fails the whole survey, since it could hide a change in the builds beside it.
pub fn survey(top: io.Folder) -> Survey {
  var collector = Collector.new(), gone = archive.record_paths(top)
  folders = listing.read(top, edit collector)
  for name, _ in folders.hidden {
    gone.get_or_insert(name, []).push("{layout.hidden_name(name)}/{record.file_name}")
  }

  copies = find_remembered(top, edit gone)
  var to_set_aside = Map<Text, Int>()
  for name in copies.latest {
    if folders.builds.has(name) { continue }
    edit paths = gone.get_or_insert(name, [])
    paths.push(layout.latest_copy_path(name))

    // While the folder is there, its record may yet be mended.
    if not (folders.others.has(name) or folders.incomplete.has(name)) {
      to_set_aside[name] = paths.size
    }
  }

  var restored = Set<Text>()
  for name, paths in gone {
    // A removal that was cut short leaves its latest copy too, though the build never came back.
    may_be_back =
      folders.builds.has(name) and copies.latest.has(name) and not folders.hidden.has(name)
    seen = if may_be_back { last_seen(top, name) } else { none }
    corrected = (copies.corrected.get(name) else []).filter_map(path => record.read(top, path))
    for path in paths {
      found = record.read(top, path) else continue
      if seen == found {
        // That's the build on the disk, whatever its record says now.
        restored.add(name)
      } else if not corrected.has(found) {
        collector.add_gone(name, found)
      }
    }
  }

  history = collector.finish()
  folder_ids =
    history.builds.map(build => folders.builds.get(build.name) else panic("each build was listed"))
  Survey {
    history,
    folder_ids,
    folders,
    remembered: copies.latest,
    to_set_aside,
    restored,
    corrected: Set.of(copies.corrected.keys()),
  }
}
