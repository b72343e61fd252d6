// The copies of records in .remembered/NAME, which keep a build's results counting if someone else
// takes it away. This module reads them, and memory changes them. This is the life of a copy:
//
//   What `thin` finds or does               What becomes of the copy         Where, in memory
//   A build is new, or has a new record     It's saved as latest.json        save
//   The build is being removed              latest.json is deleted           forget
//   No folder has the name any more         latest.json -> gone-N.json       set_aside
//   A restored build has been corrected     latest.json -> corrected-N.json  keep_if_corrected
//   A gone or corrected record is back      Its copy -> latest.json          take_back
//
// And this is what each one means to a later run:
// - latest.json stands in for its build while that's missing or has no whole record. If the build
//   is there, and the copy is the same as the record of one that's gone, then the build has been
//   restored. That old record doesn't count, whatever the build's own says now.
// - gone-N.json counts as the Nth build to have had the name.
// - corrected-N.json doesn't count, and nor does any old record that's the same.
import io
import ./archive { RecordPaths }
import ./history { Collector }
import ./layout
import ./listing { Listing }
import ./record { BadRecord, Record }

// What a name's latest.json is the copy of.
pub type Latest =
  | absent           // there's no such file
  | present          // a build whose folder is there
  | restored         // the same, but one that had gone and was then seen back
  | gone(turn: Int)  // a build whose folder isn't, with its place among those that had the name

// One name's copies. Those in gone-N.json are left out, since they need no upkeep.
pub data Copies { latest: Latest = :absent, corrected_paths: List<Text> = [] }

// This only has the names with a latest or a corrected copy.
pub type CopiesByName = Map<Text, Copies>

// Lists the copies, and puts the path of each gone-N.json in its turn among the `gone` records.
fn list(top: io.Folder, edit gone: RecordPaths) -> CopiesByName {
  var by_name = Map<Text, Copies>()
  entries = top.list(layout.memory) catch io.Error { reason: :missing | :not_folder, .. } {
    return by_name
  }

  for entry in entries {
    if entry.stat.kind is not :folder { continue }
    folder = layout.remembered_folder(entry.name)
    file_names = top.list_names(folder)
    if file_names.has(layout.latest_copy) { by_name[entry.name] = Copies { latest: :present } }
    for file_name in file_names.filter(name => layout.is_corrected_copy(name)) {
      by_name.get_or_insert(entry.name, Copies {}).corrected_paths.push("{folder}/{file_name}")
    }

    for turn in file_names.filter_map(name => layout.gone_copy_turn(name)).sorted() {
      // The user may have deleted the records of earlier turns.
      edit paths = gone.get_or_insert(entry.name, [])
      paths.insert((turn - 1).clamp(0, paths.size), layout.gone_copy_path(entry.name, turn))
    }
  }

  by_name
}

// Adds each latest copy whose build is missing, or has no whole record, to the `gone` records.
fn stand_in_for_builds(folders: Listing, edit by_name: CopiesByName, edit gone: RecordPaths) {
  for name, edit copies in by_name {
    if copies.latest is :absent or folders.builds.has(name) { continue }
    edit paths = gone.get_or_insert(name, [])
    paths.push(layout.latest_copy_path(name))

    // While the folder is there, its record may yet be mended.
    has_folder = folders.others.has(name) or folders.incomplete.has(name)
    if not has_folder { copies.latest = :gone(paths.size) }
  }
}

// The record that `thin` last saw of the build with this name, if that may be a restored one.
fn last_seen(top: io.Folder, folders: Listing, name: Str, copies: Copies) -> Record? {
  if copies.latest is :absent or not folders.builds.has(name) { return none }

  // A removal that was cut short leaves its latest copy too, though the build never came back.
  if folders.hidden.has(name) { return none }

  // A damaged copy is made again.
  record.read(top, layout.latest_copy_path(name)) catch BadRecord(_) { none }
}

// Gives the collector each record that counts for a build that's gone, and returns the copies that
// there are. `removed` has the records of the builds that `thin` has removed, or begun to.
pub fn recall(
  top: io.Folder,
  folders: Listing,
  take removed: RecordPaths,
  edit collector: Collector,
) -> CopiesByName {
  var gone = removed
  var by_name = list(top, edit gone)
  stand_in_for_builds(folders, edit by_name, edit gone)

  for name, paths in gone {
    copies = by_name.get(name) else Copies {}
    seen = last_seen(top, folders, name, copies)
    corrected = copies.corrected_paths.filter_map(path => record.read(top, path))
    for path in paths {
      found = record.read(top, path) else continue
      if seen == found {
        by_name[name] = Copies { ..copies, latest: :restored }
      } else if not corrected.has(found) {
        collector.add_gone(name, found)
      }
    }
  }

  by_name
}
