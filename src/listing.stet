// Finds the builds, and tells them from the other folders beside them.
import io
import ./history { Collector }
import ./layout
import ./record { BadRecord }
import ./space { FileId }

// The folders that are directly inside the builds' folder, by name.
pub data Listing {
  builds: Map<Text, FileId> = Map(),      // those with a whole record
  incomplete: Map<Text, FileId> = Map(),  // those whose record is cut off
  others: List<Text> = [],                // those with no record
  hidden: Map<Text, FileId> = Map(),      // builds that an earlier run began to remove
}

// Gives each build's record to the collector. A record that's cut off is no failure, since a full
// disk does that and has to be thinned.
pub fn read(top: io.Folder, edit collector: Collector) -> Listing {
  var folders = Listing {}
  for entry in top.list() {
    if entry.stat.kind is not :folder { continue }
    id = FileId { device: entry.stat.device, inode: entry.stat.inode }
    if layout.hidden_build(entry.name) is some(name) {
      folders.hidden[name] = id
    } else if layout.may_be_build(entry.name) {
      path = "{entry.name}/{record.file_name}"
      built = record.read(top, path) catch BadRecord { is_cut_off: true, .. } {
        folders.incomplete[entry.name] = id
        continue
      }

      if built is some(found) {
        collector.add(entry.name, found)
        folders.builds[entry.name] = id
      } else {
        folders.others.push(entry.name)
      }
    }
  }

  folders
}
