// Finds the builds in a folder, and reads their records and those of the builds that are gone.
import io
import ./archive
import ./copies { CopiesByName }
import ./history { Collector, History }
import ./layout
import ./listing { Listing }
import ./record
import ./space { FileId }

pub data Survey {
  history: History,
  folder_ids: List<FileId>,  // for each of the history's builds
  folders: Listing,
  remembered: CopiesByName,
}

// A damaged record fails the whole survey, since it could hide a change in the builds beside it.
pub fn survey(top: io.Folder) -> Survey {
  var collector = Collector.new(), removed = archive.record_paths(top)
  folders = listing.read(top, edit collector)
  for name, _ in folders.hidden {
    removed.get_or_insert(name, []).push("{layout.hidden_name(name)}/{record.file_name}")
  }

  remembered = copies.recall(top, folders, removed, edit collector)
  history = collector.finish()
  folder_ids =
    history.builds.map(build => folders.builds.get(build.name) else panic("each build was listed"))
  Survey { history, folder_ids, folders, remembered }
}
