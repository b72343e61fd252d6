// Searches every place that may hold a link to a build. links does each single search.
import cli
import ./contents { Inside }
import ./links { Pin }
import ./safety
import ./survey { Survey }
import ./trails { Home }

// `inside` is what was seen in the builds as they were measured, and `other_folders` are those that
// `--links` gave.
pub fn find_all(
  home: Home,
  found: Survey,
  inside: [Inside],
  other_folders: [cli.File],
) -> List<Pin> {
  claim if succeeds {
    safety.has_all_links(result, home.top, other_folders, found, inside)
  }

  // A link counts whichever search finds it.
  claim if succeeds {
    (every links.between_builds returned pins {
      every pin in pins { result.has(pin) }
    })
      and every outside_links returned pins {
        every pin in pins { result.has(pin) }
      }
  }

  // A search can miss a link that moves, so there are two, and one move can't spoil both. People
  // make the links outside the builds, so those are read last, to be as fresh as they can be.
  ids = links.index(found.folder_ids)
  var pins = links.between_builds(home, inside, ids)
  pins.append(outside_links(home, other_folders, found))

  moved = contents.moved_links(home.top, found.history.builds, inside)
  pins.append(links.between_builds(home, moved, ids))
  pins.append(outside_links(home, other_folders, found))
  pins
}

fn outside_links(home: Home, other_folders: [cli.File], found: Survey) -> List<Pin> {
  claim if succeeds {
    safety.has_outside_links(result, home.top, other_folders, found)
  }

  ids = links.index(found.folder_ids)
  var pins = links.beside_builds(home, ids, found.folders)
  for at, folder in other_folders {
    invariant safety.has_outside_links(pins, home.top, other_folders[..at], found)

    pins.append(links.in_folder(folder.path(), home, ids, found.folders))
    pins.append(links.holders_of(folder, home, ids))
  }

  pins
}
