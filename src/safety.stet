// What makes a plan safe to carry out: a run looked everywhere that it had to, and the plan goes by
// all that it found. This is only for claims, and is kept apart from the code that they check.
import cli
import io
import ./contents { Contents, Inside }
import ./links { Pin }
import ./plan { Plan }
import ./recency { RecentCount }
import ./rules
import ./streaks { Streaks }
import ./survey { Survey }

// Whether these include the links beside the builds that name any of those that were found.
spec fn has_links_beside(pins: [Pin], top: io.Folder, found: Survey) -> Bool {
  any links.beside_builds(home, ids, folders) returned named {
    identical(home.top, top)
      and links.is_index(ids, found.folder_ids)
      and identical(folders, found.folders)
      and every pin in named { pins.has(pin) }
  }
}

// Whether the same goes for the links in another folder.
spec fn has_links_in(pins: [Pin], other: Path, top: io.Folder, found: Survey) -> Bool {
  any links.in_folder(searched, home, ids, folders) returned named {
    searched == other
      and identical(home.top, top)
      and links.is_index(ids, found.folder_ids)
      and identical(folders, found.folders)
      and every pin in named { pins.has(pin) }
  }
}

// Whether these include the builds that were found to hold a folder of links.
spec fn has_holders_of(pins: [Pin], folder: cli.File, found: Survey) -> Bool {
  any links.holders_of(held, _, ids) returned holders {
    identical(held, folder)
      and links.is_index(ids, found.folder_ids)
      and every pin in holders { pins.has(pin) }
  }
}

// Whether each place outside the builds has been searched, and these include all that was found.
pub spec fn has_outside_links(
  pins: [Pin],
  top: io.Folder,
  other_folders: [cli.File],
  found: Survey,
) -> Bool {
  has_links_beside(pins, top, found) and every folder in other_folders {
    has_links_in(pins, folder.path(), top, found) and has_holders_of(pins, folder, found)
  }
}

// Whether the same goes for each place that may hold a link.
pub spec fn has_all_links(
  pins: [Pin],
  top: io.Folder,
  other_folders: [cli.File],
  found: Survey,
  inside: [Inside],
) -> Bool {
  (any links.between_builds(home, searched, ids) returned named {
    identical(home.top, top)
      and searched == inside
      and links.is_index(ids, found.folder_ids)
      and every pin in named { pins.has(pin) }
  }) and has_outside_links(pins, top, other_folders, found)
}

// Whether the plan goes by the sizes that were measured, and keeps each build with a mount in it.
spec fn respects(plan: Plan, measured: Contents) -> Bool {
  plan.space == measured.space and every build in 0..min(plan.kept.size, measured.inside.size) {
    measured.inside[build].mount_points.is_empty() or plan.kept[build]
  }
}

pub spec fn keeps_all(plan: Plan, pins: [Pin]) -> Bool {
  every pin in pins { pin.build < plan.kept.size and plan.kept[pin.build] }
}

// Whether the plan is for these builds and options, and keeps all that it has to.
pub spec fn is_safe(
  plan: Plan,
  top: io.Folder,
  found: Survey,
  budget: Size,
  recent: RecentCount,
  other_folders: [cli.File],
  streaks: Streaks,
) -> Bool {
  plan.builds == found.history.builds
    and plan.budget == budget
    and rules.are_recent(plan.recent, plan.builds, recent)
    and (every build in 0..plan.kept.size {
      if rules.must_stay(found.history, streaks, build) { plan.kept[build] }
    })
    and any contents.of_builds(_, builds) returned measured {
      builds == plan.builds and respects(plan, measured) and any pins: List<Pin> {
        has_all_links(pins, top, other_folders, found, measured.inside) and keeps_all(plan, pins)
      }
    }
}
