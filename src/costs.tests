import ./contents { Contents, Inside }
import ./links { Pin }
import ./record { Record }
import ./space { FileId, Meter }
import ./support/model
import ./support/samples { Numbers, Stretches }

type File = Int where 0 <= it < 8

// A night's build takes one byte of its own, and shares a file with the others that have it.
data Folder { is_gone: Bool, is_linked: Bool, shared_file: File }

fn size_of(file: File) -> Size { 100 << file }

fn costs_for(records: [Record], folders: [Folder], streaks: Streaks) -> List<Cost> {
  history = samples.history_of(records, folders.map(folder => not folder.is_gone))
  var meter = Meter.new(), pins = List<Pin>()
  for at, build in history.builds {
    Folder { is_linked, shared_file, .. } = folders[samples.night_of(build.name)]
    meter.begin_build()
    meter.add(1)
    meter.add_shared(FileId { device: 1, inode: shared_file }, size_of(shared_file))
    if is_linked { pins.push(Pin { build: at, reason: :linked("pin") }) }
  }

  measured = Contents { space: meter.finish(), inside: history.builds.map(_ => Inside {}) }
  of_tests(Plan.new(history, measured, pins, 0, streaks), history, streaks)
}

fn plain_usage(folders: [Folder], nights: Set<Int>) -> Int {
  files = Set.of(nights.map(night => folders[night].shared_file))
  nights.size + files.keys().sum(file => size_of(file))
}

fn plain_costs(records: [Record], folders: [Folder], numbers: Numbers) -> List<Cost> {
  is_present = folders.map(folder => not folder.is_gone)
  var reasons = model.reasons_to_stay(records, is_present, numbers)
  for night in 0..records.size {
    if is_present[night] and folders[night].is_linked { reasons.push((night, :linked("pin"))) }
  }

  var costs = List<Cost>()
  for check, branches in model.all_series(records).group_by(series => series.check) {
    held = Set.of(reasons.filter(why => why.1.check() == check).map(why => why.0))
    others = Set.of(reasons.filter(why => why.1.check() != check).map(why => why.0))
    if held.is_empty() { continue }

    streak = numbers.for_check(check)
    var changes = Changes {}
    for series in branches {
      if not series.nights.any(night => is_present[night]) { continue }
      var turns = series.outcomes.filter(outcome => outcome is some(:passed | :failed))
      turns.dedup()
      changes.flips += max(turns.size - 1, 0)
      changes.lasted += model.sides_of_changes(series.outcomes, streak).size / 2
    }

    bytes = plain_usage(folders, held.union(others)) - plain_usage(folders, others)
    alone = held.difference(others).size
    costs.push(Cost { check, streak, changes, holds: held.size, alone, bytes })
  }

  // Each sort keeps the order of the ones before it, where it has a tie.
  costs.sort_by(cost => cost.check.platform[..])
  costs.sort_by(cost => cost.check.test_name[..])
  costs.sort_with((a, b) => a.holds > b.holds)
  costs.sort_with((a, b) => a.bytes > b.bytes)
  costs
}

test "with builds that are gone, linked or share files, each cost is what a plain model says" (
  stretches: Stretches,
  numbers: Numbers,
  folders: [Folder; 64],
) {
  records = samples.records_of(stretches)
  expect costs_for(records, folders, numbers.streaks()) == plain_costs(records, folders, numbers)
}
