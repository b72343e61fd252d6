// A name that comes back after its build has gone, for a new build or for the same one restored.
import file_details
import io
import json
import sim
import server/scenarios { CommandResult, run_command, write_file }
import ../main { with_tool }
import ../survey
import ../support/model
import ../support/samples { Length, Numbers, Stretch }
import ./helpers {
  FewStretches, Room, add_build, add_night, add_nights, add_record, all_files, archive_build,
  at_each_file_operation, kept_in, names_in, rewrite_record, set_free_space, thin_with_room_for_all,
}

with scenarios

// n5 is all that shows that the failure lasted.
test "a new build with a removed one's name doesn't make a lasting change look flaky" {
  with_tool(() => {
    add_nights("PPPFFFPPP")
    _ = run_command("thin b --budget 0B")
    add_night(10, 'P')
    io.rename("b/n10", "b/n5")
    expect kept_in(run_command("thin b --budget 0B")) == "n1 n3 n4 n6 n7 n5"
  })
}

test "a copy that was set aside still counts once a new build has its name" {
  with_tool(() => {
    add_nights("PPPFFFPPPP")
    write_file("b/.remembered/n5/gone-1.json", io.read("b/n5/build.json"))
    io.remove_tree("b/n5")
    io.rename("b/n10", "b/n5")
    report = """
              build  branch  changes     size  why
      keep    n1     main         10  8.0 KiB  oldest on linux
      remove  n2     main         20  8.0 KiB
      keep    n3     main         30  8.0 KiB  before io broke on linux
      keep    n4     main         40  8.0 KiB  after io broke on linux
      keep    n6     main         60  8.0 KiB  before io was fixed on linux
      keep    n7     main         70  8.0 KiB  after io was fixed on linux
      remove  n8     main         80  8.0 KiB
      remove  n9     main         90  8.0 KiB
      keep    n5     main        100  8.0 KiB  newest on linux

      main on linux: the largest gap is 30 changes (it was 20)
        n1  ..  n3  20  ##########
        n3  ..  n4  10  #####
        n4  ..  n6  20  ##########
        n6  ..  n7  10  #####
        n7  ..  n5  30  ###############

      To keep: 6 builds (6 protected), 48.0 KiB of the 48.0 KiB budget.
      To remove: 3 builds, 24.0 KiB.

      """
    expect run_command("plan b --budget 48K") == CommandResult { stdout: report }
  })
}

test "a rebuild with a removed build's name and changes comes after it, and hides no result" {
  with_tool(() => {
    add_nights("PPPFFFPPP")
    _ = run_command("thin b --budget 0B")
    add_night(5, 'M')
    add_night(8, 'F')
    expect kept_in(run_command("thin b --budget 0B")) == "n1 n3 n4 n6 n7 n8 n9"
    expect names_in("b/.removed") == "n2.json n5.json n5.json.2 n8.json"

    // The removed n8 passed. If it came after the new one, it and n9 would have settled the result.
    expect run_command("plan b --budget 0B --lasting 2").stdout.contains("io is unsettled")
  })
}

// The failure only lasted if the tenth record of n4 comes after the second.
test "the records of a name that was used ten times count in the order of their numbers" {
  with_tool(() => {
    add_nights("PPPPFFPPP")
    passed = io.read_text("b/n4/build.json")
    io.remove_tree("b/n4")
    for number in 2..10 {
      write_file("b/.removed/n4.json.{number}", passed.replace("parser", "test{number}"))
    }

    write_file("b/.removed/n4.json.10", passed.replace(`"io":"pass"`, `"io":"fail"`))
    expect run_command("plan b --budget 0B").stdout.contains("before io was fixed on linux")
  })
}

test "if a removed build's name comes back with another record, both records count" {
  with_tool(() => {
    add_nights("PPPFPFPPP")
    archive_build("n5")
    add_night(5, 'F')
    report = """
              build  branch  changes     size  why
      keep    n1     main         10  8.0 KiB  oldest on linux
      remove  n2     main         20  8.0 KiB
      remove  n3     main         30  8.0 KiB
      remove  n4     main         40  8.0 KiB
      remove  n5     main         50  8.0 KiB
      remove  n6     main         60  8.0 KiB
      remove  n7     main         70  8.0 KiB
      remove  n8     main         80  8.0 KiB
      keep    n9     main         90  8.0 KiB  newest on linux

      main on linux: the largest gap is 80 changes (it was 10)
        n1  ..  n9  80  ####################

      To keep: 2 builds (2 protected), 16.0 KiB of the 16.0 KiB budget.
      To remove: 7 builds, 56.0 KiB.

      """
    expect run_command("plan b --budget 16K") == CommandResult { stdout: report }
  })
}

// Each night's build takes the first name that's free, and has source changes of its own.
test "however names are reused, no record or side of a lasting change is lost" (
  stretches: FewStretches,
  streak: Length,
  room: Room,
) {
  with_tool(() => {
    records = samples.records_of(stretches.map(stretch => Stretch {
      ..stretch,
      step: max(stretch.step, 1),
    }))

    io.make_folders("b")
    for built in records {
      var number = 0
      while io.exists("b/n{number}") { number += 1 }
      add_build("n{number}", json.encode(built))
      expect run_command("thin b --budget {room * 8}K --lasting {streak}").exit_code <= 1
    }

    files = all_files()
    var is_present = List<Bool>()
    for built in records {
      text = json.encode(built)
      paths = files
        .filter((path, bytes) => bytes == text.bytes and not path.starts_with("b/.remembered/"))
        .keys()
      expect paths.size == 1
      is_present.push(not paths[0].starts_with("b/.removed/"))
    }

    expect model.lost_sides(records, is_present, Numbers { usual: streak }) == []
  })
}

test "a build that was restored beside its half-removed self can be removed again" {
  with_tool(() => {
    add_nights("PPP")
    write_file("b/.removing-n2/lib/io.so", "")
    expect run_command("thin b --budget 16K").exit_code == 0
    expect names_in("b") == ".remembered .removed n1 n3"
  })
}

test "a build that was restored with a hard link to its old record can be removed again" {
  with_tool(() => {
    add_nights("PPP")
    _ = run_command("thin b --budget 16K")
    io.make_folders("b/n2")
    file_details.make_hard_link("b/.removed/n2.json", "b/n2/build.json")
    expect run_command("thin b --budget 16K").exit_code == 0
    expect names_in("b") == ".remembered .removed n1 n3"
  })
}

// If n5 counted twice, the passes would have lasted, and n3 and n4 would go.
test "a restored build counts once, even if its record lists the tests in another order" {
  with_tool(() => {
    add_nights("PPPFPPFFF")
    expect kept_in(run_command("thin b --budget 0B")) == "n1 n3 n4 n6 n7 n9"
    add_night(5, 'P')
    rewrite_record(5, "pass")
    for _ in 0..2 {
      expect kept_in(run_command("thin b --budget 0B")) == "n1 n3 n4 n6 n7 n9"
    }
  })
}

// All but the ends are removed and restored. `io` only breaks if n5 is then corrected to a failure.
fn with_restored_builds(scene: fn()) {
  with_tool(() => {
    add_nights("PPPFPFPPP")
    expect kept_in(run_command("thin b --budget 16K")) == "n1 n9"
    add_nights("PPPFPFPPP")
    scene()
  })
}

type Fate = stays | removed | deleted | deleted_and_missed

test "correcting a build that thin has seen back replaces its old results, for good" {
  with_restored_builds(() => {
    thin_with_room_for_all()
    add_night(5, 'F')
    fate = each(Fate.all)
    if fate is :removed {
      if each(false, true) { set_free_space(0) }
    } else {
      thin_with_room_for_all()
    }

    if fate is :deleted | :deleted_and_missed { io.remove_tree("b/n5") }
    if fate is :deleted_and_missed { thin_with_room_for_all() }
    for _ in 0..2 {
      result =
        run_command(if fate is :stays { "thin b --budget 1G" } else { "thin b --budget 48K" })
      expect result.exit_code == 0 and result.stdout.contains("(6 protected)")
      expect [3, 4, 6, 7].all(night => io.exists("b/n{night}"))
      expect io.exists("b/n5") == (fate is :stays)
    }
  })
}

test "correcting a build that an earlier version saw back replaces its old results" {
  with_restored_builds(() => {
    for night in 1..=9 {
      write_file("b/.remembered/n{night}/latest.json", io.read("b/n{night}/build.json"))
    }

    add_night(5, 'F')
    report = """
              build  branch  changes     size  why
      keep    n1     main         10  8.0 KiB  oldest on linux
      remove  n2     main         20  8.0 KiB
      keep    n3     main         30  8.0 KiB  before io broke on linux
      keep    n4     main         40  8.0 KiB  after io broke on linux
      remove  n5     main         50  8.0 KiB
      keep    n6     main         60  8.0 KiB  before io was fixed on linux
      keep    n7     main         70  8.0 KiB  after io was fixed on linux
      remove  n8     main         80  8.0 KiB
      keep    n9     main         90  8.0 KiB  newest on linux

      main on linux: the largest gap is 20 changes (it was 10)
        n1  ..  n3  20  ####################
        n3  ..  n4  10  ##########
        n4  ..  n6  20  ####################
        n6  ..  n7  10  ##########
        n7  ..  n9  20  ####################

      To keep: 6 builds (6 protected), 48.0 KiB of the 48.0 KiB budget.
      To remove: 3 builds, 24.0 KiB.

      """
    expect run_command("plan b --budget 48K") == CommandResult { stdout: report }

    costs = """
      test  platform  lasting  flips  lasted  holds  alone      size
      io    linux           3      2       2      4      4  32.0 KiB

      Protected: 6 builds, 48.0 KiB.

      """
    expect run_command("tests b") == CommandResult { stdout: costs }
  })
}

test "a record in the archive doesn't count if there's a corrected copy of it" {
  with_tool(() => {
    add_nights("PPPFPFPPP")
    write_file("b/.remembered/n5/corrected-1.json", io.read("b/n5/build.json"))
    archive_build("n5")
    add_night(5, 'F')
    io.rename("b/n5/build.json", "b/.removed/n5.json.2")
    io.remove_tree("b/n5")
    costs = """
      test  platform  lasting  flips  lasted  holds  alone      size
      io    linux           3      2       2      4      4  32.0 KiB

      Protected: 6 builds, 48.0 KiB.

      """
    expect run_command("tests b") == CommandResult { stdout: costs }
  })
}

// n5 has just been corrected, and is to be removed or not.
test "whatever fails, a restored build's old results don't come back" {
  set_time_limit(120s)
  with_restored_builds(() => {
    thin_with_room_for_all()
    add_night(5, 'F')
    budget = each("48K", "1G")
    simulate(() => { _ = run_command("thin b --budget {budget}") })
    for _ in 0..2 {
      expect kept_in(run_command("thin b --budget 48K")) == "n1 n3 n4 n6 n7 n9"
    }
  })
}

type Version = Int where 0 <= it <= 2

// A record may be put under a name by a new build, a restore or a correction.
type Handiwork = put(Version) | put_reversed(Version) | cut_off | delete
type Thinning = skipped | with_room | without_room | on_a_full_disk

// The versions differ in a skipped test, so that none of them is protected.
fn do_by_hand(work: Handiwork) {
  match work {
    :put(version) => add_record(2, "\"parser\":\"pass\",\"{version}\":\"skip\",\"9\":\"skip\"")
    :put_reversed(version) =>
      add_record(2, "\"9\":\"skip\",\"{version}\":\"skip\",\"parser\":\"pass\"")
    :cut_off => write_file("b/n2/build.json", "")
    :delete => io.remove_tree("b/n2")
  }
}

// The versions of n2's record that a run would count, with any that counts twice listed twice.
fn counted_versions() -> List<Int> {
  history = survey.survey(io.Folder.open_to_read("b")).history
  (history.builds + history.gone)
    .filter(build => build.name == "n2")
    .filter_map(
      build => build.runs[0].skipped.filter_map(id => history.test_names[id].to_int()).min()
    )
    .sorted()
}

test "wherever a removal is cut short, a new build with that name isn't taken for a correction" {
  with_tool(() => {
    for night in [1, 3] { add_night(night, 'M') }
    do_by_hand(:put(0))
    thin_with_room_for_all()
    _ = at_each_file_operation(300, "thin b --budget 16K", caller => sim.kill(caller))
    expected: List<Int> = if io.exists("b/n2") { [1] } else { [0, 1] }
    do_by_hand(:put(1))
    for _ in 0..2 {
      expect counted_versions() == expected
      thin_with_room_for_all()
    }
  })
}

test "whatever happens under a name, each build that had it counts once, by its latest record" (
  days: [(Handiwork, Thinning); 16],
) {
  with_tool(() => {
    for night in [1, 3] { add_night(night, 'M') }

    // `seen` is the record that thin last saw of the build that has the name.
    var gone = Set<Int>(), seen: Int? = none
    for (work, thinning) in days {
      do_by_hand(work)
      var latest = seen
      if work is :put(version) | :put_reversed(version) { latest = version }
      expected = gone.union(Set.of([latest].filter_map(known => known))).keys().sorted()
      expect counted_versions() == expected
      if thinning is :skipped { continue }

      is_full = thinning is :on_a_full_disk and work is :put(_) | :put_reversed(_)
      set_free_space(if is_full { 0 } else { 1_000_000 })
      budget = if thinning is :with_room { "1G" } else { "16K" }
      expect run_command("thin b --budget {budget}").exit_code == 0
      expect counted_versions() == expected

      seen = if io.exists("b/n2") { latest } else { none }
      gone = Set.of(expected.filter(version => version != seen))
      set_free_space(1_000_000)
    }
  })
}
