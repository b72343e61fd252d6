// What `thin` does to the disk, and how it copes when something is in the way or it's cut short.
import file_details
import io
import json
import server/scenarios { CommandResult, read_file, run_command, write_file }
import ../main { with_tool }
import ../record { Record }
import ../report
import ../support/model { Series }
import ../support/samples { Length, Numbers }
import ./helpers {
  FewStretches, Room, add_build, add_libs, add_nights, all_files, is_whole, link, mount, names_in,
  run_unheard, set_free_space,
}

with scenarios

test "thinning does what the plan says, and keeps only the removed builds' records" {
  with_tool(() => {
    add_nights("PPPPPPP")
    add_libs()
    write_file("b/docs/index.html", "docs")
    write_file("outside/file", "outside")
    link("b/n2/out", "../../outside")
    var expected = all_files()
    for name in ["n2", "n3", "n5", "n6"] {
      for file in ["io.so", "lib/io.so"] { _ = expected.swap_remove("b/{name}/{file}") }
      expected["b/.removed/{name}.json"] = expected.swap_remove("b/{name}/build.json") else []
    }

    for name in ["n1", "n4", "n7"] {
      written = io.read("b/{name}/build.json")
      expected["b/.remembered/{name}/latest.json"] = written.trim_end()
    }

    records = "The records in .removed take 332 B, on top of the budget.\n"
    planned = run_command("plan b --budget 50K")
    expect run_command("thin b --budget 50K")
      == CommandResult { stdout: planned.stdout + "Removed 4 builds.\n{records}" }
    expect all_files() == expected and names_in("b") == ".remembered .removed docs n1 n4 n7"

    expect run_command("thin b --budget 50K").stdout.ends_with("Removed 0 builds.\n{records}")
    expect all_files() == expected
  })
}

test "a change is still known to have lasted after the builds that showed it are gone" {
  with_tool(() => {
    add_nights("PPPFFFPPP")
    for _ in 0..2 {
      expect run_command("thin b --budget 0B").exit_code == 1
      expect names_in("b") == ".remembered .removed n1 n3 n4 n6 n7 n9"
    }
  })
}

test "a removal that an earlier run began is finished, and its record counts" {
  with_tool(() => {
    add_nights("PPPFFFPPP")
    half_removed = read_file("b/n5/build.json")
    io.rename("b/n5", "b/.removing-n5")
    report = """
              build  branch  changes     size  why
      keep    n1     main         10  8.0 KiB  oldest on linux
      remove  n2     main         20  8.0 KiB
      keep    n3     main         30  8.0 KiB  before io broke on linux
      keep    n4     main         40  8.0 KiB  after io broke on linux
      keep    n6     main         60  8.0 KiB  before io was fixed on linux
      keep    n7     main         70  8.0 KiB  after io was fixed on linux
      remove  n8     main         80  8.0 KiB
      keep    n9     main         90  8.0 KiB  newest on linux

      main on linux: the largest gap is 20 changes (it was 20)
        n1  ..  n3  20  ####################
        n3  ..  n4  10  ##########
        n4  ..  n6  20  ####################
        n6  ..  n7  10  ##########
        n7  ..  n9  20  ####################

      To keep: 6 builds (6 protected), 48.0 KiB of the 48.0 KiB budget.
      To remove: 2 builds, 16.0 KiB.
      Removed 3 builds.
      The records in .removed take 249 B, on top of the budget.

      """
    expect run_command("thin b --budget 48K") == CommandResult { stdout: report }
    expect not io.exists("b/.removing-n5") and read_file("b/.removed/n5.json") == half_removed
  })
}

test "a full disk and read-only folders don't stop thinning" {
  with_tool(() => {
    add_nights("PPP")
    add_libs()
    file_details.chmod("b/n2/lib", 0o555)
    file_details.chmod("b/n2", 0o555)
    set_free_space(0)
    expect run_command("thin b --budget 32K").exit_code == 0
    expect names_in("b") == ".remembered .removed n1 n3"
  })
}

test "a build with a mount in it stays, and one that's half removed is left" {
  with_tool(() => {
    add_nights("PPPP")
    add_libs()
    write_file("b/.removing-old/lib/mine", "mine")
    for path in ["b/n2/lib", "b/.removing-old/lib"] { mount(path) }
    result = run_command("thin b --budget 40K")
    expect result.stdout.contains("has a mount at n2/lib") and result.exit_code == 3
    expect result.stderr.starts_with("nightlies: couldn't remove old: b/.removing-old/lib: ")
    expect names_in("b") == ".remembered .removed .removing-old n1 n2 n4"
    expect read_file("b/.removing-old/lib/mine") == "mine"
  })
}

test "the builds are removed even if nobody reads the report" {
  with_tool(() => {
    add_nights("PPP")
    expect run_unheard("thin b --budget 16K").exit_code == 3
    expect names_in("b") == ".remembered .removed n1 n3"
  })
}

// n5 is all that shows that the failure lasted, so losing its record would lose n3 and n4 as well.
test "whatever fails, no build is left in part, and the next run finishes" {
  with_tool(() => {
    add_nights("PPPFFFPPP")
    add_libs()
    records = ["n2", "n5", "n8"].map(name => ("{name}.json", read_file("b/{name}/build.json")))
    simulate(() => { _ = run_command("thin b --budget 96K") })
    expect io.list_names("b").all(name => name.starts_with(".") or is_whole(name))

    expect run_command("thin b --budget 96K").exit_code == 0
    expect names_in("b") == ".remembered .removed n1 n3 n4 n6 n7 n9"

    // A power cut after a failed sync can leave a record in both places, and then it's saved twice.
    var saved = io.list_names("b/.removed")
      .map(name => (Text(name.trim_suffix(".2")), read_file("b/.removed/{name}")))
    saved.dedup()
    expect saved == records
    expect [1, 3, 4, 6, 7, 9].all(night => is_whole("n{night}"))
  })
}

// What the report should show of the gaps, a line for each and without the bars.
fn plain_gaps(records: [Record], was_present: [Bool], is_present: [Bool]) -> List<Text> {
  var lines = List<Text>()
  for Series { check, nights, .. } in model.all_series(records) {
    if check.test_name != "io" or nights.is_empty() { continue }
    title = "{records[nights[0]].branch} on {check.platform}:"
    gaps = model.gaps_between(records, nights.filter(night => is_present[night]))
    earlier = model.gaps_between(records, nights.filter(night => was_present[night]))
    if gaps.map(gap => gap.2).max() is some(largest) {
      before = earlier.map(gap => gap.2).max() else panic("no build is added by thinning")
      lines.push(
        "{title} the largest gap is {largest.with_noun("change", "changes")} (it was {before})"
      )
    } else {
      lines.push("{title} one build, so no gaps")
    }

    for (from, to, changes) in gaps {
      lines.push("{samples.name_of(from)} .. {samples.name_of(to)} {changes}")
    }
  }

  lines
}

fn gaps_in(result: CommandResult) -> List<Text> {
  result.stdout.lines()
    .filter(line => line.contains(" .. ") or line.starts_with("main") or line.starts_with("stable"))
    .map(line => line.words().filter(word => not word.starts_with("#")).join(" "))
}

// Each build takes 8 KiB, and the folder is thinned after every `period` nights.
test "on any history, the gaps shown are those left on the disk, and no record or side is lost" (
  stretches: FewStretches,
  numbers: Numbers,
  period: Length,
  room: Room,
) {
  with_tool(() => {
    if numbers.flaky_text() != "" { write_file("b/flaky.txt", numbers.flaky_text()) }
    records = samples.records_of(stretches)
    var is_present = List<Bool>()
    for night, built in records {
      add_build(samples.name_of(night), json.encode(built))
      is_present.push(true)
      if (night + 1) % period != 0 { continue }

      so_far = records[..night + 1]
      was_present = copy is_present
      costs = run_command("tests b --lasting {numbers.usual}")
      result = run_command("thin b --budget {room * 8}K --lasting {numbers.usual}")
      for earlier, expected in so_far {
        name = samples.name_of(earlier)
        is_present[earlier] = io.exists("b/{name}")
        path = if is_present[earlier] { "b/{name}/build.json" } else { "b/.removed/{name}.json" }
        expect read_file(path) == json.encode(expected)
      }

      protected = Set.of(model.reasons_to_stay(so_far, was_present, numbers).map(why => why.0))
      expect protected.all(each_one => is_present[each_one])
      expect is_present.count(is_there => is_there)
        == max(protected.size, min(room, was_present.count(is_there => is_there)))
      expect result.exit_code == if protected.size > room { 1 } else { 0 }
      expect costs.exit_code == 0 and result.stdout.contains("({protected.size} protected)")
      expect costs.stdout.ends_with(
        "\nProtected: {protected.size.with_noun("build", "builds")}, {report.size_text(protected.size * 8192)}.\n"
      )
      expect gaps_in(result) == plain_gaps(so_far, was_present, is_present)
    }

    expect model.lost_sides(records, is_present, numbers) == []
  })
}
