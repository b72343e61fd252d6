// The results of builds that are deleted, moved or corrected by hand.
import file_details
import io
import json
import system
import server/scenarios { run_command, write_file }
import ../main { with_tool }
import ../record { Record }
import ../support/model
import ../support/samples { Length, Numbers, Stretch }
import ./helpers {
  FewStretches, Room, add_build, add_night, add_nights, add_record, all_files, kept_in, link,
  names_in, rewrite_record, set_free_space, thin_with_room_for_all, with_seen_builds,
}

with scenarios

fn failure_has_lasted() -> Bool {
  result = run_command("plan b --budget 1G")
  expect result.exit_code == 0
  result.stdout.contains("before io broke on linux")
}

test "deleting or moving a build by hand loses no other" {
  with_tool(() => {
    add_nights("PPPFFFPPP")
    expect run_command("thin b --budget 1G").exit_code == 0
    if each(false, true) {
      io.remove_tree("b/n5")
    } else {
      io.rename("b/n5", "elsewhere")
      link("b/n5", "../elsewhere")
    }

    before = all_files()
    expect kept_in(run_command("plan b --budget 0B")) == "n1 n3 n4 n6 n7 n9"
    expect all_files() == before
    for _ in 0..2 {
      result = run_command("thin b --budget 0B")
      expect kept_in(result) == "n1 n3 n4 n6 n7 n9" and result.exit_code == 1
      expect result.stdout.ends_with("The records in .removed take 166 B, on top of the budget.\n")
    }
  })
}

// The names of n2's copies, or none if it has no folder for them.
fn copies_after_thinning(budget: Str) -> Text? {
  expect run_command("thin b --budget {budget}").exit_code == 0
  if io.exists("b/.remembered/n2") { names_in("b/.remembered/n2") } else { none }
}

test "a copy is set aside, taken back, corrected and deleted as its build comes and goes" {
  with_tool(() => {
    add_nights("PPP")
    expect copies_after_thinning("1G") == "latest.json"
    io.remove_tree("b/n2")
    expect copies_after_thinning("1G") == "gone-1.json"
    add_night(2, 'P')
    expect copies_after_thinning("1G") == "latest.json"
    expect copies_after_thinning("16K") is none

    // The build is restored and corrected, and then removed, restored and corrected again.
    add_night(2, 'P')
    expect copies_after_thinning("1G") == "latest.json"
    add_night(2, 'S')
    expect copies_after_thinning("1G") == "corrected-1.json latest.json"
    expect copies_after_thinning("16K") == "corrected-1.json"
    add_night(2, 'S')
    expect copies_after_thinning("1G") == "corrected-1.json latest.json"
    add_night(2, 'M')
    expect copies_after_thinning("1G") == "corrected-1.json corrected-2.json latest.json"

    // The first correction is undone, and the build is deleted. Two records are in the archive.
    add_night(2, 'P')
    expect copies_after_thinning("1G") == "corrected-2.json latest.json"
    io.remove_tree("b/n2")
    expect copies_after_thinning("1G") == "corrected-2.json gone-3.json"
  })
}

test "a build that was moved away and back counts once, and can be corrected" {
  with_seen_builds(() => {
    io.rename("b/n5", "elsewhere")
    thin_with_room_for_all()
    io.rename("elsewhere", "b/n5")
    if each(false, true) { rewrite_record(5, "fail") }
    thin_with_room_for_all()
    expect not run_command("plan b --budget 1G --lasting 4").stdout.contains("io broke")
    add_night(5, 'S')
    expect not failure_has_lasted()
  })
}

test "a renamed build is one that's gone and one that's new" {
  with_seen_builds(() => {
    io.rename("b/n5", "b/n5-good")
    expect run_command("plan b --budget 1G --lasting 4").stdout.contains("before io broke")
  })
}

test "builds of one name and source count in their turns, whoever removed each" {
  with_tool(() => {
    add_nights("PPPPFFPPPP")
    by_hand = [each(false, true), each(false, true)]

    // The failure has only lasted if the n4 that failed comes after the one that passed.
    for turn, letter in "PF".bytes {
      add_night(4, letter)
      thin_with_room_for_all()
      if by_hand[turn] {
        io.remove_tree("b/n4")
        thin_with_room_for_all()
      } else {
        expect run_command("thin b --budget 0B --lasting 4").exit_code == 1
        expect not io.exists("b/n4")
      }
    }

    expect failure_has_lasted()
  })
}

test "a bogus build is forgotten once its remembered folder is deleted too" {
  with_seen_builds(() => {
    io.remove_tree("b/n5")
    if each(false, true) { thin_with_room_for_all() }
    io.remove_tree("b/.remembered/n5")
    expect not failure_has_lasted()
  })
}

test "a corrected record replaces the remembered one, even if its build then goes" {
  with_seen_builds(() => {
    add_night(5, 'S')
    expect not failure_has_lasted()
    is_full = each(false, true)
    if is_full { set_free_space(0) }

    expect kept_in(run_command("thin b --budget 0B")) == "n1 n9"
    expect names_in("b/.remembered") == "n1 n9" and not failure_has_lasted()
  })
}

test "a corrected build isn't removed while its old copy can't be replaced or deleted" {
  with_seen_builds(() => {
    add_night(5, 'S')
    file_details.chmod("b/.remembered/n5", 0o555)
    result = run_command("thin b --budget 16K")
    expect result.exit_code == 3 and names_in("b") == ".remembered .removed n1 n5 n9"
    expect result.stderr.contains("couldn't remove n5: its remembered copy is out of date\n")

    file_details.chmod("b/.remembered/n5", 0o755)
    expect run_command("thin b --budget 16K").exit_code == 0 and not failure_has_lasted()
  })
}

test "a damaged copy is made again, and only stops a run if its build is gone" {
  with_seen_builds(() => {
    write_file("b/.remembered/n5/latest.json", "")
    thin_with_room_for_all()
    io.remove_tree("b/n5")
    expect failure_has_lasted()
    write_file("b/.remembered/n5/latest.json", "")
    expect run_command("thin b --budget 0B").exit_code == 2
  })
}

test "on a full disk, the builds are remembered once there's room" {
  with_tool(() => {
    add_nights("PPPFFFPPP")
    room = each(0, 200)
    set_free_space(room)
    expect run_command("thin b --budget 48K").exit_code == 0
    io.remove_tree("b/n6")
    expect failure_has_lasted()
  })
}

test "if remembering still fails after the removals, it says so and exits with 3" {
  with_tool(() => {
    add_nights("PPP")
    write_file("b/.remembered", "in the way")
    result = run_command("thin b --budget 16K")
    expect result.exit_code == 3 and names_in("b") == ".remembered .removed n1 n3"
    expect result.stderr.lines().map(line => Text(line.cut_text(": b/").0))
      == ["nightlies: couldn't remember n1", "nightlies: couldn't remember n3"]
  })
}

test "a build that can't be removed is remembered" {
  with_tool(() => {
    add_nights("PPPFFFPPP")
    write_file("b/.removing-n5", "in the way")
    expect run_command("thin b --budget 48K").exit_code == 3
    io.remove_tree("b/n5")
    expect failure_has_lasted()
  })
}

// n4 has just gone, n8 has just been corrected, and n5 and n8 are to be removed.
test "whatever fails, what was remembered still counts, and what was corrected doesn't" {
  with_seen_builds(() => {
    add_record(8, `"io":"pass","parser":"fail"`)
    thin_with_room_for_all()
    add_night(8, 'P')
    io.remove_tree("b/n4")
    simulate(() => { _ = run_command("thin b --budget 0B") })
    for name in ["n5", "n6"] { io.remove_tree("b/{name}") }
    expect failure_has_lasted()

    expect run_command("thin b --budget 0B").exit_code == 1
    expect failure_has_lasted()
    expect not run_command("plan b --budget 1G --lasting 1").stdout.contains("parser")
  })
}

type Chore = rest | delete | move | cut_off | correct

// What's done by hand after a night's thinning, and to which of the builds that are left.
data Visit { chore: Chore, pick: u8 }

fn with_results_flipped(built: Record) -> Record {
  var flipped = built
  for _, edit tests in flipped.platforms {
    for _, edit outcome in tests {
      if outcome is not :skipped {
        outcome = if outcome is :passed { :failed } else { :passed }
      }
    }
  }

  flipped
}

// Each night's build takes the first name that thin last saw to be free.
test "whatever is done by hand, each build's last seen record counts, and no side is lost" (
  stretches: FewStretches,
  visits: [Visit; 32],
  streak: Length,
  room: Room,
) {
  set_time_limit(120s)
  with_tool(() => {
    var records = samples.records_of(stretches.map(stretch => Stretch {
      ..stretch,
      step: max(stretch.step, 1),
    }))

    var names = List<Text>(), is_present = List<Bool>(), taken_names = List<Text>()
    var taken_away = List<Int>(), has_corrected = false
    for night in 0..records.size {
      var number = 0
      while taken_names.has("n{number}") { number += 1 }
      names.push("n{number}")
      add_build(names[night], json.encode(records[night]))
      is_present.push(true)

      reasons = model.reasons_to_stay(records[..night + 1], is_present, Numbers { usual: streak })
      protected = Set.of(reasons.map(why => why.0))
      count = is_present.count(is_there => is_there)
      result = run_command("thin b --budget {room * 8}K --lasting {streak}")
      expect result.exit_code == if protected.size > room { 1 } else { 0 }

      taken_names = io.list_names("b")
      var left = List<Int>()
      for earlier, name in names {
        is_present[earlier] = is_present[earlier] and taken_names.has(name)
        if is_present[earlier] { left.push(earlier) }
      }

      expect protected.all(each_one => is_present[each_one])
      expect left.size == max(protected.size, min(room, count))
      expect result.stdout.contains("({protected.size} protected)")
      if left.is_empty() { continue }

      Visit { chore, pick } = visits[night]
      chosen = left[pick % left.size]
      folder: Path = "b/{names[chosen]}"
      match chore {
        :rest => {}
        :delete => io.remove_tree(folder)
        :move => {
          io.rename(folder, "./moved-{night}")
          link(folder, system.any_path("../moved-{night}"))
        }
        :cut_off => {
          whole = json.encode(records[chosen])
          write_file("b/{names[chosen]}/build.json", whole[..pick % whole.size])
        }
        :correct => {
          records[chosen] = with_results_flipped(records[chosen])
          write_file("b/{names[chosen]}/build.json", json.encode(records[chosen]))
          has_corrected = true
        }
      }

      if chore is :delete | :move | :cut_off {
        is_present[chosen] = false
        taken_away.push(chosen)
      }
    }

    // A correction may show a change beside a build that has already gone.
    expect has_corrected
      or model.lost_sides(records, is_present, Numbers { usual: streak })
        .all(night => taken_away.has(night))
  })
}
