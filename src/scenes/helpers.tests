// What the scenes share. A scene runs the real main on a simulated machine, with the builds in b.
import file_details
import io
import sim
import server/scenarios {
  CommandResult, main_host, read_file, read_file_bytes, run_command, start_command, write_file,
}
import ../main { with_tool }
import ../support/samples { Stretch }

// On the simulated disk, a folder takes 4 KiB and a short record takes 512 bytes.
const library_bytes = 3584
const inner_library_bytes = 4096

// Adds a build of 8 KiB to the folder b.
pub fn add_build(name: Str, record: Str) {
  write_file("b/{name}/build.json", record)
  write_file("b/{name}/io.so", List.filled(library_bytes, u8(1)))
}

// Gives each build a subfolder with a file in it, after which it takes 16 KiB.
pub fn add_libs() {
  for name in io.list_names("b") {
    write_file("b/{name}/lib/io.so", List.filled(inner_library_bytes, u8(1)))
  }
}

// Adds the build b/nN, which has 10 N source changes.
pub fn add_record(night: Int, tests: Str) {
  add_build(
    "n{night}",
    `{"branch":"main","changes":` + "{night * 10}" + `,"platforms":{"linux":{` + tests + "}}}\n",
  )
}

// `parser` passes, and the letter is for `io`: P for a pass, F for a failure, S for a skip, and M
// if it's missing.
pub fn add_night(night: Int, letter: u8) {
  io_entry = match letter {
    'P' => `,"io":"pass"`
    'F' => `,"io":"fail"`
    'S' => `,"io":"skip"`
    else => ""
  }

  add_record(night, `"parser":"pass"` + io_entry)
}

// Adds a build for each letter, as `add_night` does.
pub fn add_nights(letters: Str, first: Int = 1) {
  for at, letter in letters.bytes { add_night(first + at, letter) }
}

// The JSON for P, a pass, or F, a failure.
pub fn outcome_text(letter: u8) -> Str {
  if letter == 'P' { `"pass"` } else { `"fail"` }
}

// `io` fails for three nights before it breaks for good, and `parser` fails for three others.
pub fn add_flaky_nights() {
  for at, letter in "PPPPFFFPPPPFFFF".bytes {
    parser = "PPPPPPPFFFPPPPP"[at]
    add_record(at + 1, `"io":` + outcome_text(letter) + `,"parser":` + outcome_text(parser))
  }
}

// The same record as `add_night` writes, with its keys in another order and other white space.
pub fn rewrite_record(night: Int, outcome: Str) {
  write_file(
    "b/n{night}/build.json",
    `{"platforms": {"linux": {"io": "`
      + outcome
      + `", "parser": "pass"}}, "branch": "main", "changes": `
      + "{night * 10}}",
  )
}

// Leaves the folder as if `thin` had removed this build.
pub fn archive_build(name: Str) {
  io.make_folders("b/.removed")
  io.rename("b/{name}/build.json", "b/.removed/{name}.json")
  io.remove_tree("b/{name}")
}

pub fn link(at: Path, target: Path) { file_details.make_symlink(target, at) }

pub fn mount(path: Str) { main_host().edit_disk(disk => disk.mount(path)) }

pub fn set_free_space(bytes: Int) {
  main_host().edit_disk(disk => { disk.free_bytes = bytes })
}

pub fn all_files() -> Map<Text, List<u8>> { main_host().edit_disk(disk => copy disk.files) }

pub fn names_in(path: Path) -> Text { io.list_names(path).join(" ") }

// Whether a build has all that `add_night` and `add_libs` gave it.
pub fn is_whole(name: Str) -> Bool {
  read_file("b/{name}/build.json") is not none
    and read_file_bytes("b/{name}/io.so")?.size == library_bytes
    and read_file_bytes("b/{name}/lib/io.so")?.size == inner_library_bytes
}

// The names of the builds that a report keeps.
pub fn kept_in(result: CommandResult) -> Text {
  result.stdout.lines()
    .filter(line => line.starts_with("keep"))
    .filter_map(line => line.words().get(1))
    .join(" ")
}

pub fn over_budget(stdout: Str, excess: Str) -> CommandResult {
  stderr = "nightlies: the protected builds exceed the budget by {excess}, and all stay\n"
  CommandResult { exit_code: 1, stdout, stderr }
}

// Runs a command whose standard output can't be written.
pub fn run_unheard(arguments: Str) -> CommandResult {
  process = start_command(arguments)
  process.close_output()
  exit_code = process.wait_for_exit(1m) else panic("it ends")
  CommandResult { exit_code, stderr: process.stderr() }
}

// Has `thin` see the builds, and remove none.
pub fn thin_with_room_for_all() { expect run_command("thin b --budget 1G").exit_code == 0 }

// Starts with nine builds that `thin` has seen. `io` fails in n4 to n6, so n5 is all that shows
// that the failure lasted.
pub fn with_seen_builds(scene: fn()) {
  with_tool(() => {
    add_nights("PPPFFFPPP")
    thin_with_room_for_all()
    scene()
  })
}

// Runs the test once for each of a command's file operations, with `act` just before that one, and
// then with no `act` at all. `most` has to be more than there are.
pub fn at_each_file_operation(most: Int, arguments: Str, act: concurrent fn(Int)) -> CommandResult {
  operation = each(1..=most)
  (result, acted) =
    sim.pause_at_file_operation(operation, 1m, () => run_command(arguments), caller => act(caller))
  if operation == most { expect acted is none }
  result
}

pub type FewStretches = List<Stretch> where it.size <= 8
pub type Room = Int where 0 <= it <= 12
