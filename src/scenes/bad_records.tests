// A damaged record stops a run, and a folder with an incomplete one is left alone.
import file_details
import server/scenarios { CommandResult, run_command, write_file }
import ../main { with_tool }
import ./helpers {
  add_libs, add_night, add_nights, add_record, all_files, kept_in, link, mount, names_in,
  thin_with_room_for_all, with_seen_builds,
}

with scenarios

test "nothing is removed if a record is damaged" {
  with_tool(() => {
    add_nights("PPPPP")
    (path, contents) = each(
      ("b/n4/build.json", `{"branch":"main"}`),
      ("b/n4/build.json", `{"branch":ma`),
      ("b/.removed/old.json", `{"branch":"ma`),
      ("b/.removed/old.json", ""),
      ("b/.removing-old/build.json", `{"branch":"ma`),
    )
    write_file(path, contents)
    before = all_files()
    expect run_command("thin b --budget 0B").exit_code == 2
    expect all_files() == before
  })
}

test "a result that isn't pass, fail or skip stops the run before it changes anything" {
  with_tool(() => {
    add_nights("PPPP")
    add_record(3, `"parser":"pass","io":"error"`)
    before = all_files()
    result = run_command("thin b --budget 0B")
    expect result.exit_code == 2 and result.stdout == "" and all_files() == before
    expect result.stderr.starts_with("nightlies: b/n3/build.json: ")
  })
}

test "a folder with an incomplete record is left alone, and counts as it was last seen" {
  with_tool(() => {
    add_nights("PPFFFPPP")
    with_room = """
            build  branch  changes     size  why
      keep  n1     main         10  8.0 KiB  oldest on linux
      keep  n2     main         20  8.0 KiB  before io broke on linux
      keep  n3     main         30  8.0 KiB  after io broke on linux
      keep  n4     main         40  8.0 KiB  spacing
      keep  n5     main         50  8.0 KiB  before io was fixed on linux
      keep  n6     main         60  8.0 KiB  after io was fixed on linux
      keep  n7     main         70  8.0 KiB  spacing
      keep  n8     main         80  8.0 KiB  newest on linux

      main on linux: the largest gap is 10 changes (it was 10)
        n1  ..  n2  10  ##########
        n2  ..  n3  10  ##########
        n3  ..  n4  10  ##########
        n4  ..  n5  10  ##########
        n5  ..  n6  10  ##########
        n6  ..  n7  10  ##########
        n7  ..  n8  10  ##########

      To keep: 8 builds (6 protected), 64.0 KiB of the 64.0 KiB budget.
      To remove: 0 builds, 0 B.
      Removed 0 builds.

      """
    expect run_command("thin b --budget 64K") == CommandResult { stdout: with_room }

    write_file("b/n4/build.json", "")
    write_file("b/n9/build.json", `{"branch":"main","changes":90,"platforms":{"lin`)
    cut_off = """
              build  branch  changes     size  why
      keep    n1     main         10  8.0 KiB  oldest on linux
      keep    n2     main         20  8.0 KiB  before io broke on linux
      keep    n3     main         30  8.0 KiB  after io broke on linux
      keep    n5     main         50  8.0 KiB  before io was fixed on linux
      keep    n6     main         60  8.0 KiB  after io was fixed on linux
      remove  n7     main         70  8.0 KiB
      keep    n8     main         80  8.0 KiB  newest on linux

      main on linux: the largest gap is 20 changes (it was 20)
        n1  ..  n2  10  ##########
        n2  ..  n3  10  ##########
        n3  ..  n5  20  ####################
        n5  ..  n6  10  ##########
        n6  ..  n8  20  ####################

      To keep: 6 builds (6 protected), 48.0 KiB of the 48.0 KiB budget.
      To remove: 1 build, 8.0 KiB.
      Left alone, with an incomplete build.json: n4, n9
      Removed 1 build.
      The records in .removed take 83 B, on top of the budget.

      """
    expect run_command("thin b --budget 48K") == CommandResult { stdout: cut_off }

    add_night(4, 'S')
    corrected = """
              build  branch  changes     size  why
      keep    n1     main         10  8.0 KiB  oldest on linux
      remove  n2     main         20  8.0 KiB
      remove  n3     main         30  8.0 KiB
      remove  n4     main         40  8.0 KiB
      remove  n5     main         50  8.0 KiB
      remove  n6     main         60  8.0 KiB
      keep    n8     main         80  8.0 KiB  newest on linux

      main on linux: the largest gap is 70 changes (it was 20)
        n1  ..  n8  70  ########################

      To keep: 2 builds (2 protected), 16.0 KiB of the 16.0 KiB budget.
      To remove: 5 builds, 40.0 KiB.
      Left alone, with an incomplete build.json: n9

      """
    expect run_command("plan b --budget 16K") == CommandResult { stdout: corrected }
  })
}

// This has every kind of thing that JSON can be cut off in, and begins with a byte order mark.
const ornate_record = "\u{feff}"
  + `{ "branch": "main", "changes": 50, "notes": [true, false, null, -1.5e+3, 0.5E2, {}],`
  + "\r\n"
  + `"by": "é€😀\u00e9\ud83d\ude00\"\\", "platforms": {"linux": {"io": "fail"}}}`

fn files_in(folder: Str) -> Map<Text, List<u8>> {
  all_files().filter((path, _) => path.starts_with("{folder}/"))
}

test "wherever a record is cut off, its folder isn't touched and the rest are thinned" {
  with_seen_builds(() => {
    write_file("b/n5/build.json", ornate_record)
    thin_with_room_for_all()
    write_file("b/n5/build.json", ornate_record.bytes[..each(0..ornate_record.size)])
    write_file("b/docs/index.html", "")
    link("b/n5/borrowed", "../n2/io.so")
    before = files_in("b/n5")
    result = run_command("thin b --budget 56K")
    expect result.exit_code == 0 and files_in("b/n5") == before
    expect names_in("b") == ".remembered .removed docs n1 n2 n3 n4 n5 n6 n7 n9"
    expect result.stdout.contains("linked by b/n5/borrowed\n")
    expect result.stdout.contains(
      "Left alone, with no build.json: docs\nLeft alone, with an incomplete build.json: n5\n"
    )
  })
}

test "what a build may hold without stopping a run doesn't stop one once its record is cut off" {
  with_tool(() => {
    add_nights("PPPP")
    add_libs()
    write_file("private/file", "")
    link("b/n2/stale", "/here/private/file")
    write_file("b/n2/lib/closed/file", "")
    mount("b/n2/lib")
    link("b/n2/lib/borrowed", "../../n3")
    file_details.chmod("private", 0)
    file_details.chmod("b/n2/lib/closed", 0)
    expect kept_in(run_command("plan b --budget 0B")) == "n1 n2 n3 n4"
    write_file("b/n2/build.json", "")
    expect kept_in(run_command("thin b --budget 0B")) == "n1 n3 n4"
  })
}
