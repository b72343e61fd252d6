// Which builds are protected by links and by `--links` folders. races.tests moves links during a
// run.
import io
import system
import server/scenarios { CommandResult, run_command, write_file }
import ../main { with_tool }
import ./helpers { add_libs, add_nights, is_whole, kept_in, link, mount }

with scenarios

test "a link protects even where a name is one that the builds' folder reserves" {
  with_tool(() => {
    add_nights("PPPPPP")
    for folder in ["site/.removed", "site/lost+found", "b/tags"] {
      io.make_folders(system.any_path(folder))
    }

    link("site/.removed/old", "../../b/n2")
    link("site/lost+found/old", "../../b/n3")
    link("b/tags/.removing-soon", "../n4")
    expect kept_in(run_command("thin b --budget 0B --links site")) == "n1 n2 n3 n4 n6"
  })
}

table Area | path: Str {
  builds   | "b"
  a_build  | "b/n1"
  site     | "site"
}

table Name | spelling: Str {
  plain    | "tags"
  hidden   | ".upload"
  archive  | ".removed"
  removing | ".removing-old"
  lost     | "lost+found"
}

type Nesting = List<Name> where it.size <= 3

test "a link protects wherever it is, unless that's in a build that's already being removed" (
  area: Area,
  folders: Nesting,
  name: Name,
  mounted: [Bool; 4],
) {
  with_tool(() => {
    add_nights("PPPP")
    add_libs()
    io.make_folders("site")
    var folder = Text(area.path)
    if mounted[0] { mount(folder) }
    for depth, inner in folders {
      folder.add("/{inner.spelling}")
      io.make_folders(system.any_path(folder))
      if mounted[depth + 1] { mount(folder) }
    }

    link(system.any_path("{folder}/{name.spelling}"), "/here/b/n2")
    result = run_command("thin b --budget 0B --links site")
    if area is :builds and folders.is_empty() and name is :archive {
      // The link has taken the place of the removed builds' records.
      expect result.exit_code == 2 and is_whole("n2")
    } else {
      // A mount keeps a record from moving to the archive, or a hidden build from being emptied.
      is_being_removed = area is :builds and folders.first() == Name.removing
      is_removal_blocked = is_being_removed and mounted[1..folders.size + 1].has(true)
      is_archive_mounted = area is :builds and folders.first() == Name.archive and mounted[1]
      expect result.exit_code == if is_archive_mounted or is_removal_blocked { 3 } else { 1 }
      expect io.exists("b/.removing-n3/build.json") == is_archive_mounted and not is_whole("n3")
      expect is_whole("n2") == not is_being_removed
    }
  })
}

test "a link in a mounted folder of one build protects another" {
  with_tool(() => {
    add_nights("PPPP")
    add_libs()
    mount(each("b/n1", "b/n1/lib"))
    link("b/n1/lib/borrowed", "../../n2/lib/io.so")
    expect kept_in(run_command("thin b --budget 0B")) == "n1 n2 n4"
  })
}

test "a build that holds a --links folder stays" {
  with_tool(() => {
    add_nights("PPPPP")
    write_file("b/n2/site/index.html", List.filled(4096, u8('x')))
    report = """
              build  branch  changes      size  why
      keep    n1     main         10   8.0 KiB  oldest on linux
      keep    n2     main         20  16.0 KiB  holds the links folder b/n2/site
      remove  n3     main         30   8.0 KiB
      remove  n4     main         40   8.0 KiB
      keep    n5     main         50   8.0 KiB  newest on linux

      main on linux: the largest gap is 30 changes (it was 10)
        n1  ..  n2  10  #####
        n2  ..  n5  30  ###############

      To keep: 3 builds (3 protected), 32.0 KiB of the 32.0 KiB budget.
      To remove: 2 builds, 16.0 KiB.
      Removed 2 builds.
      The records in .removed take 166 B, on top of the budget.

      """
    expect run_command("thin b --budget 32K --links b/n2/site") == CommandResult { stdout: report }
    expect run_command("thin b --budget 32K --links b/n2/site").exit_code == 0
  })
}

// Ways to spell the path of b/n3.
table Route    | path: Str {
  plain        | "b/n3"
  absolute     | "/here/b/n3"
  dotted       | "./b//n3/."
  aliased      | "alias/n3"
  shortcut     | "shortcut"
  from_below   | "deep/.."
  past_a_build | "b/n2/../n3"
}

// `out` is a link in the build, to a folder that isn't in it.
table Place | path: Str {
  whole     | ""
  slashed   | "/"
  child     | "/lib"
  deeper    | "/lib/site/"
  linked    | "/lib/out"
}

test "a --links folder is still there for the next run, however its path is spelled" (
  route: Route,
  place: Place,
  is_first: Bool,
) {
  with_tool(() => {
    add_nights("PPPPP")
    add_libs()
    io.make_folders("b/n3/lib/site")
    io.make_folders("www")
    link("alias", "b")
    link("shortcut", "alias/n3")
    link("deep", "b/n3/lib")
    link("b/n3/lib/out", "/here/www")
    path = "{route.path}{place.path}"
    options = if is_first { "--links {path} --links www" } else { "--links www --links {path}" }
    result = run_command("thin b --budget 0B {options}")
    expect kept_in(result) == "n1 n3 n5"
    expect result.stdout.contains("KiB  holds the links folder {path}\n")

    // A path that only goes into a build and back out has to be spelled without it from now on.
    expected = if route is :past_a_build { 2 } else { 1 }
    expect run_command("thin b --budget 0B {options}").exit_code == expected
  })
}
