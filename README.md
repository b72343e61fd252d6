# nightlies

Old nightly builds help you find where a bug began, but they fill the disk. `nightlies` is a Linux
command that thins a folder of them to a budget. It keeps both sides of every lasting change in test
results, and every build that a link names. It spaces the others so that the largest run of untested
source changes is small, removes the rest, and shows the gaps that result.

It's [proved](#whats-proved) that, going by the records and links that it has found, it keeps every
protected build, and exceeds the budget only for those. Finding them, how good the spacing is, and
recovery from a crash are [only tested](#whats-only-tested). A removed build doesn't come back, so
read the [limits](#limits-to-know-of) before you thin your own.

## An example
Build the program from the top of this project, and put it on your PATH:

    stet release -o out/nightlies
    export PATH="$PWD/out:$PATH"

Then run this in an empty folder. It makes eight builds of 1 MiB, in which a test breaks on the
third night, and thins them to 5.5 MiB.

    for n in 1 2 3 4 5 6 7 8; do
      mkdir -p builds/2027-01-0$n
      head -c 1M /dev/urandom > builds/2027-01-0$n/lib.so
      [ $n -lt 3 ] && io=pass || io=fail
      echo '{"branch":"main","changes":'$((n * n))',"platforms":{"linux":{"io":"'$io'"}}}' \
        > builds/2027-01-0$n/build.json
    done
    nightlies thin builds --budget 5.5M

It prints:

            build       branch  changes     size  why
    keep    2027-01-01  main          1  1.0 MiB  oldest on linux
    keep    2027-01-02  main          4  1.0 MiB  before io broke on linux
    keep    2027-01-03  main          9  1.0 MiB  after io broke on linux
    remove  2027-01-04  main         16  1.0 MiB
    remove  2027-01-05  main         25  1.0 MiB
    keep    2027-01-06  main         36  1.0 MiB  spacing
    remove  2027-01-07  main         49  1.0 MiB
    keep    2027-01-08  main         64  1.0 MiB  newest on linux

    main on linux: the largest gap is 28 changes (it was 15)
      2027-01-01  ..  2027-01-02   3  ##
      2027-01-02  ..  2027-01-03   5  ###
      2027-01-03  ..  2027-01-06  27  ##############
      2027-01-06  ..  2027-01-08  28  ##############

    To keep: 5 builds (4 protected), 5.0 MiB of the 5.5 MiB budget.
    To remove: 3 builds, 3.0 MiB.
    Removed 3 builds.
    The records in .removed take 201 B, on top of the budget.

## Thinning your own builds
Each build is a folder directly inside `builds`, with a record named `build.json` like this one:

    {"branch": "main", "changes": 4812,
     "platforms": {"linux": {"parser": "pass", "io": "fail"}, "macos": {"parser": "skip"}}}

`changes` is the branch's running total of source changes, as from `git rev-list --count HEAD`.
Write the record last, or upload the build under a name that starts with a dot and then rename it.

Try a budget with `plan`, and then run `thin` after each night's build.

    nightlies plan builds --budget 40G    # shows what would happen, and changes nothing
    nightlies thin builds --budget 40G    # does it
    nightlies tests builds                # shows what each test costs, and changes nothing

| Option | Meaning |
|-|-|
| `--budget SIZE` | This is the disk space for builds, as `du` counts it. It needs a unit, and K, M, G and T are powers of 1,024. `tests` takes no budget. |
| `--recent N` | The N newest builds of each branch stay, as far as the budget allows. That leaves less room for spacing. The default is 0, and `tests` refuses it. |
| `--lasting N` | A test's new result has lasted once N builds in a row have it, and a test is dropped once N in a row with tests leave it out. The default is 3, and [flaky.txt](#flaky-tests) can give a test its own number. |
| `--links FOLDER` | The links in this folder, such as a web site's, protect builds too. It can be repeated. |
| `--flaky FILE` | `plan` or `tests` reads this file in place of flaky.txt, so that you can try numbers. `thin` refuses it. |

| Exit code | Meaning |
|-|-|
| 0 | The builds fit the budget, or `tests` wrote its table. |
| 1 | The protected builds exceed the budget. `tests` never exits with this. |
| 2 | It couldn't start, and so removed nothing. |
| 3 | A removal failed, something couldn't be remembered, or the report couldn't be written. Warnings go to standard error even then. |

## Which builds stay
These builds are protected, and stay even if they exceed the budget:
- The builds before and after a lasting change in any test, on any platform, are protected. So are
  those around a change that's too recent to judge.
- The last build to run a test that's [still listed](#skipped-and-dropped-tests) is protected while
  the latest build has no result for it, however long that goes on. If it's already gone, the newest
  remaining one that ran the test stays.
- A build is protected if a symbolic link leads to it, into it or through it. To pin one, run
  `ln -s 2027-01-02 builds/bug-17`.
- A build is protected if it is or contains a `--links` folder, or has a folder mounted in it.
- The oldest and the newest build for each platform of each branch are protected. If the last two
  there have the same record, both count as the newest, since either may be a copy. A third doesn't.

The room that's left goes to the builds that `--recent` asks for, and then to spacing.

## Limits to know of
- **`mv builds/* new/` leaves `.removed` and `.remembered` behind.** Without them, a past break and
  its fix can look like a flaky night, and all four builds around them can go. Move the whole
  folder, or move those two as well before the next `thin`.
- **One oversized night can remove all the spacing for good,** since the newest build is protected
  and the others make room for it. Check a build's size before you add it. Running `thin` only if
  `plan` exits with 0 stops the worst case, but not a build that just fits.
- **A count of changes that falls,** as after a forced push, makes tonight's build look old, and it
  can go at once, even with `--recent 1`. Give the rewritten branch a new name in its records, or
  add enough to the count that it goes on rising.
- **A build whose `platforms` is still empty** can go at once too. Write the record only when the
  results are in, or point a link such as `latest` at the build before you thin.
- **A working copy of a build counts as another night,** which can change what seems to have lasted,
  and lose the builds beside a change. Keep it outside the folder, or under a name that starts with
  a dot. If `thin` has seen it already, [forget it](#builds-that-are-gone).
- **A search for links doesn't enter a linked folder.** If `site/old` is a link to `pins`, then
  `--links site` doesn't see the links in `pins`. Add `--links pins`.
- **`thin` erases any folder named `.removing-…` beside the builds,** and `plan` doesn't show it.
  That's its name for a build that it's removing, so don't give it to anything of yours. To save
  what's left in such a folder, rename it before the next `thin`.
- **A run waits for its lock silently,** for as long as it takes, so `flock builds nightlies …`
  hangs. It locks the folder itself, so run it outside your `flock`. If a run seems stuck, look for
  another run or a `flock` that holds the folder.

There are others in the rare cases below, on [a `latest` copy](#a-latest-folder) and on
[changes during a run](#changes-during-a-run).

## What's proved
The proofs start from what a run has read and found. So these steps are only tested: reading the
options, the records and flaky.txt, matching a pattern to a name, putting builds in order, telling
whether two records are the same, finding links and mounts, measuring files and seeing
which are shared, and printing the report with its reasons, warnings and exit code.

- **What's protected.** A plan protects the builds that are listed under "Which builds stay", and no
  others, for every test, platform and branch. Each test is judged by its own number alone: that of
  the last line that matches it, or else `--lasting`.
- **Changes that are still to come.** While a test is listed, a plan keeps every build that could
  turn out to be before or after a lasting change in it, whatever results follow and however long
  it's skipped. This assumes that its number and its past results stay the same. If a build is
  replaced, renamed, corrected or added in the middle of the history, the builds beside a change may
  be lost. A `latest` copy is replaced every night, so what's kept with one is only tested.
- **Nights with no tests** make no difference to whether a test is listed, wherever they fall.
- **The budget.** The kept builds fit it, with a shared file counted once, and no build goes that
  there was room for. If the protected builds alone don't fit, only they stay, and the excess is
  exact.
- **Recent builds.** The N newest builds of each branch all stay if they fit beside the protected
  ones. If they don't, each branch's newest gets room before any branch's second newest, and so on,
  and none goes to make room for spacing. The other proofs hold for any N. Which branch goes first
  is only tested.
- **The gaps.** On each platform of each branch, they're exactly the stretches from each kept build
  to the next, in source changes, and each build that goes is inside one. The largest gap is right,
  both before and after thinning.
- **Each test's size** in `tests` is exactly how much less the protected builds would take without
  the ones that only that row protects. Which row protects which build, and the rest of the table,
  are only tested.
- **flaky.txt.** `thin` removes and remembers nothing unless it has read that file and found no bad
  line, or found no such file. Which lines are bad, and where it looks, are only tested.
- **Removal.** `plan` and `tests` change no file. `thin` only removes a build, by first renaming it
  to `.removing-NAME`, if a plan made with your options doesn't keep that name. Outside
  `.remembered`, it only deletes files or changes permissions in such folders, and only deletes once
  the new names would survive a power cut. It never deletes their records, but moves them to
  `.removed`, where they replace nothing. This trusts Stet's library to follow no link out of a
  folder. That it stops at a mount, and removes all that it should, are only tested.
- **Remembering** changes nothing outside `.remembered`, and the only file that it replaces or
  deletes there is a build's `latest.json`. That the right records are remembered, and that the next
  run reads them back, are only tested.

The proofs don't cover changes that are made during a run.

## What's checked at run time
- A build is only removed if its folder has the same inode number and the same record as the plan
  was made for, both before and after it's renamed. It's only emptied if no folder in it is a mount.
- The search for a spacing only estimates sizes, so each choice that it makes is measured before
  it's taken. The proof of the budget rests on that.
- Indexes and arithmetic that aren't proved safe are guarded, and a failed guard ends the run. The
  proofs don't rule that out.

## What's only tested
- **Spacing** is compared with every affordable choice on small cases, and none has a smaller
  largest gap. The search is meant to be exact when a branch's builds have the same platforms and
  share no files. With many mixes of platforms, or with hard links, it may fall short of the best.
- **Thinning every night,** or less often, is tried on random histories. They have two tests on two
  platforms of two branches, with their own numbers, skips, dropped tests and nights on which a
  platform wasn't built. Each plan's reasons are compared with those of a plain model, which is a
  slow and simple version of the rules. So are the command's gaps and what it leaves on a simulated
  disk. Other histories reuse names, and delete, move and correct builds by hand, or replace a
  `latest` copy each night, or compare the recent builds with a plain model's.
- **Restored builds** are compared with a plain model of what's put, corrected, deleted and removed
  under one name.
- **The table of tests** is compared with a plain model on those histories, with links, shared files
  and builds that are gone. So are the patterns in flaky.txt.
- **Incomplete records** are cut off at each byte, and at random points in a history.
- **Links** are put at random places in the builds, beside them and in another folder, and behind
  mounts.
- **Changes during a run** are made between its file operations. The folder is moved back and forth
  at random ones, and so are plain files. A link is moved, or a record changed, at each one.
- **Interruptions** are simulated. After a kill, a power cut or a disk fault, each visible build is
  whole, what was remembered still counts, and the next run finishes. Two runs at once take turns.
  A full disk and mounts are only simulated too.
- **A real disk** is tried with hard links, sparse files, odd links and ten years of builds. A plan
  for 3,650 builds with 3,000 results each took about a second and 180 MB, and remembering them all
  took 2 seconds more. `tests` took about as long as a plan, and twice that with 4,000 lines of
  numbers.

## Keeping recent builds
To have last week's builds at hand, add `--recent 7`. It isn't remembered, so give it to every
`thin`. It counts the builds that are on the disk with a whole record, whatever their platforms. A
protected build counts toward N, and the others show `recent`. They get room before spacing does, so
the older gaps grow, and an abandoned branch keeps its N too. They aren't protected, and never
exceed the budget: if they don't all fit, each branch in turn keeps its newest that do, and the rest
go. A warning says how many, and the exit code doesn't change.

## Skipped and dropped tests
Write `skip` for a test that will be back, such as one that's switched off or only runs on Sundays.
A test is still listed, on a platform of a branch, if any of the latest N builds there gives it
`pass`, `fail` or `skip`, not counting builds that list no tests there at all. N is the test's own
number, or else `--lasting`. Otherwise it has been dropped, and the last build that ran it may be
removed. If it then comes back with another result, the build before that change is lost.

## Flaky tests
A test that fails at random will sometimes fail three nights in a row. That looks like a break and a
fix, and protects up to four builds for good. Raising `--lasting` would lose short, real breaks in
every other test, so give that test its own number.

**1. Find it** with `nightlies tests builds`. There's a row for each test and platform that protects
a build, with the most costly first. It adds up the branches that still have a build there.

    test    platform  lasting  flips  lasted  holds  alone      size
    io      linux           3      3       3      6      3  24.0 KiB
    parser  linux           3      2       2      4      1   8.0 KiB

    Protected: 9 builds, 72.0 KiB.

| Column | Meaning |
|-|-|
| `lasting` | This is the number in force. |
| `flips` | This many results differ from the test's previous one, including those of builds that are gone. |
| `lasted` | This many of them are lasting changes, with a wavering one counted once. |
| `holds` | The row protects this many builds on the disk. |
| `alone` | This many of those are protected by nothing else, such as another row, a link or being an end. |
| `size` | The protected builds would take this much less space without those. |

Over a long history, a flaky test has far more `flips` than `lasted`. Don't go by `size` alone: a
test that's flaky on the same nights on two platforms has two rows, and neither holds a build alone.

**2. Choose its number.** It should be longer than the test's longest run of chance failures, and no
longer than the shortest real break that you want to keep. A test that fails on 15% of nights fails
3 in a row about once a year, and 6 in a row about once in 280 years. Try a number in another file,
and raise it until `lasted` counts just the real changes:

    cp builds/flaky.txt try.txt    # if there is one
    echo '4 * io' >> try.txt
    nightlies tests builds --flaky try.txt
    nightlies plan builds --budget 40G --flaky try.txt

**3. Put it in `builds/flaky.txt`,** which all three commands read. It may be a link.

    # lasting, platform, test
    6 * net/*
    3 linux net/dns lookup

- A line has a whole number of at least 1, a platform and a test, separated by spaces or tabs. The
  test is the rest of the line. Blank lines, lines that start with `#`, and white space at both ends
  are ignored.
- A platform or a test has to match the whole name. `*` matches any run of characters, even none,
  and nothing else is special. The last line that matches wins, on every branch.
- The number replaces `--lasting` for that test on that platform, in every rule.
- A bad line, or a file that can't be read, stops the run with 2. A line that matches no test in any
  record only gets a warning.

**Changing a number can lose builds.** Each run judges the whole history by today's numbers, and a
build that `thin` has removed doesn't come back. Adding or deleting a line changes a number too.
- If you raise it, every past break or fix that held for fewer builds becomes a flaky spell, even a
  real one. The next `thin` may remove the builds around it, so pin any that you want with a link.
- If you lower it, short spells in the past become lasting changes, but the builds around them may
  be gone. The test is also dropped sooner, and the last build to run it may then be removed.
- Either way, a wavering change may now begin or settle somewhere else. Wherever a side has gone,
  the nearest build that's left stands in for it.

## Builds that are gone
Later runs need the results of builds that are gone, to tell a lasting change from a flaky night. So
a removed build's record moves to `builds/.removed/`, and `thin` keeps a copy of every other build's
in `builds/.remembered/`. Leave both there. They're outside the budget, and the size that's shown is
that of `.removed` alone.

Once `thin` has seen a build, you can delete it or move it away, and its results still count. There
are limits:
- `plan` counts what's remembered, but remembers nothing. A build is safe to take away once a `thin`
  that listed it has exited with 0 or 1. In a folder that an older version thinned, run `thin` once.
- Builds are known by name. If you correct the record of a build that's still there, the new one
  counts at once, and the next `thin` remembers it in place of the old.
- So a new build that takes a name before `thin` has seen that name free looks like a correction,
  and the earlier build's results are lost. Run `thin` in between, and both count.
- A removed build that you restore, with the same name and record, counts once. Once `thin` has seen
  it back, a correction replaces its old results, even after it has gone again. If you correct it
  before that, the name has been reused, and both records count.
- A renamed build is one that's gone and one that's new, so its results count twice until you forget
  the old name.

**To forget a bogus build,** delete it and its records. This forgets every build that had the name:

    cd builds && rm -rf NAME .remembered/NAME .removed/NAME.json .removed/NAME.json.[0-9]*

## Rare cases
### Missing, damaged and similar records
A folder with no record is left alone, and so is one whose record is empty or cut off. Its links
count, but it's outside the budget. If `thin` saw its record whole, it counts as a build that's
gone. Any other damage to a record stops the run.

Builds with the same `changes` are ordered by name, with numbers by value, so `n10` follows `n9`.
Two records are the same if their branch, changes, platforms and results agree, however they're
ordered or laid out.

### A `latest` folder
Make `latest` a link, as with `ln -sfn 2027-01-09 builds/latest`. A copy that's replaced each
night is allowed for, but it has limits:
- It takes room in the budget, like any build.
- It counts as a night, so a result seems to have lasted, and a test to have been dropped, one night
  early. That can lose the builds where a wavering change began, or the last to run that test.
- Only one copy is allowed for. With two, the night's own build may be removed.

### Changes during a run
A run holds an flock on the builds' folder, so `flock builds COMMAND` is the safe way to change
anything. Without that, these rules apply:
- **If the builds' folder moves,** or a link on the way to it is switched, the run stops with 2 and
  removes nothing. That also goes for a run that was waiting its turn. If the folder is back by the
  time the choice is made, or only moves after that, the run may go on, and its links still count.
- **If a link is renamed or moved,** or a folder above it is, it still counts. A run searches for
  links twice, and goes by all that either search finds. So one move can't hide a link, but one that
  moves during both searches can be missed. If it goes just as it's being read, the run may stop
  with 2 and remove nothing. Plain files may come and go, except in a folder that has a tree over
  about 64 folders deep below it, where they can stop the run in the same way.
- **If a build's record changes,** or the build is deleted and made again with another, it isn't
  removed. That's reported, with exit code 3. The other removals still go ahead by the old plan, so
  the builds beside a change that only the new record shows may be lost.
- **If a run is killed just before it gives a changed build its name back,** the build is left as
  `.removing-NAME`, and the next `thin` erases it. The same goes if the run reports that it couldn't
  give the name back. To keep the build, rename it by hand first.
