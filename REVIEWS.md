# Reviews
Bugs 1 to 6 have since been fixed. The lists for the owner to decide still stand.

## 2027-01-08, of a3ccd8d
I tried the built program on ext4. These showed no bug:
- Spacing against a search of every choice, on 1,200 drawn folders with ties, links and `--recent`,
  and 500 nights of thinning with and without `--recent 7`.
- 3,650 builds on up to 100 mixed platforms, 2,000 builds that share 1,000 files, and a tree 3,000
  folders deep. None took much over 3 seconds.
- Kills at 30 moments, two runs at once, and an output that's closed or full.
- Odd options, JSON and links, names that aren't UTF-8, a record that's a link or a pipe, and a
  `.removed` or `.remembered` that's a link.

I couldn't try mounts, a full disk or denied permissions on a real disk.

The inputs below use this, which makes a build of 108 KiB. Each starts in an empty folder.

    mk() {  # folder, changes, result
      mkdir -p $1; head -c 100K /dev/zero > $1/lib.so
      echo '{"branch":"main","changes":'$2',"platforms":{"linux":{"io":"'$3'"}}}' > $1/build.json
    }

### Bugs, worst first
**1. With a `latest` folder that's a copy of the newest build, each night's build is deleted, even
the one before a break.**

    for n in 1 2 3 4 5 6 7 8; do
      [ $n -le 5 ] && io=pass || io=fail
      mk b/2027-01-0$n ${n}0 $io
      rm -rf b/latest; cp -r b/2027-01-0$n b/latest
      nightlies thin b --budget 440K
    done

- Right: 2027-01-05 stays, since it's the build before a lasting change (SPEC.md, rules 1 and 9).
- Seen: it's removed on its own night, in favor of `latest`, which the next night replaces. Every
  run exits with 0 and no warning, and 2027-01-03 is then shown as "before io broke". Spacing stops
  too. Over 100 nights with room for 10 and a break on night 81, the only dated builds left were
  from nights 1 to 9, and 81. The largest gap was 720 changes, against 160 without `latest`.
- README.md warns that a reused name loses that name's earlier results, but not that builds with
  names of their own are lost.

**2. If the folder is moved or replaced during a run, linked builds are deleted.**

    for n in 1 2 3 4 5; do mk b/n$n ${n}0 pass; done; ln -s n3 b/bug-17
    flock b sh -c 'sleep 1; mv b b-2026; mkdir b' &
    sleep 0.3; nightlies thin b --budget 250K

- Right: n3 stays, or the run stops. A build that a link names is never removed (SPEC.md, rule 2).
- Seen: it removes b-2026/n3, leaves b-2026/bug-17 dangling, and exits with 0 and no warning.
- n3 also goes with no `flock`, if the move comes while the builds are being measured. So it does
  if the folder is given by a link that's switched to a copy, as in a move to a new disk.

**3. A new build that takes an old one's name during a run is deleted in its place.** Here `site`
holds 300,000 empty files, so that the run takes half a second.

    for n in 1 2 3 4 5; do mk b/n$n ${n}0 pass; done
    (sleep 0.1; rm -r b/n3; mk b/n3 60 fail) &
    nightlies thin b --budget 250K --links site

- Right: the new n3 stays. It's the newest build and the first to fail, and README.md said that a
  folder is only hidden if it's still the one that was measured.
- Seen, three times out of three: the report says `remove n3 main 30`, the exit code is 0, and
  `.removed/n3.json` has `"changes":60`. The new folder had the old one's inode number.
- A record that's corrected in place during the run is also removed by the old plan, even if it now
  shows a change.

**4. A restored build counts twice if its record lists the tests in another order.** Make n1 to n9,
with `io` going pass, pass, pass, fail, pass, pass, fail, fail, fail, and with
`"zip":"pass","cli":"pass"` before it in each record. Then:

    cp -r b/n5 saved; nightlies thin b --budget 0B
    cp -r saved b/n5; python3 -m json.tool --sort-keys saved/build.json > b/n5/build.json
    nightlies thin b --budget 0B

- Right: n3 and n4 stay, around the first flip of the break, as they do if the keys aren't sorted.
  It's the same JSON value, and NOTES.md says that a restored build with the same record counts
  once.
- Seen: n3 and n4 are removed.

### For the owner to decide
These follow from README.md or NOTES.md, but could hurt. I saw each one, and only the last three
come with a message about it.
- **Renaming a build can lose others,** despite rule 9, since its results count twice. In bug 4's
  history, `thin --budget 1G`, `mv b/n5 b/n5-good` and `thin --budget 0B` remove n3 and n4.
- **So can reusing a name between two runs.** Replacing the middle build of a three-night break with
  a new one of that name lost all four builds around the break and the fix.
- **A test suite that stops early for three nights drops the tests that it didn't reach.** When one
  came back failing, its last good build was gone.
- **A count of changes that falls,** as after a forced push, makes tonight's build look old. It was
  removed at once, even with `--recent 1`.
- **A stand-in is shown like the real side of a change.** After a late build, one that's 25 changes
  earlier is called "before io broke".
- **Raising a test's number** removed the builds around a past real break on the next run.
- **Links that aren't seen.** With `site/old -> ../pins` and `pins/v1 -> ../b/n3`, `--links site`
  doesn't protect n3. Nor does a link that's made in `b`, without `flock`, while `site` is searched.
- **Any folder named `.removing-…` is deleted** by `thin`, and `plan` doesn't show it.
- **Recent builds that don't fit are removed,** with a warning but exit code 0 (question 6).
- **A record that's filled with zeros,** as a power cut can leave it, stops all thinning.
- **A `--links` path spelled `b/n2/../n3/site`** lets n2 go, and then stops the next run.

## 2027-01-08, a second look, of 596cc7e
The code is as it was above, so I tried what that review didn't. These showed no bug:
- `tests` and the protected builds against a model of my own, after each of 2,482 thinnings, with
  two branches, two platforms, skips, and a flaky.txt with odd patterns and CRLF.
- Spacing of a year's builds on up to 30 platforms that each miss some nights. It was never worse
  than the best choice among the builds that have every platform.
- 954 runs in which `strace` failed one system call, as on a full or faulty disk. The next run ended
  as if nothing had happened, except once, where a denied link in a build was ignored, as NOTES.md
  says. Also unreadable and read-only folders, with root's override of permissions dropped.
- Empty paths, `-`, paths with `..`, the largest numbers, repeated JSON keys, control characters,
  and pipes, sockets and odd names inside a build.
- 29,200 builds, 1,000 branches, and a million test names. None took over 6 seconds.

I didn't try mounts or a disk that's really full. The inputs use `mk` from above.

### Bugs, worst first
**5. A linked build is deleted if its link, or a folder above the link, is renamed during a run.**

    mkdir -p site/docs site/rc; (cd site/docs; seq 300000 | xargs touch)
    for n in 1 2 3 4 5; do mk b/n$n ${n}0 pass; done
    ln -s ../../b/n2 site/rc/download
    (sleep 0.1; mv site/rc site/v1) &
    nightlies thin b --budget 330K --links site

- Right: n2 stays, or the run stops (SPEC.md, rule 2). NOTES.md only excuses a link that's made too
  late. This one is in `site`, and leads to n2, from before the run until n2 is removed.
- Seen, three times out of three: n2 is removed, site/v1/download dangles, and the run exits with 0
  and no warning. With `flock b mv …`, n2 stays.
- Unlike in bug 2, nothing happens to the builds' folder.

**6. Correcting a restored build's record brings its old results back, which can hide a break.**

    n=0; for io in pass pass pass fail pass fail pass pass pass; do
      n=$((n + 1)); mk b/n$n ${n}0 $io
    done
    cp -r b saved; nightlies thin b --budget 250K
    cp -r saved/* b; nightlies thin b --budget 1G
    sed -i s/pass/fail/ b/n5/build.json
    nightlies thin b --budget 650K

- Right: n3, n4, n6 and n7 stay, since `io` now fails three times in a row (rule 1). `thin` has seen
  n5 back, and README.md says that a corrected record counts at once, in place of the old.
- Seen: n4 and n6, the first and the last to fail, are removed, with exit code 0 and no warning.
  Just before that, `tests` says "No test holds a build".
- All four stay if the builds were never removed, or if they were deleted by hand and then restored.
  Unlike in bug 4, the records are restored byte for byte.

### For the owner to decide
I saw each of these. README.md and NOTES.md allow them or don't say, but they could hurt.
- **Moving to a new disk with `mv b/* new/` loses protected builds,** since `.removed` stays behind.
  The next `thin` removed three of the four builds around a past break and fix, with no warning.
- **One oversized night removes all the spacing for good** (rule 3). A core dump in the newest build
  took a folder from 11 builds to 2, and the excess was only reported afterward.
- **A working copy counts as another night.** In bug 4's history, `cp -r b/n5 b/n5-debug` loses n3
  and n4.
- **A platform whose gap costs too much to narrow loosens another's spacing** (rule 4). With 366
  Linux builds, 10 changes apart, and room for 25, the largest gap is 160. Add three Windows builds
  of 4 MiB, at the ends and the middle, and room for two. Linux still keeps 25, but its gap is 210.
- **With hard links,** spacing fell short of the best in 19 of 300 folders of 12 builds, at worst
  with a gap of 30 where 20 would fit.
- **If each build links to the one before, nothing is ever removed.** With 365 builds of 500 files,
  most of them links to the previous night's, a plan also took 71 seconds and 1.1 GB.
- **Tonight's build is the first to go if its `platforms` is still empty,** as when a script writes
  the record first and adds the results later.
- **Builds inside a build go with it,** even one that a link beside it names.
- **A run waits for its lock silently, with no limit.** So `flock b nightlies thin b …` hangs. A
  `plan` whose output wasn't being read also kept its lock, with a report of 1.3 MB.
- **A stray `.removed/._n3.json`,** as a copy by way of a Mac can leave, stops all thinning with 2.
