# Notes

## Open questions about the spec
SPEC.md is a brief, so these were decided here. Where two readings were possible, the one that
removes less was taken.

1. **Are the two ends protected?** Here the oldest and the newest build of each platform of each
   branch are, though SPEC.md doesn't list them. A gap needs a build on both sides, and the newest
   build is one side of any change that tomorrow brings. So they can add to an excess, and an
   abandoned branch keeps its ends until someone deletes them.
2. **When has a change lasted?** Here, when the new result is seen in three builds in a row, which
   `--lasting` and flaky.txt change. A change too recent to judge is protected until it can be
   judged.
3. **What is the budget?** Here it's disk space, and not a number of builds.
4. **What is the "count of source changes"?** Here it's the branch's running total, such as
   `git rev-list --count` prints, and not the number since the night before.
5. **What is "a link"?** Here it's a symbolic link. A hard link only affects how space is counted.
6. **What if the builds that `--recent` asks for don't fit the budget?** It was specified to keep
   them, but they aren't protected, and rule 3 lets only protected builds exceed the budget. Here
   rule 3 wins, though that removes more: those that fit stay, the newest first, and the rest go,
   with a warning and no change to the exit code. The other choices are to exceed the budget, or to
   stop and remove nothing. Either could leave the disk full.
7. **What if a corrected build is removed, and then restored from a backup that's older than the
   correction?** Its record isn't the one that was removed, so here the name has been reused, and
   both records count. To count it once, restore the corrected record from `.removed` with it.

## Rules that must always hold
1. However often I thin, I never lose the build before or the build after a lasting change in a
   test that stayed listed and kept its number, however long it was skipped. A `latest` copy counts
   as a night in judging that.
2. A build that a link names, or that holds a `--links` folder, is never removed, and moving the
   builds' folder during a run doesn't change that.
3. What's kept fits my budget. If the protected builds alone don't, they all stay, nothing else
   does, and I'm told by how much they're over.
4. No build is removed that there was room for. The room goes first to the builds that `--recent`
   asks for, and what's left goes to making the largest gap small, for each platform separately.
5. Nothing of mine but the builds chosen for removal is ever deleted, and `plan` and `tests` change
   nothing.
6. Whenever a run is cut short, every build that I can still see is whole, and the next run
   finishes the job, even on a full disk.
7. A test that has been dropped, with its results settled, doesn't hold a build just for being its
   last.
8. Nights with no tests never drop a test.
9. If I delete or move a build that `thin` has seen, I lose no other build beside a lasting change.
10. A folder with an incomplete record is never touched, and never stops thinning.
11. Each test protects exactly what it would with `--lasting` set to its own number, whatever other
    tests have.
12. `tests` agrees with `plan` on what's protected, and each size is exact.
13. A flaky.txt that can't be understood removes nothing.
14. `--recent` never changes which builds are protected.
15. A restored build counts once, by its latest record.
16. No build is removed by a plan that was made for another record of it.

## Other rules
**Records**
- A record that's damaged, or a folder that can't be read, stops the run before it removes anything,
  since it could hide a change or a link. A `lost+found` outside the builds is passed over if it's
  denied, and so is anything in a build's mounted folder, which may be a /proc.
- A record is incomplete if it's the start of some JSON, apart from a last newline, whatever it says
  so far. One that's padded with zero bytes is damaged, and so is an incomplete one in `.removed` or
  `.removing-NAME`.
- A folder with an incomplete record is searched for links as a build is, so a stale link or a mount
  in it doesn't stop the run. A folder in it that can't be read still does, since it could hide a
  link.
- A record that's cut off, damaged or deleted during a run counts as changed. A change is only
  reported if the build was to be removed.
- A result is `pass`, `fail` or `skip`. Fields that README.md doesn't name are ignored. So they
  never make two records differ, whereas a `skip` in place of a missing test does.
- Names that differ only in leading zeros are ordered as text, so `n09` comes before `n9`. Dates and
  file times are never used.
- A build that arrives late takes its place by its changes and name. If it shows a change beside a
  build that's already gone, the nearest one that's left is kept instead.
- A build with no platforms helps with no gap, so it stays only if it's linked or there's room.
- A removed build's name may be used again. Both records count, the older one first, and the later
  ones are saved as `.removed/NAME.json.2` and so on. A restored build, with the same name and the
  same record, counts once, and so does a second copy of a record.

**Remembering**
- A build's copy is `.remembered/NAME/latest.json`, without the fields that are ignored. It's
  deleted when `thin` removes the build, whose own record is then in `.removed`.
- When `thin` finds no folder of that name, the copy becomes `gone-N.json`, for the Nth build to
  have the name, and a later build doesn't replace it. If the same build comes back, it's the latest
  again.
- A folder whose record is missing or incomplete keeps its latest copy, which a new record replaces.
- A build has been seen back if its latest copy is the same as the record of one that's gone, and
  there's no `.removing-NAME`. When it's corrected, that copy becomes `corrected-N.json`. The old
  record stays in `.removed`, but doesn't count unless a build with that name has it again.
- On a full or faulty disk, a removed build's latest copy may be left behind. Until the next `thin`,
  a new build with that name then looks like a correction.
- A damaged latest copy is made again if its build is there. Any other damaged copy stops the run,
  and so does one that can't be read, if a build that's gone had its name.
- A corrected build isn't removed while its old copy can't be replaced or deleted. That's reported.
- A run that exits with 2 remembers nothing.

**Changes in results**
- Each test is judged separately on each platform of each branch.
- A skipped or missing test has no result, so adding or dropping a test isn't a change.
- A test's first result counts as one that has lasted.
- If a test wavers on its way to a new result, both the first flip and the last are kept.
- A test that's dropped while it's unsettled stays unsettled, and its builds stay protected.
- The latest builds are those of the test's own platform and branch, and removed ones count. That
  goes for whether it's still listed, and for whether the latest build has a result for it.
- A build with no tests on a platform is still the latest there, or an end, and still narrows a gap.
- A test that has only ever been skipped protects nothing.
- A dropped test is listed again as soon as a build names it, even with `skip`. If it comes back
  changed after its last build has gone, the nearest one that ran it is kept instead.
- The last build to run an unsettled test is shown with both reasons.

**flaky.txt**
- A number is written in digits alone, and one that's too large for `--lasting` makes a bad line.
- A line that isn't UTF-8 is bad, unless it's a comment. A byte order mark is ignored.
- A comment may be indented, but a `#` later in a line is part of the name. So are the spaces inside
  a test's name. A space in a platform's name can only be matched by `*`.
- Only the first bad line is named.
- A flaky.txt that's a folder, a pipe or a device counts as one that can't be read. `--flaky` may
  name a pipe or /dev/null.
- If flaky.txt is a link into a build, it protects that build as any link does.
- A line gets no warning if any record lists a matching test on a matching platform, even as
  skipped, even if its build is gone, and even if a later line wins.

**What each test costs**
- `flips` and `lasted` include a branch on which the test protects nothing, so long as that branch
  has a build on the platform.

**Recent builds**
- If room is short, the branches take turns, in order of name: each one's newest build, then each
  one's second newest, and so on. A protected build uses up its turn.
- A recent build that doesn't fit still counts toward N in that run. It's passed over, and an older
  one of the N may still stay.
- An N that's too large for `--lasting` is refused for `--recent` too.

**Links**
- A link counts at any depth, even in a mounted folder, and even if it dangles inside the build.
  Only those in a build that an earlier run began to remove don't.
- A link in one build protects another, even in the run that removes the first. It's ignored from
  the point where it can't be followed, whereas any other link that's denied, or that has a name
  too long to look up, stops the run.
- A `--links` path protects a build that has a link on its way, as when `b/n3/site` leads elsewhere.
  It doesn't protect one that it just goes into and back out of, like n2 in `b/n2/../n3/site`. Once
  n2 is gone, that spelling stops the run.
- Links outside the builds are read just before the choice is made, and one that's made after that
  is too late. One that's deleted or switched during a run may still protect its build in that run.
- `plan` and `tests` stop with 2 if the builds' folder has moved, as `thin` does.

**Space and gaps**
- The budget covers the builds alone: not other files, mounts, or the records in `.removed` and
  `.remembered`.
- A gap is the difference between two kept builds' counts of changes. One that no build would
  narrow can't be helped, so it doesn't loosen the spacing elsewhere. A rebuild of the source at
  either end doesn't narrow it.

**Removal**
- A build is renamed to `.removing-NAME` first, and `thin` empties any folder with such a name.
- Its record is compared with the plan's just before that rename and just after, and if it has
  changed, the build gets its name back. If the run is killed right then, or reports that it
  couldn't give the name back, the next run erases the build unless it's renamed by hand.
- A build whose name is over 245 bytes has no room for that prefix, and so can't be removed.
- Read-only folders in a build are made writable so that they can be removed.
- A build that can't be removed is reported, and doesn't stop the rest. The gaps shown are the
  plan's.
- If `.removed` is a mount, no record can move there. Each stays in its emptied `.removing-NAME`,
  where it still counts, and the removal is reported as failed.
- A Btrfs subvolume counts as a mount. A single file that's mounted doesn't, so it doesn't protect
  its build, whose removal then fails at that file.
