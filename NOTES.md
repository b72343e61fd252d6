# Notes

## Rules that must always hold
1. However often I thin, I never lose the build before or the build after a lasting change in a
   test that stayed listed and kept its number, however long it was skipped. Deleting or moving a
   build that `thin` has seen loses no other such build. A `latest` copy counts as a night in
   judging a change.
2. A build that a link names, or that holds a `--links` folder, is never removed, and moving the
   builds' folder during a run doesn't change that.
3. What's kept fits my budget. If the protected builds alone don't, they all stay, nothing else
   does, and I'm told by how much they're over.
4. No build is removed that there was room for. The room goes first to the builds that `--recent`
   asks for, which doesn't protect them. What's left goes to making the largest gap small, for each
   platform separately.
5. Nothing of mine is ever deleted but the builds chosen for removal, each by a plan that was made
   for the record that it has then. `plan` and `tests` change nothing, and a flaky.txt that can't be
   understood removes nothing.
6. Whenever a run is cut short, every build that I can still see is whole, and the next run
   finishes the job, even on a full disk.
7. A test that has been dropped, with its results settled, doesn't hold a build just for being its
   last. Nights with no tests never drop a test.
8. A folder with an incomplete record is never touched, and never stops thinning.
9. Each test protects exactly what it would with `--lasting` set to its own number, whatever other
   tests have.
10. `tests` agrees with `plan` on what's protected, and each size is exact.
11. A restored build counts once, by its latest record.

## Other rules
**Records**
- A folder that can't be read stops the run before it removes anything, since it could hide a change
  or a link. A `lost+found` outside the builds is passed over if it's denied, and so is anything in
  a build's mounted folder, which may be a /proc.
- A record is incomplete if it's the start of some JSON, apart from a last newline, whatever it says
  so far. One that's padded with zero bytes is damaged, and so is an incomplete one in `.removed` or
  `.removing-NAME`. Any file in `.removed` that's named like a record is read as one.
- A folder with an incomplete record is searched for links by the same rules as a build.
- A result is `pass`, `fail` or `skip`. Fields that README.md doesn't name are ignored. So they
  never make two records differ, whereas a `skip` in place of a missing test does.
- Names that differ only in leading zeros are ordered as text, so `n09` comes before `n9`. Dates and
  file times are never used, so a build that arrives late takes its place by its changes and name.
- A build with no platforms helps with no gap, so it stays only if it's linked or there's room. One
  that has a platform with no tests can be the latest there, or an end, and narrows a gap.

**Remembering**
- A build's copy is `.remembered/NAME/latest.json`, without the fields that are ignored. It's
  deleted when `thin` removes the build, whose own record is then in `.removed`. On a full or faulty
  disk it may be left behind, and until the next `thin`, a new build with that name looks like a
  correction.
- When `thin` finds no folder of that name, the copy becomes `gone-N.json`, for the Nth build to
  have the name, and a later build doesn't replace it. If the same build comes back, it's the latest
  again.
- A folder whose record is missing or incomplete keeps its latest copy, which a new record replaces.
- The records of builds that had the same name count oldest first, and a second copy of one doesn't
  count. Later ones are saved as `.removed/NAME.json.2` and so on.
- A build has been seen back if its latest copy is the same as the record of one that's gone, and
  there's no `.removing-NAME`. When it's corrected, that copy becomes `corrected-N.json`. The old
  record stays in `.removed`, but doesn't count unless a build with that name has it again.
- If a corrected build is removed, and then restored from a backup that's older than the correction,
  the name has been reused, and both records count. To count it once, restore the corrected record
  from `.removed` with it.
- A damaged latest copy is made again if its build is there. Any other damaged copy stops the run,
  and so does one that can't be read, if a build that's gone had its name.
- A corrected build isn't removed while its old copy can't be replaced or deleted. That's reported.
- A run that exits with 2 remembers nothing.

**Changes in results**
- Each test is judged separately on each platform of each branch. The latest builds are those of
  that platform and branch, including any that are gone. That goes for whether the test is still
  listed, and for whether the latest build has a result for it.
- A skipped or missing test has no result. So adding or dropping a test isn't a change, and one that
  has only ever been skipped protects nothing.
- A test's first result counts as one that has lasted.
- If a test wavers on its way to a new result, both the first flip and the last are kept.
- If a side of a change is already gone, as when a build arrives late or a dropped test comes back
  changed, the nearest remaining build that ran the test is kept instead, and is shown as that side.
- A test that's dropped while it's unsettled stays unsettled, and its builds stay protected. Until
  it's dropped, the last build to run it is shown with both reasons.
- A dropped test is listed again as soon as a build names it, even with `skip`.

**flaky.txt and the table of tests**
- A number is written in digits alone. One that's too large for `--lasting` makes a bad line, and is
  refused for `--recent` too.
- A line that isn't UTF-8 is bad, unless it's a comment. A byte order mark is ignored. Only the
  first bad line is named.
- A comment may be indented, but a `#` later in a line is part of the name. So are the spaces inside
  a test's name. A space in a platform's name can only be matched by `*`.
- A flaky.txt that's a folder, a pipe or a device counts as one that can't be read. `--flaky` may
  name a pipe or /dev/null.
- A line gets no warning if any record lists a matching test on a matching platform, even as
  skipped, even if its build is gone, and even if a later line wins.
- `flips` and `lasted` include a branch on which the test protects nothing, so long as that branch
  has a build on the platform.

**Recent builds**
- If room is short, the branches take turns in order of name, and a protected build uses up its
  turn. A build that doesn't fit is passed over but counts toward N, and an older one of the N may
  still stay.

**Links**
- Any symbolic link counts, at any depth, even in a mounted folder, and even if it dangles inside
  the build. Only those in a build that an earlier run began to remove don't. A hard link protects
  nothing, and only affects how space is counted.
- A link in one build protects another, even in the run that removes the first. It's ignored from
  the point where it can't be followed, whereas any other link that's denied, or that has a name
  too long to look up, stops the run.
- A `--links` path protects a build that has a link on its way, as when `b/n3/site` leads elsewhere.
  It doesn't protect one that it just goes into and back out of, like n2 in `b/n2/../n3/site`. Once
  n2 is gone, that spelling stops the run.
- Links outside the builds are read just before the choice is made, and one that's made after that
  is too late. One that's deleted or switched during a run may still protect its build in that run.

**Space and gaps**
- The budget covers the builds alone, and not other files or mounts.
- A gap is the difference between two kept builds' counts of changes. One that no build would
  narrow can't be helped, so it doesn't loosen the spacing elsewhere. A rebuild of the source at
  either end doesn't narrow it. One that only costs too much to narrow can loosen the spacing on
  other platforms.
- An abandoned branch keeps its oldest and newest builds until someone deletes them.

**Removal**
- A build whose name is over 245 bytes has no room for `.removing-` before it, and so can't be
  removed.
- A build goes with all that's in it, even another build that's inside it.
- A record that's cut off, damaged or deleted during a run counts as changed. A change is only
  reported if the build was to be removed.
- Read-only folders in a build are made writable so that they can be removed.
- A build that can't be removed is reported, and doesn't stop the rest. The gaps shown are the
  plan's.
- If `.removed` is a mount, no record can move there. Each stays in its emptied `.removing-NAME`,
  where it still counts, and the removal is reported as failed.
- A Btrfs subvolume counts as a mount. A single file that's mounted doesn't, so it doesn't protect
  its build, whose removal then fails at that file.
