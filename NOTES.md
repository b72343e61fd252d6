# Notes

## Open questions about the spec
SPEC.md is a brief, so these were decided here. Where two readings were possible, the one that
removes less was taken.

1. **Are the two ends protected?** Here the oldest and the newest build of each platform of each
   branch are, though SPEC.md doesn't list them. A gap needs a build on both sides, and the newest
   build is one side of any change that tomorrow brings. So they can add to an excess, and an
   abandoned branch keeps its ends until someone deletes them.
2. **When has a change lasted?** Here, when the new result is seen in three builds in a row, which
   `--lasting` changes. A change too recent to judge is protected until it can be judged.
3. **What is the budget?** Here it's disk space, and not a number of builds.
4. **What is the "count of source changes"?** Here it's the branch's running total, such as
   `git rev-list --count` prints, and not the number since the night before.
5. **What is "a link"?** Here it's a symbolic link. A hard link only affects how space is counted.

## Rules that must always hold
1. I never lose the build before or the build after a lasting change in a test's result, however
   often I thin the folder.
2. A build that a link names is never removed.
3. What's kept fits my budget. If the protected builds alone don't, they all stay, nothing else
   does, and I'm told by how much they're over.
4. No build is removed that there was room for, and the room goes to making the largest gap small,
   for each platform separately.
5. Nothing but the builds chosen for removal is ever deleted, and a plan changes nothing.
6. Whenever a run is cut short, every build that I can still see is whole, and the next run
   finishes the job, even on a full disk.
