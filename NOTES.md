# Notes

## Rules that must always hold
1. After every single flip, the linked releases are compatible with one another.
2. No link ever points to an incomplete release, even after a kill or a power cut.
3. If the catalog has a safe sequence, the updater finds one, with bridges only when it needs them.
   If it has none, nothing changes, and I'm told which requirements are in the way.
4. After a kill, a failed self-test or a failed restart, the bench can still get to the target or
   back home, once the hook works.
5. `init`, `update`, `resume`, `rollback` and `status` never exit with 0, and no update is reported
   as done, while a linked release has failed or missed its latest self-test. That holds whichever
   run the test was in, and whenever a kill came.
6. Replacing a linked release never puts a program under a link unless it's known to fit the other
   links. If several have lost their seals, the catalog's copies are judged together. A repair from
   the same seal never leaves a program without its own files, even if it's killed.
7. With a hook, a component is owed a restart from its flip, or from when any command but `init`
   replaces its linked release, until the hook succeeds, even across kills and power cuts. Meanwhile
   no other is flipped or restarted, no self-test runs, and none of the commands in rule 5 exits
   with 0. So the running programs stay as compatible as the links.
8. Programs that a finished hook leaves running outlive the updater, and neither delay it nor keep
   the bench in use. A hook that times out, or whose updater is killed, is ended with all that it
   started, unless both of the updater's processes get SIGKILL.
9. `prune` never changes a link or a linked release, leaves a working link broken or follows a
   symbolic link to remove something elsewhere, even if it's killed. Running it again finishes the
   job.

## Other rules

### Releases and catalogs
- A name has no `/`, `=`, space or ASCII control character, and doesn't begin with a dot. Catalog
  entries with other names are skipped silently, so a release can be uploaded under a hidden name.
- Links in a catalog, such as `radar/latest`, aren't followed. A link inside a release is kept, if
  it's a plain relative path (no `./`) to something in that release.
- Files that a seal doesn't list are neither copied from the catalog nor checked. Staged files get
  their sealed modes less the umask, without set-id bits. Only the owner's execute bit is checked.
- A release in the catalog that may not be read is left out, with a warning. The whole catalog can't
  be opened if its folder or a component's can't be listed, or the disk fails under its manifests.
  `resume` and `rollback` name a missing one even with nothing to do.

### Routes
- Plans may use the catalog, the linked releases, home, and what the unfinished update has staged.
  If the catalog reseals one of those last three, the bench's copy is kept, with a warning, even if
  it's damaged. Any other staged copy is replaced, and isn't used once the catalog withdraws it.
- A component that an update doesn't name ends at home, but may cross a bridge meanwhile. Between
  routes of equal length, the order of the names decides.
- No flip may return to links that are incompatible, or damaged beyond repair. From such a home,
  only a route of one flip is allowed, with a warning. If its self-test fails, the release stays
  linked, with exit code 5. An update that has already left home goes on, as does its takeover.
- The way home prefers releases that are already staged, and crosses one that has failed only if
  there's no other way.
- A failed self-test or restart rules a release out until that update ends, or until it passes a
  self-test that it's owed after a flip back or at home. A blocked plan then says that it's ruled
  out, and never that it isn't available, even in the lines that name a blocked flip.
- `update` may take over from an unfinished update, whose home it keeps. It gives a fresh try to
  each failed release that it names, before any flip if that's linked, and `plan` agrees. The other
  failures stay ruled out, and a release that has passed isn't tested again.

### Self-tests
- A release without a self-test is never owed one. A test fails if it can't start, and whatever it
  leaves running is killed. A linked release that it damages is restored at once, if the catalog
  still has it. The test has failed, even if that release then fails to restart.
- Going home, tests only run on arrival, and those that the flips owe come before the remembered
  ones. If any fails, "went home to" is still printed.
- What's remembered from `init` or an ended update holds up no flip, since another component may be
  the cure. Those tests are run on reaching the target or home. If one fails, the links stay, the
  update ends, and the exit code is 5.
- A verdict is remembered even after its release is unlinked or pruned. If a route links that
  release again, it's tested after the flip like any other, so failing there turns the update back.
- With no update unfinished, `resume` repairs the linked releases that its catalog has under the
  same seal before it runs remembered tests. One that's still incomplete isn't tested.
- In a terminal, a self-test is run by a second copy of the program, as `run-self-test`, which needs
  /proc. If standard output and standard error are both terminals, all its output goes to the first.

### Restarts
- `hook` needs a bench that has links, and a command that's more than whitespace.
- The next run does an owed restart first, unless its first flip is of the same component. The owed
  self-tests then wait for that flip and its restart. If another link needs a repair, the restart is
  tried anyway. Should it fail, the flip still goes ahead, unless that link has lost its seal.
- An owed restart stays owed if its link is changed by hand. It's then for the release that's
  linked, and has no flip back. A `resume` that finds no route at all leaves it owed, with code 5.
- A flip back, which `rollback` also makes for an onward flip's owed restart, first repairs the
  release that it returns to, which may have failed, and is owed its self-test again. It doesn't
  wait for other repairs, and judges a link whose seal is lost by the catalog's copy.
- If no flip may return, a warning says why. The release that failed to restart then stays linked
  and isn't ruled out, so that `resume` can finish the update once the hook works.

### Repairs
- A damaged copy that a route or its way back needs is replaced from the catalog, even while it's
  linked. That needs a file system that can exchange two names (NFS can't).
- If the bench's copy has lost its seal, the catalog's may be another program, so it's owed a
  self-test, and isn't available unless it's complete and meets rule 6. If several stand in, the
  links and programs may be incompatible until the last has been replaced and restarted.
- Linked releases are replaced and restarted one at a time, and wait while another component is owed
  a restart. If a restart fails, nothing flips back or is ruled out, the others stay damaged, and
  the route may not be staged yet.
- A program's own files are the entries that the seal doesn't list, unless a sealed one is in the
  way. They're carried over as hard links, so they keep their owners and modes and stay open, or
  else as copies. If one can't be carried over, nothing changes, and the exit code is 1. The old
  copy gets copies of them, but shares a set-id file, and others after a kill or with a warning.
- A repair that's killed may leave a spare copy in `BENCH/replaced`. If it's killed or fails at its
  last step, it may leave a restart owed, though it replaced nothing.

### The bench
- A command waits 2 s for a bench that's in use, and then fails. That includes `status`.
- If `restart-hook` is blank or unreadable, `self-tests.json` is damaged or `owed-restart` names no
  linked component, the commands that need it exit with 1 before any flip. `hook` can still replace
  or clear the first, and `hook --clear` removes the last. A bench with no `self-tests.json` has
  passed, unless an unfinished update says otherwise.
- `init` fixes a bench's components. To start afresh, remove `BENCH/current` and run it again, which
  also drops an unfinished update, an owed restart and the remembered verdicts, but keeps the hook.
- `prune` removes nothing, and exits with 1, if `BENCH/current` is empty or has a stray entry, if a
  link goes through another symbolic link or where it may not look, or if an unfinished update's
  record can't be used. It names what it keeps for such an update on standard error, and exits
  with 0.
- `prune` only removes releases' folders, and leaves a component's even if it's empty. If it can't
  remove a release or list a component, it names that, goes on and exits with 1, even after
  `pruned 0 releases`. A release that it leaves in part has lost its seal first, so an update stages
  it afresh and carries none of its files over.
