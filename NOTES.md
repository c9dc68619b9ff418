# Notes

## Open questions
- **Should a failed release also be left out of the lines that name a blocked flip?** After a bridge
  fails, those would say `camera=2 is blocked: planning=1.5 isn't available`. The ticket only shows
  the plain line, but this one is as false, so it's left out too.

## Rules that must always hold
1. After every single flip, the linked releases are compatible with one another.
2. No link ever points to an incomplete release, even after a kill or a power cut.
3. If the catalog has a safe sequence, the updater finds one, with bridges only when it needs them.
4. If it has none, nothing changes, and I'm told which requirements are in the way.
5. After a kill, a failed self-test or a failed restart, the bench can still get to the target or
   back home, once the hook works.
6. An update is never reported as done while a release that it linked has failed or missed its
   self-test.
7. `init`, `update`, `resume`, `rollback` and `status` never exit with 0 while a linked release's
   latest self-test has failed or is unfinished, whichever run that was in, and whenever a kill
   came.
8. A repair from the same seal never leaves a program without its own files, even if it's killed.
9. With a hook, a component is owed a restart from its flip, or from when any command but `init`
   replaces its linked release, until the hook succeeds, even across kills and power cuts. Meanwhile
   no other is flipped or restarted and no self-test runs, so the running programs stay as
   compatible as the links.
10. `init`, `update`, `resume`, `rollback` and `status` never exit with 0 while a restart is owed.
11. Programs that a finished hook leaves running outlive the updater, and neither delay it nor keep
    the bench in use. A hook that times out, or whose updater is killed, is ended with all that it
    started.
12. `prune` never changes a link or a linked release, or leaves a working link broken, even if it's
    killed. Running it again finishes the job.
13. `prune` never follows a symbolic link to remove something elsewhere.
14. Replacing a linked release never puts a program under a link unless it's known to fit the other
    links. If several have lost their seals, the catalog's copies are judged together.

## Other rules
- If the links are incompatible, or a linked release is damaged and the catalog can't replace it, no
  flip may return there. A route of just one flip may mend that, with a warning, and a longer one is
  refused until then. If that flip's self-test fails, the release stays linked, with exit code 5.
- Self-tests and the hook are trusted, and aren't kept from writing to the releases.
- The catalog is small, with a few components.
- Some other linked release has to speak each message that a release accepts. So a manifest leaves
  out messages that come from outside the bench.
- To speak two versions of a message is to send both side by side, so a listener needs just one of
  them. It needs that of every other linked release that speaks the message.
- `hook` needs a bench that has links. A command of only whitespace counts as empty.
- If `BENCH/restart-hook` is blank or can't be read, the commands that need it exit with 1 before
  any flip. `hook` can still replace or clear it.
- An owed restart stays owed if its link is changed by hand. It's then for the release that's
  linked, and has no flip back.
- When an owed restart is skipped, the owed self-tests wait until after that flip and its restart.
- Each linked release is restarted before the next is replaced. So if that restart fails, the others
  stay damaged until the next run, and the rest of the route may not be staged.
- A repair waits while another component is owed a restart, and that restart isn't skipped. If it
  fails, a first flip of that component still goes ahead, unless the damaged release has lost its
  seal. A flip back goes ahead even then, judged by the catalog's copy.
- A repair that's killed or fails at its last step may leave a restart owed, though it replaced
  nothing.
- If a release is restored after a self-test and then fails to restart, the self-test has still
  failed, and rules its own release out.
- If `BENCH/owed-restart` doesn't name a linked component, the commands that need it exit with 1
  before any flip. `hook --clear` removes it.
- If a restart fails and no flip may return, its release stays linked and isn't ruled out, so that
  `resume` can finish the update once the hook works.
- A `resume` that finds no route at all doesn't do an owed restart, and exits with 5.
- A flip back first repairs the release that it returns to. If it can't, no flip may return, and a
  warning says why.
- A flip back may return to a release that has failed, which is then owed its self-test too.
- `rollback` also flips back if an onward flip's owed restart fails, and then plans home again.
- A name has no `/`, `=`, space or ASCII control character, and doesn't begin with a dot. Catalog
  entries with other names are skipped silently, so a release can be uploaded under a hidden name.
- Links in a catalog, such as `radar/latest`, aren't followed. A link inside a release is kept, if
  it's a plain relative path (no `./`) to something in that release.
- A release in the catalog that the updater may not read is left out, with a warning.
- A catalog can't be opened if its folder or a component's can't be listed, or a disk error comes
  while its manifests are read. `resume` and `rollback` name a missing one even with nothing to do.
- A release without a self-test is never owed one.
- A verdict is still remembered after its release is unlinked or pruned, in case it's linked by
  hand.
- If a route unlinks a release whose failure is remembered and links it again, it's tested after
  that flip like any other, so failing there turns the update back.
- A bench with no `self-tests.json` counts as having passed, unless an unfinished update says
  otherwise. If that file is damaged, the commands that need it exit with 1 before any flip.
- At home, the tests that the flips owe come before the remembered ones. If any fails, "went home
  to" is still printed.
- Before `resume` runs remembered tests with no update unfinished, it repairs the linked releases
  that its catalog has under the same seal. One that's still incomplete isn't tested.
- Files that a seal doesn't list are neither copied from the catalog nor checked. Staged files get
  their sealed modes less the umask, without set-id bits. Of a mode, only the owner's execute bit is
  checked.
- A component that an update doesn't name ends where it began, but may cross a bridge meanwhile.
- Between routes of equal length, the order of the names decides.
- Plans may use the catalog, the linked releases, home, and what the unfinished update has staged.
  So a bridge that's withdrawn from the catalog isn't used by later updates.
- If one of those last three kinds is resealed in the catalog under the same name, the bench's copy
  is kept, with a warning, even if it's damaged. Any other staged copy is replaced.
- If the bench's copy has lost its seal, the catalog's may be another program. So it's owed a
  self-test. An incomplete copy in the catalog says nothing about what such a link speaks.
- A damaged copy that a route needs is replaced from the catalog, even while it's linked. That
  needs a file system that can exchange two names (NFS can't).
- A kill during a repair may leave a spare copy of the catalog's release in `BENCH/replaced`.
- A repair carries a program's own files over as hard links, so they keep their owners, and one
  that's open stays the program's. One that can't be linked is copied. If an entry can't be carried
  over at all, the repair changes nothing, and the exit code is 1.
- The old copy then gets copies of those files. A set-id file stays shared between the two, and so
  may others after a kill, or with a warning, as when the disk is full.
- A damaged linked release is also replaced before an update flips away from it, for the way back.
- An update that has left home goes on even if home is then lost, as that may be its only way out.
  So does one that takes over from it.
- A failed self-test or restart rules a release out until that update ends, or until it passes a
  self-test that it's owed after a flip back or at home. The next update may try it again.
- A self-test also fails if it can't start, or leaves a process running, which is then killed.
- In a terminal, a self-test is run by a second copy of the program, as `run-self-test`, which needs
  /proc. If standard output and standard error are both terminals, all its output goes to the first.
- A self-test fails if any linked release is incomplete afterward. That one is restored from the
  catalog at once, if the catalog still has it.
- The way home prefers releases that are already staged. It crosses one that has failed only if
  there's no other way, and runs self-tests only on arrival.
- `update` may take over from an unfinished update. It keeps that one's home, and the components
  that it doesn't name go home.
- A takeover gives a fresh try to each failed release that it names, and `plan` agrees. If one is
  linked, its test runs before any flip. The other failures stay ruled out, and `resume` retries
  none. A named release that passed in the unfinished update isn't tested again.
- `rollback` doesn't undo a finished update. For that, update to the earlier releases.
- A command waits 2 s for a bench that's in use, and then fails. That includes `status` during an
  update.
- `init` fixes a bench's components. To start afresh, remove `BENCH/current` and run it again, which
  also drops an unfinished update, an owed restart and the remembered verdicts, but keeps the hook.
- Only `prune` removes a staged release. It leaves a component's folder, even once that's empty.
- `prune` removes nothing, and exits with 1, if `BENCH/current` is empty or has a stray entry, if an
  unfinished update's record can't be used, or if it may not look where a link leads.
- `prune` keeps an unfinished update's home, its target, what it has staged and the release that a
  flip back would return to. The others go, and the exit code is 0.
- A component's folder that `prune` can't list is named like a release that can't be removed. If
  nothing else goes, the last line is `pruned 0 releases`.
- A release that can't be removed, or whose `prune` is killed, may be left in part. It loses its
  seal first, so an update stages it afresh and carries none of its files over.
