# halfway

An updater for Linux machines on which several programs each start from their own release link. It
flips the links one at a time, in an order where every halfway combination works, and goes through
bridging releases when it has to. If there's no such order, it changes nothing and says why.

## Try it

`stet build` writes the program to tmp/main. Then, from this folder:

```sh
halfway=$PWD/tmp/main demo=$PWD/demo
cd "$(mktemp -d)"
"$demo/make-catalog.sh" "$halfway"

"$halfway" init   -b bench -c catalog camera=1 planning=1 radar=1
"$halfway" update -b bench -c catalog camera=2 planning=3 radar=3         # is blocked
"$halfway" update -b bench -c catalog camera=2 planning=2 radar=2-faulty  # fails, and goes home
"$halfway" update -b bench -c catalog camera=2 planning=2 radar=2         # crosses a bridge
bench/current/camera/bin/run
```

The first update prints:

    no safe sequence leads to camera=2 planning=3 radar=3
      the closest that the links can get is camera=2 planning=1.5 radar=1
      planning=3 is blocked: planning=3 accepts tracks v3, but radar=1 speaks v1
      radar=3 is blocked: planning=1.5 accepts tracks v1 or v2, but radar=3 speaks v3

The last begins:

    4 flips to camera=2 planning=2 radar=2
      1. planning: 1 -> 1.5 (bridge)
      2. camera: 1 -> 2
      3. radar: 1 -> 2
      4. planning: 1.5 -> 2

## Releases

A catalog has a folder for each release, such as `catalog/planning/1.5`. In it, `release.json` lists
the versions of each message that the release speaks and accepts:

```json
{
  "speaks": {"trigger": [1, 2]},
  "accepts": {"objects": [1, 2], "tracks": [1, 2]},
  "self_test": "bin/check"
}
```

Releases are **compatible** if each message that one accepts is spoken by another, and every other
release that speaks it has a version in common with the listener.

A release is **complete** if it matches the checksums that `halfway seal` saved in its `seal.json`.
Plans leave out one that doesn't. A seal isn't a signature, so use only a catalog that you trust.

The **self-test** is optional, and passes by exiting with 0 and leaving the linked releases
complete. It runs in the bench's folder, after its release's flip and before the next.
`--test-timeout 90s` gives it a time limit. If it fails, the updater plans onward without that
release, or else back **home**, to the links that it began with. To try a failed release again while
that update is unfinished, name it in a new `update`.

A self-test has no input and **no terminal,** even if you type the update in one, so it gets the
same verdict as from a script. You still see its output, and Ctrl-C or the time limit ends it.

The bench remembers a self-test that failed or never finished, until it passes. While that release
is linked, `status` says so and exits with 5. What's remembered from `init` or an ended update holds
up no flip, since updating another component may be the cure. Those tests are run again on reaching
the target or home, or by `resume` if no update is unfinished. If one fails, the links stay, the
update ends, and the exit code is 5.

Before its first flip, an update checks that home is complete and compatible, and repairs it from
the catalog. If it can't, there would be no way back, so it refuses anything but a single flip that
mends the links. To keep your edit to a linked release, `seal` its folder in `BENCH/releases`.
That also seals any log that the program keeps there, which can strand a later update.

A copy that's replaced is moved to `BENCH/replaced`, with its edits and any files that a program
kept in it, and a warning says where. Nothing in `BENCH/replaced` is used or removed, so clear it
when you need the space.

If the two copies have the same seal, a program's **own files** also stay at their paths, with their
contents and modes. Those are the files, folders and links that the seal doesn't list, unless a
sealed entry is in the way. If the bench's seal is lost or differs, the new copy has only the sealed
files, and the program starts without its own until you move them back.

A program that's running when its linked release is replaced has to be **restarted**. A hook does
that at once, and without one a warning tells you to. Until then, a program that works in its
release's folder is still in the old copy, so **the files that it saves go to `BENCH/replaced`.**
Move back any that you want before you clear that.

If a linked release's seal is lost, the catalog's copy only **stands in** for it if that's known to
be compatible with every other link. Otherwise the release isn't available. If several have lost
their seals, the catalog needs a complete copy of each, and those are judged together. Nothing says
whether they fit the programs that they replace, so the links and the running programs may be
incompatible until the last has been replaced and restarted.

## Restarts

A bench may have a **hook**, a shell command line that restarts one program. `update`, `resume` and
`rollback` run it after every flip, before any self-test or further flip, so the running programs
cross the same bridges as the links. Without one, only the links change.

This goes on from the demo above, whose programs keep running if they're given `--stay`. Each holds
a lock, so that the hook can tell when the old one has gone:

```sh
restart='set -e
  mkdir -p run
  exec 9> "run/$COMPONENT.lock"
  flock -n 9 || { kill "$(cat "run/$COMPONENT.pid")"; flock 9; }
  : > "run/$COMPONENT.log"
  "current/$COMPONENT/bin/run" --stay >> "run/$COMPONENT.log" 2>&1 &
  echo $! > "run/$COMPONENT.pid"
  until grep -qxF "$COMPONENT $RELEASE" "run/$COMPONENT.log"; do kill -0 $!; sleep 0.1; done'

# Saving a hook starts nothing, so start the programs by hand.
for name in camera planning radar; do (cd bench && COMPONENT=$name RELEASE=2 sh -c "$restart"); done
"$halfway" hook   -b bench "$restart"
"$halfway" update -b bench -c catalog camera=1 planning=1 radar=1 --test-timeout 30s
cat bench/run/*.log  # camera 1, planning 1 and radar 1
```

To stop them, run `kill $(cat bench/run/*.pid)`.

The hook runs under `/bin/sh` in the bench's folder, with COMPONENT and RELEASE in its environment
and no input. It should exit with 0 only once the new program has replaced the old. What it leaves
running outlives the updater, and shares its output unless that's sent elsewhere, as it is above.
Whatever reads that output through a pipe would otherwise wait for those programs to end. A hook
that outlasts `--test-timeout`, or whose updater is killed, is ended with all that it started.

A component is **owed a restart** from its flip until the hook succeeds, even across kills and power
cuts. Meanwhile no other is flipped or restarted, no self-test runs, and `status` says so and exits
with 5. The next run does that restart first, unless its first flip is of the same component and no
other link needs a repair.

If the restart for an onward flip fails, the link flips back to the release that it left, which is
restarted and owed its self-test again. The failed release is ruled out as by a failed self-test. If
a restart fails after a flip back or on the way home, or no flip may return, the run stops with exit
code 5 and the restart stays owed. Mend the cause or replace the hook, and then `resume`.

A component is also owed a restart when any command but `init` replaces its linked release, as in a
repair. The `restarted` line follows its `staged` or `restored` line, and several are replaced and
restarted one at a time. If that restart fails, nothing flips back or is ruled out, it stays owed,
and the exit code is 5. Give `resume` the catalog then, as there may be more to stage.

## Clearing old releases

Every release that has been staged stays in `BENCH/releases` until you run `halfway prune -b BENCH`,
which removes those that aren't linked. A later update stages one from the catalog again.

**First save any files that you want from an old release,** as it goes whole, with all that a
program kept in it. **And restart any program that you started from one by hand,** since `prune`
can't tell that it's still running.

    removed camera=1
    removed planning=1
    removed planning=1.5
    removed radar=1
    pruned 4 releases

While an update is unfinished, it keeps the releases that the update may need to go onward or home,
and names them on standard error. Run it again once the update has ended. It leaves
`BENCH/replaced` alone, and anything in `BENCH/releases` that isn't a release's folder. If a release
can't be removed, that's named on standard error, the others still go, and the exit code is 1. After
that or a kill, run it again to finish the job.

If a link in `BENCH/current` reaches its release through another symbolic link, such as
`releases/radar/latest`, `prune` names the component, removes nothing and exits with 1. Point the
link straight at the release's folder first.

## Commands

| Command | What it does |
|-|-|
| `seal FOLDER` | Records a finished release's contents |
| `init -b BENCH -c CATALOG COMPONENT=RELEASE...` | Makes the first links, at `BENCH/current/COMPONENT` |
| `plan -b BENCH -c CATALOG COMPONENT=RELEASE...` | Prints an update's flips, and changes nothing |
| `update -b BENCH -c CATALOG COMPONENT=RELEASE...` | Stages the whole route in `BENCH/releases`, then flips |
| `resume -b BENCH [-c CATALOG]` | Carries on from the links that it finds, onward or else home. It's safe to run at every boot |
| `rollback -b BENCH [-c CATALOG]` | Takes an unfinished update home |
| `status -b BENCH` | Checks the linked releases, and reports an owed restart, failed or owed self-tests and an unfinished update |
| `prune -b BENCH` | Removes the staged releases that aren't linked, unless an unfinished update may need them |
| `hook -b BENCH [COMMAND]` | Saves the restart hook, or else prints it. A bench with none can't get one while an update is unfinished |
| `hook -b BENCH --clear` | Removes the hook, and forgets any owed restart |

If their catalog can't be opened, `resume` and `rollback` name it in a warning, and go on as they do
without `-c`. The other commands exit with 1.

| Exit code | Meaning |
|-|-|
| 0 | Done |
| 1 | An error, such as a full disk or a release that can't be pruned. An update that it cut short can be resumed or rolled back |
| 2 | A wrong command line, a release that can't be sealed, a refused hook, or nothing to roll back |
| 3 | There's no safe sequence, or no way home from it, and nothing has changed |
| 4 | The update went home |
| 5 | The bench needs attention: it's stuck halfway, a restart is still owed, a linked release failed its self-test, or `status` found a problem |

## Limits

- A damaged release in a read-only folder can't be repaired without root's rights, and each try
  leaves a copy in `BENCH/replaced`. An unreadable sealed file is an error, and isn't repaired.
- The updater runs as two processes. If both get SIGKILL, what a hook started lives on. A pager in a
  hook can wait for a key.
- `status` and `resume` exit with 0 if `BENCH/current` is empty.
- `seal` on the bench also seals a program's log, which can strand a later update. `seal` silently
  skips names such as `.partial-tree-of-x`.
- Staging drops files' times and capabilities, and the top folder's mode. So a release with a sealed
  `__pycache__` can fail its self-test.
- A repair resets the owners and modes of sealed folders, and copies sparse files in full.
- A self-test that logs through `>(tee …)` fails for leaving a process running.
- Large catalogs take much time and memory. Planning can take 2 s and 80 MB for five components with
  ten releases each, but 45 s and 1 GB for eight with six each.

## How sure it is

The proofs are about what the program decides from what it has read. Reading the links, the bench's
records and the manifests is only tested, as is comparing a release with its seal. So is what gets
written to the disk, such as which link a flip replaces. An error can stop a command at any point
with exit code 1, and no proof says that errors are rare.

**Proved:**
- **Routes.** A route begins at the links, and ends at the target or at home. Each flip changes one
  component. The linked releases' manifests are compatible after `init` and after every flip, even
  a flip back or one on the way home.
- **Stand-ins.** A run only counts the catalog's copy as a linked release that it found unsealed if
  the manifests of all the links are then known and compatible. The repair itself is only tested.
- **No route is missed.** "No safe sequence" means that there's none through the complete releases
  that it found. Going onward, it also leaves out those that have failed, and uses no bridge if none
  is needed. Finding the releases in the catalog and on the bench is only tested.
- **Blockers.** With "no safe sequence", it prints at least one conflict, or a release that's ruled
  out. Each conflict is true of the goal, or of a flip toward it from a lineup that can be reached.
  The wording is only tested.
- **Blocked means unchanged.** A blocked `init`, `update` or `rollback` has written no file and run
  no program. `plan` and `status` only read.
- **The way home.** A route of two or more flips only leaves home if it can be retraced from every
  step, through releases that were found complete. They're staged, and recorded along with home,
  before the first flip. This doesn't cover the single flip that mends a broken bench, releases that
  are damaged after the first flip, or a link whose repair is waiting for a restart that has failed.
- **Recovery.** Recovery plans onward or else home. It only gives up if there's no route home, a
  self-test has failed at the end of a route, or its latest restart has failed. That a failed update
  goes on to recovery at all is only tested.
- **Exit 0.** `init`, `update` and `resume` only exit with 0 if the links were last read as the
  target, and `rollback` as home. Each of those releases has passed its self-test, in this run or
  the interrupted one, unless it has none or was linked when the update began. `resume` may also
  exit with 0 if no update is unfinished, and `status` only then. None of the five exits with 0
  while a linked release's latest self-test is known to be failed or unfinished. That `status`
  notices damaged or incompatible releases is only tested.
- **Remembered tests.** A self-test is recorded as owed before it starts, and `init`'s are before
  its links appear. A test only clears its own release's record, and only by passing. That nothing
  else clears it, apart from a new `init`, is only tested.
- **A fresh try.** If a new `update` names a release that failed in the unfinished one, that release
  is allowed again, and is owed a self-test. The other failed releases stay ruled out.
- **Self-tests.** A pass means that the release's own program exited with 0, and that the linked
  releases were then found complete, apart from any that was already known to be damaged. In a
  terminal, it's a helper that exited with 0, which it only does if its test did. That it's given
  the right test is only tested. Going onward, no flip is made while the update owes a test, except
  of a component that's owed a restart.
- **Restarts.** With a hook, a restart is recorded before its flip, and stays in the record until
  the hook has exited with 0 for that component. Until then, no other is flipped or restarted, no
  self-test runs, and the update doesn't end. That includes a restart that the run found owed. So
  `update`, `resume` and `rollback` don't exit with 0 meanwhile, and nor does `status`, as the
  update is unfinished. `init` and `plan` never run the hook. An unfinished update can't get a first
  hook.
- **Restarts after repairs.** With a hook, a repair writes its record before it replaces the linked
  copy. No flip, self-test or exit code 0 follows until the hook has exited with 0 for that release.
  A run that finds such a restart owed takes it over, and `status` doesn't exit with 0. A link that
  the route began with, or that a self-test damaged, is only replaced without such a repair by
  `init`, if its component is owed a restart already, or after a failed restart. That the last of
  those is only for the flip back is only tested.
- **Pruning.** `prune` runs no program. It removes no release that a link in `BENCH/current` names,
  and none if it found no links, or one that goes through another symbolic link. Nor does it remove
  an unfinished update's home, its target, what it has staged or what it would flip back to. Each
  path that it removes or makes writable is in the folder of the release that's going. Exit 0 means
  that each release that it listed was removed, or was judged to be linked or needed. The listing
  and that judgment are only tested, and so is the rule that no other command removes a release.

**Checked before every flip,** and it's proved that a flip can't skip this: the release still
matches its seal, and the links on disk are those that the plan expects. The checks themselves are
tested.

**Only tested:**
- That the links on disk stay complete and compatible, and can be resumed or rolled back, through
  simulated kills, power cuts and disk faults, and real kills of the built program.
- That staging makes a complete copy, that the records of an update and of the self-tests read back,
  and that a self-test which hangs or leaves a process running fails.
- That a self-test gets the same verdict and output in a real terminal as with none, and is ended
  there by Ctrl-C, a kill or its time limit.
- That a remembered failure holds up no flip and is tested just once at the end, the lines that
  `status` prints, and that recovery goes on without its catalog.
- That a repair from the same seal leaves a program its own files, through simulated kills, power
  cuts and disk faults.
- That a repair keeps the old copy, and only puts a different program under a link if it's
  compatible, with a self-test to follow.
- That an owed restart reads back after kills, power cuts and disk faults, that the running programs
  stay compatible, and that the bench gets to the target or home once the hook works.
- That a repair's record names its component and lasts until the restart, through simulated kills,
  power cuts and disk faults, and the warning on a bench with no hook.
- When a failed restart is flipped back and ruled out, when an owed one is skipped, and that `init`
  and `hook --clear` forget it.
- What the hook is given, that a finished hook's programs outlive the updater, and that one which is
  cut short is ended with all that it started. The hook in this README is run by a test too.
- That `prune` follows no symbolic link, notices one on a link's way to its release, and
  changes nothing but the old releases, through simulated kills, power cuts and disk faults, and
  real kills. Also that running it again finishes the job, that an unfinished update can still end
  afterward, and what it prints.
- That two runs at once don't mix, that routes have no needless flips, which way home is preferred,
  and the message that there would be no way home.

**Not prevented:** the hook's exit code is taken on trust, and programs that are started by hand
aren't known of. A self-test runs with the updater's rights. A linked release that it damages is
incomplete until the test ends, or after a kill until the next run. If the catalog has no copy of
what it damaged, that link can stay incomplete, or the bench be left halfway, with exit code 5. If a
running program makes or replaces a file between a repair's listing of its files and its restart,
that version may only be in `BENCH/replaced`. `prune` doesn't see that an old release is still
in use through a program's own symbolic link.
