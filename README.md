# halfway

halfway updates a Linux machine, called a **bench**, on which several programs talk to one another.
Each program, or **component**, starts from its own link to a release. The links can't all change at
once, so halfway flips them one at a time, in an order where every halfway combination works. When
it has to, it goes by way of a **bridge**, which is a release that understands both old and new
messages. If there's no safe order, it changes nothing and says why.

## Run an update

Run `stet build`, which writes the program to tmp/main. Then run these lines from this folder. They
make a sample catalog of releases, and a bench that has release 1 of three components.

```sh
halfway=$PWD/tmp/main demo=$PWD/demo
cd "$(mktemp -d)"
"$demo/make-catalog.sh" "$halfway"
"$halfway" init -b bench -c catalog camera=1 planning=1 radar=1
```

To update, name the releases that you want. Use `plan` in place of `update` to see just the flips.

```sh
"$halfway" update -b bench -c catalog camera=2 planning=2 radar=2
```

halfway plans a route and stages it, by copying its releases to the bench. Then it flips each link
and runs that release's self-test.

```text
4 flips to camera=2 planning=2 radar=2
  1. planning: 1 -> 1.5 (bridge)
  2. camera: 1 -> 2
  3. radar: 1 -> 2
  4. planning: 1.5 -> 2
staged planning=1.5
staged camera=2
staged radar=2
staged planning=2
flipped to planning=1.5
planning=1.5 passed its self-test
flipped to camera=2
camera=2 passed its self-test
flipped to radar=2
radar=2 passed its self-test
flipped to planning=2
planning=2 passed its self-test
updated to camera=2 planning=2 radar=2
```

The camera now starts from `bench/current/camera/bin/run`. The catalog has no bridge to release 3,
so this next update is refused:

```sh
"$halfway" update -b bench -c catalog planning=3 radar=3
```

```text
no safe sequence leads to camera=2 planning=3 radar=3
  the closest that the links can get is camera=2 planning=2 radar=2
  planning=3 is blocked: planning=3 accepts tracks v3, but radar=2 speaks v2
  radar=3 is blocked: planning=2 accepts tracks v2, but radar=3 speaks v3
```

If a self-test fails, halfway looks for a route without that release. If there's none, it takes the
bench **home**, to the links that the update began with.

```sh
"$halfway" update -b bench -c catalog radar=2-faulty
```

That one ends with these lines:

```text
flipped to radar=2
radar=2 passed its self-test
went home to camera=2 planning=2 radar=2
```

If an update is cut short by a kill or a power cut, `resume` carries on from the links that it
finds, and `rollback` takes them home. `status` tells you whether the bench needs either.

## Make a release

A catalog has a folder for each release, such as `catalog/planning/1.5`. In it, `release.json` lists
the versions of each message that the release speaks and accepts. Leave out any message that comes
from outside the bench.

```json
{
  "speaks": {"trigger": [1, 2]},
  "accepts": {"objects": [1, 2], "tracks": [1, 2]},
  "self_test": "bin/check"
}
```

Releases are **compatible** if each message that one accepts is spoken by another, and every other
release that speaks it has a version in common with the listener.

When the folder is ready, run `halfway seal` on it to save its checksums. A release is **complete**
while it matches that seal, and plans leave out one that doesn't. A seal isn't a signature, and a
self-test runs with the updater's rights, so use only a catalog that you trust.

The **self-test** is optional. It runs in the bench's folder, with no input and no terminal, and you
see its output. It passes by exiting with 0 and leaving the linked releases complete.
`--test-timeout 90s` gives it a time limit. If a test fails or never finishes, the bench remembers
that until it passes, and `status` reports it while that release is linked.

## Restart the programs

By default, only the links change. To have the running programs cross the same bridges, give the
bench a **hook**, which is a shell command line that restarts one program. It runs after every flip,
under `/bin/sh` in the bench's folder, with no input and with COMPONENT and RELEASE set. It should
exit with 0 only once the new program has replaced the old.

This example goes on from the one above. Each program holds a lock, so that the hook can tell when
the old one has gone. Each also writes to a log, as it would otherwise share the updater's output.

```sh
restart='set -e
  mkdir -p run
  exec 9> "run/$COMPONENT.lock"
  flock -n 9 || { kill "$(cat "run/$COMPONENT.pid")"; flock 9; }
  : > "run/$COMPONENT.log"
  "current/$COMPONENT/bin/run" --stay >> "run/$COMPONENT.log" 2>&1 &
  echo $! > "run/$COMPONENT.pid"
  until grep -qxF "$COMPONENT $RELEASE" "run/$COMPONENT.log"; do kill -0 $!; sleep 0.1; done'

# Saving a hook starts nothing, so start the programs by hand.
for name in camera planning radar; do (cd bench && COMPONENT=$name RELEASE=2 sh -c "$restart"); done
"$halfway" hook   -b bench "$restart"
"$halfway" update -b bench -c catalog camera=1 planning=1 radar=1 --test-timeout 30s
cat bench/run/*.log  # camera 1, planning 1 and radar 1
```

To stop the programs, run `kill $(cat bench/run/*.pid)`.

If a new release fails to restart, its link flips back, and the update goes on as it would after a
failed self-test. If any other restart fails, the run stops with exit code 5, and that restart stays
**owed**. Mend the cause or replace the hook, and then run `resume` with the catalog.

## Look after the bench

An update **repairs** a damaged release from the catalog, even while it's linked. If it can't repair
home, there would be no way back, so it refuses anything but a single flip that mends the links. To
keep your edit to a linked release, `seal` its folder in `BENCH/releases`. Move the program's log
elsewhere first, since that would be sealed too, and its next line can strand a later update.

A repair moves the old copy to `BENCH/replaced`, which you can clear when you need the space. The
files that a program keeps in its release also stay at their paths, unless the bench's seal was lost
or differs. The hook then restarts the program, or a warning tells you to. Until that's done, the
files that it saves may go to `BENCH/replaced`, so move back any that you want.

Old releases stay in `BENCH/releases` until you run `prune`. It removes each one whole, so first
save any files that you want from it, and restart any program that you started from it by hand.

## Commands

| Command | What it does |
|-|-|
| `seal FOLDER` | Records a finished release's contents |
| `init -b BENCH -c CATALOG COMPONENT=RELEASE...` | Makes the first links, at `BENCH/current/COMPONENT` |
| `plan -b BENCH -c CATALOG COMPONENT=RELEASE...` | Prints an update's flips, and changes nothing |
| `update -b BENCH -c CATALOG COMPONENT=RELEASE...` | Stages the whole route in `BENCH/releases`, then flips |
| `resume -b BENCH [-c CATALOG]` | Carries on from the links that it finds, onward or else home. It's safe to run at every boot |
| `rollback -b BENCH [-c CATALOG]` | Takes an unfinished update home. To undo a finished one, update to the earlier releases |
| `status -b BENCH` | Checks the linked releases, and reports an owed restart, failed or owed self-tests and an unfinished update |
| `prune -b BENCH` | Removes the staged releases that aren't linked, unless an unfinished update may need them |
| `hook -b BENCH [COMMAND]` | Saves the restart hook, or else prints it. A bench with none can't get one while an update is unfinished |
| `hook -b BENCH --clear` | Removes the hook, and forgets any owed restart |

If their catalog can't be opened, `resume` and `rollback` name it in a warning, and go on as they do
without `-c`. The other commands exit with 1.

| Exit code | Meaning |
|-|-|
| 0 | Done |
| 1 | An error, such as a full disk or a release that can't be pruned. An update that it cut short can be resumed or rolled back |
| 2 | A wrong command line, a release that can't be sealed, a refused hook, or nothing to roll back |
| 3 | There's no safe sequence, or no way home from it, and nothing has changed |
| 4 | The update went home |
| 5 | The bench needs attention: it's stuck halfway, a restart is still owed, a linked release failed its self-test, or `status` found a problem |

## Limits

- A damaged release in a read-only folder can't be repaired without root's rights, and each try
  leaves a copy in `BENCH/replaced`. An unreadable sealed file is an error, and isn't repaired.
- The updater runs as two processes. If both get SIGKILL, what a hook started lives on. A pager in a
  hook can wait for a key.
- `status` and `resume` exit with 0 if `BENCH/current` is empty.
- `seal` on the bench also seals a program's log, which can strand a later update. `seal` silently
  skips names such as `.partial-tree-of-x`.
- Staging drops files' times and capabilities, and the top folder's mode. So a release with a sealed
  `__pycache__` can fail its self-test.
- A repair resets the owners and modes of sealed folders, and copies sparse files in full.
- A self-test that logs through `>(tee …)` fails for leaving a process running.
- `prune` doesn't see that an old release is still in use through a program's own symbolic link.
- Large catalogs take much time and memory. Planning can take 2 s and 80 MB for five components with
  ten releases each, but 45 s and 1 GB for eight with six each.

## What's proved and what's tested

The proofs cover what the program decides from what it has read. An error can still stop a command
at any point, with exit code 1. These things are **proved**:

- After `init` and after every flip, the linked releases' manifests are compatible. Each flip first
  checks its release against the seal, and the links against the plan.
- "No safe sequence" means that there's none through the complete releases that were found, leaving
  out failed ones on the way onward. The conflicts that it names are real. An onward route only has
  a bridge if it needs one.
- A blocked `init`, `update` or `rollback` writes no file and runs no program, and `plan` and
  `status` only read.
- A route of two or more flips only leaves home if it can be retraced, through releases that were
  found complete. They're staged first, except for a repair that's waiting on a failed restart.
- `init`, `update`, `rollback` and a `resume` of an unfinished update only exit with 0 if the links
  were last read as their goal. Neither they nor `status` exit with 0 while a linked release's
  latest self-test is known to be failed or unfinished.
- With a hook, a restart is recorded before its flip or repair. Until the hook succeeds, no other
  component is flipped, no self-test runs and the update doesn't end.
- `prune` removes no release that a link names, or that an unfinished update has as its home or
  target, has staged or would flip back to.

The rest should be taken as **only tested**. That includes reading and writing the disk, such as
finding releases, comparing them with their seals, copying and repairing them, and saving the
bench's records. So it's only tested that the links on disk stay complete and compatible, and can be
resumed or rolled back, through simulated kills, power cuts and disk faults, and real kills. Tests
alone also cover when a link flips back, how a hook's or a self-test's processes are ended, two runs
at once, the wording of messages and the examples on this page.

The hook's exit code is taken on trust. Nothing stops a self-test from damaging a linked release,
which is then incomplete until it's restored from the catalog. If the catalog has no copy, the bench
may be left halfway, with exit code 5.
