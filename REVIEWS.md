# Reviews

## 2027-01-08, at 9f80706

Tried on the built program: odd names, manifests and time limits; hand-made links; read-only,
unreadable, deep and large releases; repairs under a running program; output to a full disk; and
updates racing with prunes. About 600 random histories mixed updates, recoveries and prunes with real
kills, failed self-tests and failed hooks. Those histories broke no rule.

Each example starts from the demo's catalog and `init camera=1 planning=1 radar=1`, and leaves out
`-b bench -c catalog`.

### Bugs, worst first

**1. After a repair, a program that runs in its release's folder saves its files to
`BENCH/replaced`.**

```sh
(cd bench/current/radar; echo 1 > count; sleep 3; echo 2 > count; echo new > new) &
sleep 1; echo '#' >> bench/current/radar/bin/run
halfway update planning=1.5; wait
```

- Right: `current/radar/count` is 2 and `current/radar/new` exists, or I'm told to restart radar.
  Rule 8 leaves a program its own files, and README.md only excepts the moments before the swap.
- Seen: exit code 0, with or without a hook, and radar isn't restarted. `current/radar/count` stays
  at 1 and `new` isn't there. All that radar writes from then on is only in
  `replaced/radar/1/copy-1`, which README.md says is unused and may be cleared. Its next start finds
  stale data.

**2. With a hook, a different program is put under a link and never restarted, so the running
programs become incompatible.** Save any hook and start the programs, and then:

```sh
cp catalog/planning/1.5/release.json catalog/planning/1/; halfway seal catalog/planning/1
rm bench/current/planning/seal.json
halfway update radar=2
```

- Right: planning is restarted before radar flips, or the update is refused. By rule 9, the running
  programs stay as compatible as the links.
- Seen: the catalog's planning=1 is staged and tested, and the hook runs for radar alone. The running
  planning accepts only tracks v1, while radar speaks v2. `update` and `status` both exit with 0.

**3. `prune` removes a linked release if a hand-made link reaches it through an old one.** After
`update camera=2 planning=2 radar=2`:

```sh
ln -s ../2 bench/releases/radar/1/next; ln -s 1/next bench/releases/radar/latest
ln -sfn ../releases/radar/latest bench/current/radar  # bin/run still prints "radar 2"
halfway prune
```

- Right: radar=2 stays. Rule 12 says so, NOTES.md counts it as linked, and no link leaves the bench.
- Seen: `removed radar=1`, `removed radar=2` and exit code 0. No release of radar is left. The same
  happens with `latest -> 1/../2`.

**4. A damaged release whose folder is read-only can't be repaired, and each try leaves a whole copy
behind.** Run without root's right to ignore modes, as test/prune_disk.py does:

```sh
echo x >> bench/current/planning/bin/run; chmod -R a-w bench/releases/planning/1
halfway update planning=1.5; halfway resume; halfway rollback
```

- Right: it's repaired, or else the error names the read-only folder and no copy is left. NOTES.md
  only allows a spare copy after a kill.
- Seen: each exits with 1, saying `"bench/replaced/planning/1/copy-N": access is denied`, which isn't
  the folder at fault. That leaves copy-1 to copy-3, and the update stays unfinished, so a `resume` at
  every boot would add another.

### For the owner to decide

Each of these was seen. They follow the documents or look deliberate, but could hurt.

- **Should `prune` keep a release when it can't follow a link?** With `current/radar` linked to
  `releases/radar/latest`, and that to `../../../bench/releases/radar/1`, it removes radar=1 and exits
  with 0, so radar can't start. It also prints advice on package.stet that's meant for a programmer.
  It likewise removes old data that a linked release reaches by its own link, `calib -> ../1/calib`.
- **Should `seal` on the bench leave out a program's own files?** README.md advises it to keep an
  edit, but it seals the program's log too. The next line in that log makes the release incomplete,
  and the catalog can't repair it. If the line comes during another component's self-test, that test
  fails and the bench is stuck halfway: `update` exits with 5, and `rollback` with 3.
- **Should staging keep files' times?** A Python release that's sealed with its `__pycache__` passes
  its self-test in the catalog. On the bench Python rewrites the `.pyc`, so it fails every time.
- **Should a self-test's helpers get a moment to end?** A bash test that begins with
  `exec > >(tee check.log)` failed 20 times of 20 with "it left a process running". A Python test
  that makes a `multiprocessing` lock with `spawn` fails too.
- **How small is a small catalog?** With one bridge needed, `plan` took 45 s and 1 GB for 8 components
  of 6 releases, and 2 minutes for 3 of 100. For 7 of 10, I stopped it at 4 minutes and 5.8 GB. The
  three ran side by side.
- **Should an unreadable sealed file on the bench count as damage?** After `chmod 0` on one in a
  linked release, `update` exits with 1, and neither repairs that release nor flips away from it.
- **Should a repair copy all of a program's own files?** 50,000 small ones took 45 s, and a sparse
  file of 1 GB took up a full gigabyte in `BENCH/replaced`.
- **Should `seal` say what it skips?** It silently leaves out a file or folder with a name such as
  `.partial-tree-of-x`, so the linked copy lacks it.
