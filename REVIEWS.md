# Reviews

Bugs 1, 2, 3, 5 and 7 have since been fixed, and `prune` now refuses a link that it would have to
follow. Bugs 4, 6 and 8 and the other questions are still open.

## 2027-01-08, at 9f80706

Tried on the built program: odd names, manifests and time limits; hand-made links; read-only,
unreadable, deep and large releases; repairs under a running program; output to a full disk; and
updates racing with prunes. About 600 random histories mixed updates, recoveries and prunes with real
kills, failed self-tests and failed hooks. Those histories broke no rule.

Each example starts from the demo's catalog and `init camera=1 planning=1 radar=1`, and leaves out
`-b bench -c catalog`.

### Bugs, worst first

**1. After a repair, a program that runs in its release's folder saves its files to
`BENCH/replaced`.**

```sh
(cd bench/current/radar; echo 1 > count; sleep 3; echo 2 > count; echo new > new) &
sleep 1; echo '#' >> bench/current/radar/bin/run
halfway update planning=1.5; wait
```

- Right: `current/radar/count` is 2 and `current/radar/new` exists, or I'm told to restart radar.
  Rule 8 leaves a program its own files, and README.md only excepts the moments before the swap.
- Seen: exit code 0, with or without a hook, and radar isn't restarted. `current/radar/count` stays
  at 1 and `new` isn't there. All that radar writes from then on is only in
  `replaced/radar/1/copy-1`, which README.md says is unused and may be cleared. Its next start finds
  stale data.

**2. With a hook, a different program is put under a link and never restarted, so the running
programs become incompatible.** Save any hook and start the programs, and then:

```sh
cp catalog/planning/1.5/release.json catalog/planning/1/; halfway seal catalog/planning/1
rm bench/current/planning/seal.json
halfway update radar=2
```

- Right: planning is restarted before radar flips, or the update is refused. By rule 9, the running
  programs stay as compatible as the links.
- Seen: the catalog's planning=1 is staged and tested, and the hook runs for radar alone. The running
  planning accepts only tracks v1, while radar speaks v2. `update` and `status` both exit with 0.

**3. `prune` removes a linked release if a hand-made link reaches it through an old one.** After
`update camera=2 planning=2 radar=2`:

```sh
ln -s ../2 bench/releases/radar/1/next; ln -s 1/next bench/releases/radar/latest
ln -sfn ../releases/radar/latest bench/current/radar  # bin/run still prints "radar 2"
halfway prune
```

- Right: radar=2 stays. Rule 12 says so, NOTES.md counts it as linked, and no link leaves the bench.
- Seen: `removed radar=1`, `removed radar=2` and exit code 0. No release of radar is left. The same
  happens with `latest -> 1/../2`.

**4. A damaged release whose folder is read-only can't be repaired, and each try leaves a whole copy
behind.** Run without root's right to ignore modes, as test/prune_disk.py does:

```sh
echo x >> bench/current/planning/bin/run; chmod -R a-w bench/releases/planning/1
halfway update planning=1.5; halfway resume; halfway rollback
```

- Right: it's repaired, or else the error names the read-only folder and no copy is left. NOTES.md
  only allows a spare copy after a kill.
- Seen: each exits with 1, saying `"bench/replaced/planning/1/copy-N": access is denied`, which isn't
  the folder at fault. That leaves copy-1 to copy-3, and the update stays unfinished, so a `resume` at
  every boot would add another.

### For the owner to decide

Each of these was seen. They follow the documents or look deliberate, but could hurt.

- **Should `prune` keep a release when it can't follow a link?** With `current/radar` linked to
  `releases/radar/latest`, and that to `../../../bench/releases/radar/1`, it removes radar=1 and exits
  with 0, so radar can't start. It also prints advice on package.stet that's meant for a programmer.
  It likewise removes old data that a linked release reaches by its own link, `calib -> ../1/calib`.
- **Should `seal` on the bench leave out a program's own files?** README.md advises it to keep an
  edit, but it seals the program's log too. The next line in that log makes the release incomplete,
  and the catalog can't repair it. If the line comes during another component's self-test, that test
  fails and the bench is stuck halfway: `update` exits with 5, and `rollback` with 3.
- **Should staging keep files' times?** A Python release that's sealed with its `__pycache__` passes
  its self-test in the catalog. On the bench Python rewrites the `.pyc`, so it fails every time.
- **Should a self-test's helpers get a moment to end?** A bash test that begins with
  `exec > >(tee check.log)` failed 20 times of 20 with "it left a process running". A Python test
  that makes a `multiprocessing` lock with `spawn` fails too.
- **How small is a small catalog?** With one bridge needed, `plan` took 45 s and 1 GB for 8 components
  of 6 releases, and 2 minutes for 3 of 100. For 7 of 10, I stopped it at 4 minutes and 5.8 GB. The
  three ran side by side.
- **Should an unreadable sealed file on the bench count as damage?** After `chmod 0` on one in a
  linked release, `update` exits with 1, and neither repairs that release nor flips away from it.
- **Should a repair copy all of a program's own files?** 50,000 small ones took 45 s, and a sparse
  file of 1 GB took up a full gigabyte in `BENCH/replaced`.
- **Should `seal` say what it skips?** It silently leaves out a file or folder with a name such as
  `.partial-tree-of-x`, so the linked copy lacks it.

## 2027-01-08, again, at ac072ff

The code is as it was, so the bugs and questions above stand. Tried on the built program: self-tests
in a terminal; what a hook or self-test inherits; other ways to kill the updater; odd file names in
seals, repairs and links; owners and modes after a repair; repairs under a busy program; links in
place of folders; the bench as its own catalog; and a release of 30,000 files. 1,500 random histories
on random manifests mixed damage, resealed or withdrawn releases, takeovers, kills and failures. They
broke no rule, though they didn't check for bug 2.

The examples start as above.

### Bugs, worst first

**5. An incompatible program is put under a link if another linked release has lost its seal too,
and the bench can be stuck there.**

```sh
sed -i 's/"tracks": \[1\]/"tracks": [2]/' catalog/planning/1/release.json
echo 'current/radar/bin/run | grep -qx "radar 2"' >> catalog/planning/1/bin/check
halfway seal catalog/planning/1
rm -r bench/current/planning/seal.json bench/current/radar/seal.json catalog/radar/1
halfway update radar=2
```

- Right: it's refused and nothing changes, as when radar keeps its seal. NOTES.md says that the
  catalog's copy "is only put under a link if the links are compatible with it".
- Seen: the working planning is replaced by one that accepts only tracks v2, while radar speaks v1.
  It fails its self-test against that radar, so radar never flips, and the exit code is 5. The links
  were compatible, and now aren't. `resume`, `rollback` and `update planning=1 radar=2` all leave
  them so.

**6. What a hook started outlives an updater that's killed by its path, and can undo a later
restart.** `pidof` lists two processes for the program's full path, which is `$halfway` here.

```sh
halfway hook '(sleep 2; echo $RELEASE > $COMPONENT.running); true'  # stands for a slow restart
halfway update planning=1.5 & sleep 1; kill -9 $(pidof "$halfway")
halfway hook 'echo $RELEASE > $COMPONENT.running'; halfway rollback
sleep 2; cat bench/planning.running
```

- Right: 1. By rule 11, a hook whose updater is killed is ended with all that it started.
- Seen: 1.5, while the link is planning=1, and `rollback` and `status` exit with 0. The hook does end
  if just the first process is killed, or both get SIGTERM.

**7. A good self-test fails if it touches the terminal, so an update that works from a script goes
home when it's typed.** In a terminal:

```sh
echo 'echo fine | less -F' >> catalog/radar/2/bin/check; halfway seal catalog/radar/2
halfway update camera=2 planning=2 radar=2
```

- Right: it's updated. The test exits with 0 by hand, needs no input, and passes if the update is
  piped to `cat`. Neither README.md nor NOTES.md gives this as a way to fail.
- Seen: "radar=2 failed its self-test: it needed the terminal, as to ask for a password", advice on
  `group: :inherit` that's meant for a programmer, and exit code 4. The same happens with `stty`,
  `bash -i` or Python's curses, and with a plain `echo` after `stty tostop`.

**8. `status` calls a bench with no links good.** Run `rm bench/current/*; halfway status`.

- Right: exit code 1. The ticket says that on a bench with no links, `prune` "fails as `status` does,
  with exit code 1", and no program can start.
- Seen: `status` prints `linked ` and exits with 0. `resume` exits with 0 too. `prune` says that the
  bench has no links "so use init", and `init` says that it has links "so use update".

### For the owner to decide

Each of these was seen.

- **Should a repair keep the owners and modes of sealed folders?** I gave a sealed `var` of mode 700
  to the program's user, with its files in it. After root repaired another file, `var` was root's
  again, which shuts that user out of its own files, and the exit code was 0. A folder that I had
  made private went back to 755, with the program's files in it.
- **Should staging keep more of a release's permissions?** A program's `cap_net_raw` is dropped
  without a word from `seal` or `update`. A release whose top folder has mode 700 is staged as 755.
- **Should every seal in the catalog be held in memory?** With 100 releases of 30,000 files each,
  planning one flip of another component took 1.1 GB and 2 s.
