#!/usr/bin/env python3
"""Repairs a release on a real disk, with the kinds of own files that the simulated one lacks."""
import os
import stat
import time
from pathlib import Path

from helpers import halfway, publish

LIVE, KEPT = Path("bench/current/camera"), Path("bench/replaced/camera/1/copy-1")
SEALED = {"release.json", "run", "seal.json"}


def run(verb):
    halfway(verb, "camera=1", "-b", "bench", "-c", "catalog", umask=0o077)


def own_entries(top):
    found = {}
    for path in top.rglob("*"):
        status = path.lstat()
        contents = None
        if stat.S_ISLNK(status.st_mode):
            contents = os.readlink(path)
        elif stat.S_ISREG(status.st_mode):
            contents = path.read_bytes()
        found[str(path.relative_to(top))] = (status.st_mode, status.st_uid, contents)
    return {name: entry for name, entry in found.items() if name not in SEALED}


publish("catalog/camera/1", files={"run": b"camera"})
run("init")

(LIVE / "cache").mkdir()
(LIVE / "spool").mkdir()
(LIVE / "spool").chmod(0o1777)
(LIVE / "spool" / "job").write_text("anyone may write here")
for number in range(2000):
    (LIVE / "cache" / str(number)).write_text(str(number))
(LIVE / os.fsdecode(b"br\xfccke")).write_text("not UTF-8")
(LIVE / "absolute").symlink_to("/nowhere/at/all")
(LIVE / "outside").symlink_to("./../../../../catalog/./camera/1/run")
os.mkfifo(LIVE / "control")

with open(LIVE / "log", "a", buffering=1) as log:
    log.write("before\n")
    own = own_entries(LIVE)
    (LIVE / "run").write_text("edited")
    began = time.monotonic()
    run("update")
    print(f"{time.monotonic() - began:.2f} s: a repair with {len(own)} own entries")
    assert (LIVE / "run").read_text() == "camera" and (KEPT / "run").read_text() == "edited"
    assert own_entries(LIVE) == own and own_entries(KEPT) == own

    # A running program goes on writing to its own file, and the old copy stays as it was.
    log.write("after\n")
    assert (LIVE / "log").read_text() == "before\nafter\n"
    assert (KEPT / "log").read_text() == "before\n"
