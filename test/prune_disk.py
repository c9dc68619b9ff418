#!/usr/bin/env python3
"""Prunes on a real disk: awkward entries, a bench that's in use, real kills and a large bench."""
import ctypes
import fcntl
import os
import signal
import subprocess
import time
from pathlib import Path

from helpers import PROGRAM, halfway, publish

PRUNE = [PROGRAM, "prune", "-b", "bench"]
RELEASES = Path("bench/releases/camera")
PR_CAPBSET_DROP, CAP_DAC_OVERRIDE, CAP_DAC_READ_SEARCH = 24, 1, 2


def obey_modes():
    """Root would never notice a read-only folder. For anyone else, this does nothing."""
    for capability in [CAP_DAC_OVERRIDE, CAP_DAC_READ_SEARCH]:
        ctypes.CDLL(None).prctl(PR_CAPBSET_DROP, capability, 0, 0, 0)


def start():
    return subprocess.Popen(PRUNE, stdout=subprocess.PIPE, text=True, preexec_fn=obey_modes)


def finish(process):
    output, _ = process.communicate()
    assert process.returncode == 0, output
    return output.splitlines()


def what_must_stay():
    tops = [Path("bench/current"), RELEASES / "linked", Path("outside")]
    return {
        path: (path.lstat().st_mode, path.lstat().st_ino, path.is_file() and path.read_bytes())
        for top in tops
        for path in [top, *top.rglob("*")]
    }


def add_release(name, file_count):
    folder = RELEASES / name / "maps"
    folder.mkdir(parents=True)
    for number in range(file_count):
        (folder / str(number)).touch()
    folder.chmod(0o555)


publish("catalog/camera/linked")
halfway("init", "camera=linked", "-b", "bench", "-c", "catalog")
Path("outside/1").mkdir(parents=True)
Path("outside/1/maps").write_text("mine")
Path("outside/1").chmod(0o555)
Path("bench/releases/lidar").symlink_to(Path("outside").resolve())
before = what_must_stay()

# The innermost folder's path is longer than the system allows in one call.
old = RELEASES / "old"
old.mkdir()
(old / "seal.json").symlink_to(Path("outside/1").resolve())
(old / "linked").symlink_to("../linked")
(old / os.fsdecode(b"br\xfccke")).mkdir()
(old / os.fsdecode(b"br\xfccke/file")).touch()
(old / os.fsdecode(b"br\xfccke")).chmod(0)
os.mkfifo(old / "control")
folder = os.open(old, os.O_RDONLY)
for _ in range(100):
    os.mkdir("deep" * 20, dir_fd=folder)
    os.fchmod(folder, 0o555)
    folder = os.open("deep" * 20, os.O_RDONLY, dir_fd=folder)

# It waits for a bench that's in use.
lock = os.open("bench", os.O_RDONLY)
fcntl.flock(lock, fcntl.LOCK_SH)
busy = subprocess.run(PRUNE, capture_output=True, text=True)
assert busy.returncode == 1 and "another run" in busy.stderr and old.exists(), busy
waiting = start()
time.sleep(0.2)
os.close(lock)
assert finish(waiting) == ["removed camera=old", "pruned 1 release"]
assert os.listdir(RELEASES) == ["linked"] and what_must_stay() == before

# Each run is killed as soon as it has removed a release, though it may finish first.
kills = 0
for _ in range(5):
    for number in range(8):
        add_release(str(number), 300)
    while (count := len(os.listdir(RELEASES))) > 1:
        process = start()
        while process.poll() is None and len(os.listdir(RELEASES)) == count:
            time.sleep(0.001)
        process.kill()
        process.communicate()
        assert process.returncode in [0, -signal.SIGKILL] and what_must_stay() == before
        assert len(os.listdir(RELEASES)) < count
        kills += process.returncode != 0
assert kills > 0 and finish(start()) == ["nothing to prune"]

add_release("large", 20_000)
for number in range(1000):
    add_release(str(number), 5)
began = time.monotonic()
assert finish(start())[-1] == "pruned 1001 releases"
print(f"{time.monotonic() - began:.2f} s: pruning 1001 releases with 25,000 files")
assert os.listdir(RELEASES) == ["linked"] and what_must_stay() == before
Path("outside/1").chmod(0o755)
