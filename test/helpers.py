"""What the Python scripts share. It knows nothing of compatibility or routes."""
import fcntl
import json
import os
import subprocess
from pathlib import Path

PROGRAM = os.environ["PROGRAM"]


def halfway(*words, **options):
    """Runs a command that has to succeed, and drops its standard output."""
    subprocess.run([PROGRAM, *words], check=True, stdout=subprocess.DEVNULL, **options)


def publish(folder, speaks=None, accepts=None, self_test=None, files=None):
    """Seals a release, with any files that are in its folder. `self_test` is a script's text."""
    folder = Path(folder)
    folder.mkdir(parents=True, exist_ok=True)
    manifest = {"speaks": speaks or {}, "accepts": accepts or {}}
    if self_test is not None:
        manifest["self_test"] = "check"
        (folder / "check").write_text(self_test)
        (folder / "check").chmod(0o755)
    for name, contents in (files or {}).items():
        (folder / name).write_bytes(contents)
    (folder / "release.json").write_text(json.dumps(manifest))
    halfway("seal", folder)


def is_locked(path):
    """Whether a process holds a lock on the file, which shows that it's still running."""
    with open(path, "a") as file:
        try:
            fcntl.flock(file, fcntl.LOCK_EX | fcntl.LOCK_NB)
        except BlockingIOError:
            return True
    return False
