#!/usr/bin/env python3
"""Types updates in a real terminal, with self-tests that touch it."""
import fcntl
import os
import select
import shutil
import signal
import subprocess
import termios
import time
from pathlib import Path

PROGRAM = os.environ["PROGRAM"]
BENCH = ["-b", "bench", "-c", "catalog"]
UPDATE = [PROGRAM, "update", "a=2", *BENCH]


def set_up(self_test):
    """Makes a bench at a=1, and gives a=2 this self-test."""
    for folder in ["bench", "catalog"]:
        shutil.rmtree(folder, ignore_errors=True)
    for name, extra in [("1", ""), ("2", ', "self_test": "check"')]:
        folder = Path("catalog/a", name)
        folder.mkdir(parents=True)
        (folder / "release.json").write_text(f'{{"speaks": {{}}, "accepts": {{}}{extra}}}')
        (folder / "check").write_text(self_test)
        (folder / "check").chmod(0o755)
        subprocess.run([PROGRAM, "seal", folder], check=True, stdout=subprocess.DEVNULL)
    subprocess.run([PROGRAM, "init", "a=1", *BENCH], check=True, stdout=subprocess.DEVNULL)


class Typed:
    """An update in the foreground of a new terminal, which has each stream that isn't given."""

    def __init__(self, *words, **streams):
        self.keyboard, screen = os.openpty()
        self.shown = b""

        def take_terminal():
            fcntl.ioctl(screen, termios.TIOCSCTTY, 0)
            signal.signal(signal.SIGINT, signal.SIG_DFL)

        self.process = subprocess.Popen(
            [*UPDATE, *words],
            **{"stdin": screen, "stdout": screen, "stderr": screen, **streams},
            env={**os.environ, "TERM": "xterm"},
            start_new_session=True,
            preexec_fn=take_terminal,
        )
        self.screen = screen

    def watch(self, condition):
        deadline = time.monotonic() + 30
        while True:
            is_met = condition()
            if select.select([self.keyboard], [], [], 0.02)[0]:
                self.shown += os.read(self.keyboard, 1 << 16)
            elif is_met:
                return
            if time.monotonic() > deadline:
                self.process.kill()
                raise AssertionError(self.shown)

    def finish(self):
        """Returns the exit code, and all that the terminal has shown."""
        self.watch(lambda: self.process.poll() is not None)
        os.close(self.keyboard)
        os.close(self.screen)
        return self.process.returncode, self.shown.replace(b"\r\n", b"\n")


PAGER = "less -F" if shutil.which("less") else "{ [ ! -t 1 ] || stty sane < /dev/tty; cat; }"
for line in [f"echo fine | {PAGER}", "echo fine; stty sane < /dev/tty; true"]:
    set_up(f"#!/bin/sh\n{line}\n")
    code, shown = Typed().finish()
    assert code == 0 and b"\nfine\n" in shown and b"a=2 passed its self-test\n" in shown, shown
