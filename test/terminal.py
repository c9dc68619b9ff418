#!/usr/bin/env python3
"""Types updates in a real terminal, with self-tests that touch it."""
import fcntl
import os
import select
import shutil
import signal
import subprocess
import termios
import time
from pathlib import Path

from helpers import PROGRAM, halfway, is_locked, publish

BENCH = ["-b", "bench", "-c", "catalog"]
UPDATE = [PROGRAM, "update", "a=2", *BENCH]


def set_up(self_test):
    """Makes a bench at a=1, and gives a=2 this self-test."""
    for folder in ["bench", "catalog"]:
        shutil.rmtree(folder, ignore_errors=True)
    publish("catalog/a/1")
    publish("catalog/a/2", self_test=self_test)
    halfway("init", "a=1", *BENCH)


class Typed:
    """An update in the foreground of a new terminal, which has each stream that isn't given."""

    def __init__(self, *words, **streams):
        self.keyboard, screen = os.openpty()
        self.shown = b""

        def take_terminal():
            fcntl.ioctl(screen, termios.TIOCSCTTY, 0)
            signal.signal(signal.SIGINT, signal.SIG_DFL)

        self.process = subprocess.Popen(
            [*UPDATE, *words],
            **{"stdin": screen, "stdout": screen, "stderr": screen, **streams},
            env={**os.environ, "TERM": "xterm"},
            start_new_session=True,
            preexec_fn=take_terminal,
        )
        self.screen = screen

    def watch(self, condition):
        deadline = time.monotonic() + 30
        while True:
            is_met = condition()
            if select.select([self.keyboard], [], [], 0.02)[0]:
                self.shown += os.read(self.keyboard, 1 << 16)
            elif is_met:
                return
            if time.monotonic() > deadline:
                self.process.kill()
                raise AssertionError(self.shown)

    def finish(self):
        """Returns the exit code, and all that the terminal has shown."""
        self.watch(lambda: self.process.poll() is not None)
        os.close(self.keyboard)
        os.close(self.screen)
        return self.process.returncode, self.shown.replace(b"\r\n", b"\n")


PAGER = "less -F" if shutil.which("less") else "{ [ ! -t 1 ] || stty sane < /dev/tty; cat; }"
for line in [f"echo fine | {PAGER}", "echo fine; stty sane < /dev/tty; true"]:
    set_up(f"#!/bin/sh\n{line}\n")
    code, shown = Typed().finish()
    assert code == 0 and b"\nfine\n" in shown and b"a=2 passed its self-test\n" in shown, shown

# Whatever a self-test does, and whichever streams are the terminal, the update goes as with none.
SHELL = "#!/bin/sh\n"
SELF_TESTS = [
    SHELL + "echo one; echo two >&2; printf 'three \\374\\n'",
    SHELL + "[ ! -t 0 ] && [ ! -t 1 ] && [ ! -t 2 ]",
    SHELL + "read -r password < /dev/tty",
    SHELL + "stty tostop <&1 || stty tostop <&2; echo after",
    SHELL + f"seq 50000 | {PAGER}",
    SHELL + "pwd; ls /proc/$$/fd; exit 3",
    SHELL + "kill -9 $$",
    SHELL + "kill 0",
    SHELL + "sleep 60 &",
    SHELL + "setsid sleep 60 > /dev/null 2>&1 &",
    "echo it has no first line to say what runs it",
]


def run_without_terminal(stderr):
    result = subprocess.run(UPDATE, stdout=subprocess.PIPE, stderr=stderr, start_new_session=True)
    return result.returncode, result.stdout, result.stderr


for self_test in SELF_TESTS:
    set_up(self_test)
    code, both, _ = run_without_terminal(subprocess.STDOUT)
    set_up(self_test)
    assert Typed().finish() == (code, both), self_test

    set_up(self_test)
    code, output, errors = run_without_terminal(subprocess.PIPE)
    expected = {"stdout": output, "stderr": errors}
    for redirected in [["stdout"], ["stderr"], ["stdout", "stderr"]]:
        set_up(self_test)
        files = {name: open(name, "wb") for name in redirected}
        on_screen = b"".join(text for name, text in expected.items() if name not in files)
        assert Typed(stdin=subprocess.DEVNULL, **files).finish() == (code, on_screen), self_test
        assert all(Path(name).read_bytes() == expected[name] for name in files), self_test

# Its output is shown as it comes, and it's still ended with all that it started.
HANGS = SHELL + "exec 9> held; flock 9; setsid sleep 60 & echo waiting; sleep 60"
for stop, words, expected_code in [
    (lambda update: os.write(update.keyboard, b"\x03"), [], -signal.SIGINT),
    (lambda update: update.process.kill(), [], -signal.SIGKILL),
    (lambda update: None, ["--test-timeout", "2s"], 4),
]:
    set_up(HANGS)
    update = Typed(*words)
    update.watch(lambda: b"waiting" in update.shown)
    stop(update)
    update.watch(lambda: not is_locked("bench/held"))
    code, shown = update.finish()
    assert code == expected_code, shown
    assert (b"a=2 failed its self-test: it timed out\n" in shown) == (code == 4), shown
