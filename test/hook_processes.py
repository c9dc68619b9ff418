#!/usr/bin/env python3
"""Checks what a real hook is given, and which of the processes that it starts live on."""
import os
import signal
import subprocess
import time
from pathlib import Path

from helpers import PROGRAM, is_locked, publish

ODD_NAME = os.fsdecode(b"$(x)'\xfc")

for release in ["a/1", "a/2", f"a/{ODD_NAME}", "b/1", "b/2"]:
    publish(f"catalog/{release}")


def wait_until(condition):
    deadline = time.monotonic() + 20
    while not condition():
        assert time.monotonic() < deadline
        time.sleep(0.01)


class Bench:
    def __init__(self, name, hook):
        self.path = Path(name)
        assert self.run("init", "-c", "catalog", "a=1", "b=1").returncode == 0
        assert self.run("hook", hook).returncode == 0

    def run(self, *words, **options):
        command = [PROGRAM, *words, "-b", self.path]
        return subprocess.run(command, capture_output=True, timeout=20, **options)

    def start_update(self, *words):
        """The updater leads its own process group, as it does in a terminal."""
        command = [PROGRAM, "update", "-b", self.path, "-c", "catalog", "a=2", "b=2", *words]
        with open(self.path / "output", "w") as output:
            return subprocess.Popen(
                command,
                stdout=output,
                stderr=output,
                start_new_session=True,
                preexec_fn=lambda: signal.signal(signal.SIGINT, signal.SIG_DFL),
            )

    def is_running(self, release):
        """All that the hook starts for a release share a lock on the file of that name."""
        return is_locked(self.path / release)

    def stop_programs(self):
        (self.path / "stop").touch()
        wait_until(lambda: not any(map(self.is_running, ["a=1", "a=2", "b=1", "b=2"])))


# Starts programs that keep the hook's output, one of which leaves its session and its parent. They
# end when they're told to, or after a minute.
START = """
exec 9> "$COMPONENT=$RELEASE"; flock 9
program='trap "" TERM; for i in $(seq 1200); do [ -e stop ] && break; sleep 0.05; done'
sh -c "$program" &
(setsid sh -c "$program" &)
"""
HANG_FOR_B = START + '[ "$COMPONENT=$RELEASE" != b=2 ] || { touch hanging; sleep 60; }'

# Its folder, variables, input and output.
bench = Bench("streams", os.fsdecode(b'echo "$COMPONENT $RELEASE \xfc"; cat; pwd -P >&2'))
result = bench.run("update", "-c", "catalog", f"a={ODD_NAME}", input=b"typed\n")
lines = result.stdout.splitlines()[3:]
assert result.returncode == 0 and lines[1] == b"a $(x)'\xfc \xfc", result
assert [line.split()[0] for line in lines] == [b"flipped", b"a", b"restarted", b"updated"], result
assert result.stderr.decode() == f"{bench.path.resolve()}\n", result

# Programs neither delay the updater nor keep the bench in use, even if their hook failed.
bench = Bench("finished", START + '[ "$COMPONENT=$RELEASE" != b=2 ]')
assert bench.start_update().wait(timeout=20) == 4
assert bench.run("status").returncode == 0
assert bench.is_running("a=2") and bench.is_running("b=2")
bench.stop_programs()

# A hook that's cut short is ended with all that it started, and an earlier one's programs live on.
for name, stop in {
    "ctrl-c": lambda pid: os.killpg(pid, signal.SIGINT),
    "hang-up": lambda pid: os.killpg(pid, signal.SIGHUP),
    "term": lambda pid: os.kill(pid, signal.SIGTERM),
    "kill": lambda pid: os.kill(pid, signal.SIGKILL),
    "kill-group": lambda pid: os.killpg(pid, signal.SIGKILL),
}.items():
    bench = Bench(name, HANG_FOR_B)
    update = bench.start_update()
    wait_until((bench.path / "hanging").exists)
    stop(update.pid)
    assert update.wait(timeout=20) < 0, name
    wait_until(lambda: not bench.is_running("b=2"))
    assert b"  b=2 is owed its restart\n" in bench.run("status").stdout, name
    assert bench.is_running("a=2"), name
    bench.stop_programs()

# So is one that times out, even if it then exits with 0.
bench = Bench("timeout", "trap 'exit 0' TERM" + HANG_FOR_B)
assert bench.start_update("--test-timeout", "3s").wait(timeout=30) == 4
assert "b=2 failed to restart: it timed out\n" in (bench.path / "output").read_text()
assert bench.is_running("a=2") and not bench.is_running("b=2")
bench.stop_programs()
