#!/usr/bin/env python3
"""Runs the built program on random catalogs, and freezes and kills it at random moments.

The links are judged by a model of the spec that shares nothing with the program. On a bench with a
hook, so are the programs that it has started.
"""
import itertools
import os
import random
import signal
import subprocess
import time
from collections import Counter
from pathlib import Path

from helpers import PROGRAM, halfway, publish

COMPONENTS = ["camera", "planning", "radar"]  # Each listens to the next, in a ring.
RELEASE_COUNT = 4
HOME, TARGET = (0, 0, 0), (3, 3, 3)
DONE, BLOCKED, WENT_HOME = 0, 3, 4

# running/COMPONENT is a link to the release whose program was started last.
HOOK = 'ln -sfn "$RELEASE" running/next && mv -T running/next "running/$COMPONENT"'
SELF_TEST = """#!/bin/sh
[ -d running ] && for name in $(ls current); do
  [ "$(readlink current/$name)" = "../releases/$name/$(readlink running/$name)" ] || touch too-soon
done
"""


def payload(component, release):
    return f"{component} {release}\n".encode() * 20_000


def operands(lineup):
    return [f"{component}={release}" for component, release in zip(COMPONENTS, lineup)]


class Trial:
    def __init__(self, seed, has_hook):
        self.has_hook = has_hook
        self.rng = rng = random.Random(seed)
        self.catalog, self.bench = Path(f"{seed}/catalog"), Path(f"{seed}/bench")
        ids = list(itertools.product(range(3), range(RELEASE_COUNT)))
        self.speaks = {id: rng.randrange(3) for id in ids}
        self.accepts = {(c, r): [rng.randrange(3), self.speaks[(c + 1) % 3, r]] for c, r in ids}
        self.faulty = {(c, r) for c, r in ids if r != 0 and rng.random() < 0.15}
        for c, r in ids:
            self.add_release(c, r)

    def add_release(self, c, r):
        publish(
            self.catalog / COMPONENTS[c] / str(r),
            speaks={f"m{c}": [self.speaks[c, r]]},
            accepts={f"m{(c + 1) % 3}": self.accepts[c, r]},
            self_test=f"{SELF_TEST}exit {int((c, r) in self.faulty)}\n",
            files={"payload": payload(COMPONENTS[c], r)},
        )

    def is_compatible(self, lineup):
        return all(
            self.speaks[(c + 1) % 3, lineup[(c + 1) % 3]] in self.accepts[c, lineup[c]]
            for c in range(3)
        )

    def has_route(self, without):
        reached = [HOME]
        for lineup in reached:
            for c, r in self.speaks.keys() - without:
                flipped = lineup[:c] + (r,) + lineup[c + 1:]
                if flipped not in reached and self.is_compatible(flipped):
                    reached.append(flipped)
        return TARGET in reached

    def check_links(self):
        current = self.bench / "current"
        lineup = tuple(int((current / component).resolve().name) for component in COMPONENTS)
        assert self.is_compatible(lineup), (self.bench, lineup)
        for component, release in zip(COMPONENTS, lineup):
            names = sorted(os.listdir(current / component))
            assert names == ["check", "payload", "release.json", "seal.json"], (self.bench, names)
            assert (current / component / "payload").read_bytes() == payload(component, release)
        return lineup

    def add_hook(self):
        (self.bench / "running").mkdir()
        for component, release in zip(COMPONENTS, HOME):
            (self.bench / "running" / component).symlink_to(str(release))
        halfway("hook", "-b", self.bench, HOOK)

    def check_programs(self):
        lineup = tuple(int(os.readlink(self.bench / "running" / name)) for name in COMPONENTS)
        assert self.is_compatible(lineup), (self.bench, lineup)
        assert not (self.bench / "too-soon").exists(), self.bench
        return lineup

    def start(self, *words):
        command = [PROGRAM, *words, "-b", self.bench, "-c", self.catalog]
        return subprocess.Popen(command, stdout=subprocess.DEVNULL)

    def run_watched(self, words, kill_chance):
        """Returns the exit code. The program is frozen whenever the links are checked."""
        process = self.start(*words)
        try:
            while process.poll() is None:
                os.kill(process.pid, signal.SIGSTOP)
                event = os.waitid(os.P_PID, process.pid, os.WSTOPPED | os.WEXITED | os.WNOWAIT)
                self.check_links()
                if self.has_hook:
                    self.check_programs()
                is_unfinished = (self.bench / "unfinished-update.json").exists()
                if event.si_code != os.CLD_STOPPED:
                    break
                if is_unfinished and self.rng.random() < kill_chance:
                    break
                os.kill(process.pid, signal.SIGCONT)
                time.sleep(self.rng.uniform(0, 0.004))
        finally:
            process.kill()
        return process.wait()

    def play(self, tally):
        assert self.start("init", *operands(HOME)).wait() == DONE
        if self.has_hook:
            self.add_hook()
        code = self.run_watched(["update", *operands(TARGET)], kill_chance=0.2)
        for kill_chance in [0.2] * 10 + [0]:
            if code == -signal.SIGKILL:
                tally["kills"] += 1
                code = self.run_watched(["resume"], kill_chance)

        if self.has_route(without=self.faulty):
            expected = (DONE, TARGET)
        else:
            expected = (WENT_HOME if self.has_route(without=set()) else BLOCKED, HOME)
        assert (code, self.check_links()) == expected, (self.bench, code, expected)
        if self.has_hook:
            assert self.check_programs() == self.check_links(), self.bench
        tally[code] += 1


for has_hook, seeds in [(False, range(40)), (True, range(40, 80))]:
    tally = Counter()
    for seed in seeds:
        Trial(seed, has_hook).play(tally)
    print(dict(tally))
    assert all(tally[kind] > 0 for kind in ["kills", DONE, BLOCKED, WENT_HOME])
