#!/usr/bin/env python3
"""Runs the built program on far more than a three-program bench needs, and prints the times."""
import os
import subprocess
import time
from pathlib import Path

from helpers import PROGRAM, publish


def run(expected_code, bench, words):
    began = time.monotonic()
    command = [PROGRAM, *words.split(), "-b", bench, "-c", "catalog"]
    result = subprocess.run(command, capture_output=True, text=True)
    print(f"{time.monotonic() - began:.2f} s: {words}")
    assert result.returncode == expected_code, result
    return result.stdout


# Five components with ten releases each. Only the camera's last release speaks v2, and only
# planning's last accepts it, so the search has to visit the 81,000 other safe lineups.
COMPONENTS = ["camera", "gateway", "lidar", "planning", "radar"]
for component in COMPONENTS:
    for number in range(10):
        objects = {"objects": [2 if number == 9 else 1]}
        speaks = objects if component == "camera" else {}
        accepts = objects if component == "planning" else {}
        publish(f"catalog/{component}/{number}", speaks, accepts)

newest = " ".join(f"{component}=9" for component in COMPONENTS)
run(0, "wide", "init " + newest.replace("9", "0"))
assert "camera=9 is blocked" in run(3, "wide", f"update {newest}")
publish("catalog/planning/bridge", accepts={"objects": [1, 2]})
assert run(0, "wide", f"update {newest}").startswith("6 flips")

# A release with one large file and many small ones.
publish("catalog/maps/1")
tiles = Path("catalog/maps/2/tiles")
tiles.mkdir(parents=True)
for number in range(2000):
    (tiles / str(number)).write_text(str(number))
with open("catalog/maps/2/model", "wb") as model:
    model.truncate(256 << 20)
publish("catalog/maps/2")

run(0, "heavy", "init maps=1")
run(0, "heavy", "update maps=2")
assert len(os.listdir("heavy/current/maps/tiles")) == 2000
assert os.path.getsize("heavy/current/maps/model") == 256 << 20
