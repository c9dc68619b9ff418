#!/bin/sh
# Takes one bench through restarts that are owed for a repair and for a flip back, and checks all
# that the program prints.
set -eu
. "$(dirname "$0")/helpers.sh"

publish_generations
publish catalog/radar/3 '"tracks": [3]' ''
publish catalog/planning/3 '"trigger": [2]' '"objects": [2], "tracks": [3]'
rm catalog/radar/1/seal.json
expect_exit 0 "$PROGRAM" seal catalog/radar/1
echo 'sealed 2 entries' | diff - out

expect 0 init -c catalog radar=1 camera=1 planning=1 <<END
staged camera=1
staged planning=1
staged radar=1
linked camera=1 planning=1 radar=1
END

expect 3 plan -c catalog camera=2 planning=3 radar=3 <<END
no safe sequence leads to camera=2 planning=3 radar=3
  the closest that the links can get is camera=2 planning=1.5 radar=1
  planning=3 is blocked: planning=3 accepts tracks v3, but radar=1 speaks v1
  radar=3 is blocked: planning=1.5 accepts tracks v1 or v2, but radar=3 speaks v3
END

# A repair has left radar owed its restart, and camera is still damaged.
printf %s "$hook" > bench/restart-hook
printf radar > bench/owed-restart
echo damaged > bench/releases/camera/1/run
echo none > broken
expect 5 status <<END
linked camera=1 planning=1 radar=1
  camera=1 is incomplete: run doesn't match the seal
  radar=1 is owed its restart
END

expect 0 resume -c catalog <<END
no update is unfinished, and the links are camera=1 planning=1 radar=1
starting radar 1
restarted radar=1
restored camera=1
starting camera 1
restarted camera=1
END
expect_text err replaced/camera/1/copy-1

printf 'camera=2\ncamera=1\n' > broken
expect 5 update -c catalog camera=2 planning=2 radar=2 <<END
4 flips to camera=2 planning=2 radar=2
  1. planning: 1 -> 1.5 (bridge)
  2. camera: 1 -> 2
  3. radar: 1 -> 2
  4. planning: 1.5 -> 2
staged planning=1.5
staged camera=2
staged radar=2
staged planning=2
flipped to planning=1.5
starting planning 1.5
restarted planning=1.5
flipped to camera=2
camera=2 failed to restart: it exited with 7
flipped to camera=1
camera=1 failed to restart: it exited with 7
END

echo none > broken
expect 0 rollback <<END
1 flip to camera=1 planning=1 radar=1
  1. planning: 1.5 -> 1
starting camera 1
restarted camera=1
flipped to planning=1
starting planning 1
restarted planning=1
went home to camera=1 planning=1 radar=1
END

# A later catalog's only bridge fails. It's named as ruled out, and blocks no flip as unavailable.
for component in camera planning radar; do
  mkdir -p later/$component
  cp -R catalog/$component/2 later/$component
done
publish_broken later/planning/1.6 '"trigger": [1, 2]' '"objects": [1, 2], "tracks": [1, 2]'
expect 4 update -c later camera=2 planning=2 radar=2 <<END
4 flips to camera=2 planning=2 radar=2
  1. planning: 1 -> 1.6 (bridge)
  2. camera: 1 -> 2
  3. radar: 1 -> 2
  4. planning: 1.6 -> 2
staged planning=1.6
flipped to planning=1.6
starting planning 1.6
restarted planning=1.6
planning=1.6 failed its self-test: access is denied
no safe sequence leads to camera=2 planning=2 radar=2
  the closest that the links can get is camera=1 planning=1.6 radar=1
  planning=2 is blocked: camera=1 accepts trigger v1, but planning=2 speaks v2
  planning=2 is blocked: planning=2 accepts objects v2, but camera=1 speaks v1
  planning=2 is blocked: planning=2 accepts tracks v2, but radar=1 speaks v1
  planning=1.6 is ruled out by its failed self-test
1 flip to camera=1 planning=1 radar=1
  1. planning: 1.6 -> 1
flipped to planning=1
starting planning 1
restarted planning=1
went home to camera=1 planning=1 radar=1
END
