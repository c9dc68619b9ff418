#!/bin/sh
# Replaces one bench's linked releases under a real hook, and checks all that the program prints.
set -eu
. "$(dirname "$0")/helpers.sh"

publish catalog/camera/1 '"objects": [1]' ''
for n in 1 2; do
  publish catalog/planning/$n '' '"objects": [1], "tracks": [1]'
  publish catalog/radar/$n "\"tracks\": [$n]" ''
done

echo none > broken
echo true > extra
"$PROGRAM" init -b bench -c catalog camera=1 planning=1 radar=1 > /dev/null
"$PROGRAM" hook -b bench "$hook; . ../extra" > /dev/null

echo damaged > bench/releases/radar/1/run
cp -R catalog/planning/2 bench/releases/planning
expect 0 update -c catalog planning=2 <<END
1 flip to camera=1 planning=2 radar=1
  1. planning: 1 -> 2
staged radar=1
starting radar 1
restarted radar=1
flipped to planning=2
starting planning 2
restarted planning=2
updated to camera=1 planning=2 radar=1
END

echo lost > bench/releases/planning/2/seal.json
publish catalog/planning/2 '' '"objects": [1], "tracks": [1, 2]'
cp -R catalog/radar/2 bench/releases/radar
expect 0 update -c catalog radar=2 <<END
1 flip to camera=1 planning=2 radar=2
  1. radar: 1 -> 2
staged planning=2
starting planning 2
restarted planning=2
flipped to radar=2
starting radar 2
restarted radar=2
updated to camera=1 planning=2 radar=2
END

# Two seals are lost, and this catalog only has a copy of one of those releases.
for path in planning/2 radar/2; do echo lost > bench/releases/$path/seal.json; done
publish later/camera/1 '"objects": [1]' ''
publish later/radar/3 '"tracks": [3]' ''
publish later/planning/2 '' '"objects": [1], "tracks": [3]'
expect 3 update -c later radar=3 <<END
no safe sequence leads to camera=1 planning=2 radar=3
  planning=2 isn't available
END

for path in planning/2 radar/2; do cp catalog/$path/seal.json bench/releases/$path; done
echo damaged > bench/releases/camera/1/run
echo camera=1 > broken
expect 5 update -c catalog radar=1 <<END
1 flip to camera=1 planning=2 radar=1
  1. radar: 2 -> 1
staged camera=1
camera=1 failed to restart: it exited with 7
END

echo none > broken
echo 'if [ "$COMPONENT" = radar ]; then
  mv releases/radar/1 releases/radar/kept; ln -s kept releases/radar/1
fi' > extra
expect 0 resume -c catalog <<END
1 flip to camera=1 planning=2 radar=1
  1. radar: 2 -> 1
starting camera 1
restarted camera=1
flipped to radar=1
starting radar 1
restarted radar=1
updated to camera=1 planning=2 radar=1
END

expect 1 prune < /dev/null
grep -q radar err
