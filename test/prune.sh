#!/bin/sh
# Clears the old releases off one bench, and checks all that the program prints.
set -eu
. "$(dirname "$0")/helpers.sh"

publish_generations
expect 0 init -c catalog camera=1 planning=1 radar=1 <<END
staged camera=1
staged planning=1
staged radar=1
linked camera=1 planning=1 radar=1
END

# put PATH TEXT
put() {
  mkdir -p "$(dirname "bench/$1")"
  echo "$2" > "bench/$1"
}

mine="releases/notes.txt:releases/radar/notes.txt:releases/radar/.upload/run:releases/old stuff/1/run"
mine="$mine:replaced/radar/0/copy-1/run"
IFS=:
for path in $mine; do put "$path" mine; done
expect 0 prune <<END
nothing to prune
END

expect 0 update -c catalog camera=2 planning=2 radar=2 <<END
4 flips to camera=2 planning=2 radar=2
  1. planning: 1 -> 1.5 (bridge)
  2. camera: 1 -> 2
  3. radar: 1 -> 2
  4. planning: 1.5 -> 2
staged planning=1.5
staged camera=2
staged radar=2
staged planning=2
flipped to planning=1.5
flipped to camera=2
flipped to radar=2
flipped to planning=2
updated to camera=2 planning=2 radar=2
END

put releases/camera/1/logs/today.txt started
put releases/radar/1/run damaged
put releases/lidar/9/run 'lidar 9'
put releases/lidar/10/run 'lidar 10'
expect 0 prune <<END
removed camera=1
removed lidar=10
removed lidar=9
removed planning=1
removed planning=1.5
removed radar=1
pruned 6 releases
END

publish catalog/radar/0 '"tracks": [1]' ''
mv catalog/radar/0 bench/releases/radar/0
expect 0 prune <<END
removed radar=0
pruned 1 release
END

expect 0 status <<END
linked camera=2 planning=2 radar=2
END

expect 0 update -c catalog camera=1 planning=1 radar=1 <<END
4 flips to camera=1 planning=1 radar=1
  1. planning: 2 -> 1.5 (bridge)
  2. camera: 2 -> 1
  3. radar: 2 -> 1
  4. planning: 1.5 -> 1
staged planning=1.5
staged camera=1
staged radar=1
staged planning=1
flipped to planning=1.5
flipped to camera=1
flipped to radar=1
flipped to planning=1
updated to camera=1 planning=1 radar=1
END

for path in $mine; do grep -qx mine "bench/$path"; done

# A bench with no links.
rm -r bench
mkdir -p bench/releases/radar
cp -R catalog/radar/1 bench/releases/radar
expect 1 prune < /dev/null
grep -q links err
diff -r catalog/radar/1 bench/releases/radar/1

# Links that work, by way of others that leave the bench or pass through an old release.
unset IFS
for latest in ../../../bench/releases/radar/1 1/next; do
  rm -r bench
  "$PROGRAM" init -b bench -c catalog camera=1 planning=1.5 radar=2 > /dev/null
  "$PROGRAM" update -b bench -c catalog radar=1 > /dev/null
  ln -s ../2 bench/releases/radar/1/next
  ln -s "$latest" bench/releases/radar/latest
  ln -sfn ../releases/radar/latest bench/current/radar
  cp bench/current/radar/run before
  expect 1 prune < /dev/null
  echo 'halfway: current/radar reaches its release through another symbolic link' | diff - err
  diff before bench/current/radar/run
  ls -d bench/releases/radar/1 bench/releases/radar/2 > /dev/null
done
