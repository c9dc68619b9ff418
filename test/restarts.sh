#!/bin/sh
# Takes one bench through failed restarts with a real hook, and checks all that the program prints.
set -eu

# publish COMPONENT RELEASE SPEAKS ACCEPTS
publish() {
  mkdir -p "catalog/$1/$2"
  echo "$1 $2" > "catalog/$1/$2/run"
  echo "{\"speaks\": {$3}, \"accepts\": {$4}}" > "catalog/$1/$2/release.json"
  "$PROGRAM" seal "catalog/$1/$2" > /dev/null
}

# expect CODE ARGUMENT...: the expected output is on standard input.
expect() {
  expected_code=$1
  shift
  code=0
  "$PROGRAM" "$@" -b bench < /dev/null > out 2> err || code=$?
  if ! diff - out || [ "$code" != "$expected_code" ]; then
    echo "$*: expected exit code $expected_code, and got $code: $(cat err)"
    exit 1
  fi
}

for n in 1 2; do
  publish camera $n "\"objects\": [$n]" "\"trigger\": [$n]"
  publish radar $n "\"tracks\": [$n]" ''
  publish planning $n "\"trigger\": [$n]" "\"objects\": [$n], \"tracks\": [$n]"
done
publish planning 1.5 '"trigger": [1, 2]' '"objects": [1, 2], "tracks": [1, 2]'

expect 0 init -c catalog camera=1 planning=1 radar=1 <<END
staged camera=1
staged planning=1
staged radar=1
linked camera=1 planning=1 radar=1
END

hook='grep -qxF "$COMPONENT=$RELEASE" ../broken && exit 7; echo "starting $(cat current/$COMPONENT/run)"'
expect 0 hook "$hook" <<END
restart hook: $hook
END

route="4 flips to camera=2 planning=2 radar=2
  1. planning: 1 -> 1.5 (bridge)
  2. camera: 1 -> 2
  3. radar: 1 -> 2
  4. planning: 1.5 -> 2"
until_camera_is_back="flipped to planning=1.5
starting planning 1.5
restarted planning=1.5
flipped to camera=2
starting camera 2
restarted camera=2
flipped to radar=2
radar=2 failed to restart: it exited with 7
flipped to radar=1
starting radar 1
restarted radar=1
no safe sequence leads to camera=2 planning=2 radar=2
  radar=2 is ruled out by its failed restart
2 flips to camera=1 planning=1 radar=1
  1. camera: 2 -> 1
  2. planning: 1.5 -> 1
flipped to camera=1"

echo radar=2 > broken
expect 4 update -c catalog camera=2 planning=2 radar=2 <<END
$route
staged planning=1.5
staged camera=2
staged radar=2
staged planning=2
$until_camera_is_back
starting camera 1
restarted camera=1
flipped to planning=1
starting planning 1
restarted planning=1
went home to camera=1 planning=1 radar=1
END

echo camera=1 >> broken
expect 5 update -c catalog camera=2 planning=2 radar=2 <<END
$route
$until_camera_is_back
camera=1 failed to restart: it exited with 7
END

expect 5 status <<END
linked camera=1 planning=1.5 radar=1
  camera=1 is owed its restart
  an update is unfinished, heading homeward to camera=1 planning=1 radar=1
END

echo none > broken
expect 4 resume <<END
1 flip to camera=1 planning=1 radar=1
  1. planning: 1.5 -> 1
starting camera 1
restarted camera=1
flipped to planning=1
starting planning 1
restarted planning=1
went home to camera=1 planning=1 radar=1
END

expect 0 update -c catalog camera=2 planning=2 radar=2 <<END
$route
flipped to planning=1.5
starting planning 1.5
restarted planning=1.5
flipped to camera=2
starting camera 2
restarted camera=2
flipped to radar=2
starting radar 2
restarted radar=2
flipped to planning=2
starting planning 2
restarted planning=2
updated to camera=2 planning=2 radar=2
END

# This release's self-test isn't executable.
mkdir catalog/radar/2x
cd catalog/radar/2x
echo 'radar 2x' > run
echo '{"speaks": {"tracks": [2]}, "accepts": {}, "self_test": "check"}' > release.json
echo '#!/bin/sh' > check
chmod 755 check
"$PROGRAM" seal . > /dev/null
chmod 644 check
sed -i "s/\"mode\": $((0755))/\"mode\": $((0644))/" seal.json
cd ../../..

expect 4 update -c catalog radar=2x <<END
1 flip to camera=2 planning=2 radar=2x
  1. radar: 2 -> 2x
staged radar=2x
flipped to radar=2x
starting radar 2x
restarted radar=2x
radar=2x failed its self-test: access is denied
no safe sequence leads to camera=2 planning=2 radar=2x
  radar=2x is ruled out by its failed self-test
1 flip to camera=2 planning=2 radar=2
  1. radar: 2x -> 2
flipped to radar=2
starting radar 2
restarted radar=2
went home to camera=2 planning=2 radar=2
END
