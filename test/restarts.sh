#!/bin/sh
# Takes one bench through failed restarts with a real hook, and checks all that the program prints.
set -eu
. "$(dirname "$0")/helpers.sh"

publish_generations
expect 0 init -c catalog camera=1 planning=1 radar=1 <<END
staged camera=1
staged planning=1
staged radar=1
linked camera=1 planning=1 radar=1
END

expect 0 hook "$hook" <<END
restart hook: $hook
END

route="4 flips to camera=2 planning=2 radar=2
  1. planning: 1 -> 1.5 (bridge)
  2. camera: 1 -> 2
  3. radar: 1 -> 2
  4. planning: 1.5 -> 2"
until_camera_is_back="flipped to planning=1.5
starting planning 1.5
restarted planning=1.5
flipped to camera=2
starting camera 2
restarted camera=2
flipped to radar=2
radar=2 failed to restart: it exited with 7
flipped to radar=1
starting radar 1
restarted radar=1
no safe sequence leads to camera=2 planning=2 radar=2
  radar=2 is ruled out by its failed restart
2 flips to camera=1 planning=1 radar=1
  1. camera: 2 -> 1
  2. planning: 1.5 -> 1
flipped to camera=1"

echo radar=2 > broken
expect 4 update -c catalog camera=2 planning=2 radar=2 <<END
$route
staged planning=1.5
staged camera=2
staged radar=2
staged planning=2
$until_camera_is_back
starting camera 1
restarted camera=1
flipped to planning=1
starting planning 1
restarted planning=1
went home to camera=1 planning=1 radar=1
END

echo camera=1 >> broken
expect 5 update -c catalog camera=2 planning=2 radar=2 <<END
$route
$until_camera_is_back
camera=1 failed to restart: it exited with 7
END

expect 5 status <<END
linked camera=1 planning=1.5 radar=1
  camera=1 is owed its restart
  an update is unfinished, heading homeward to camera=1 planning=1 radar=1
END

echo none > broken
expect 4 resume <<END
1 flip to camera=1 planning=1 radar=1
  1. planning: 1.5 -> 1
starting camera 1
restarted camera=1
flipped to planning=1
starting planning 1
restarted planning=1
went home to camera=1 planning=1 radar=1
END

expect 0 update -c catalog camera=2 planning=2 radar=2 <<END
$route
flipped to planning=1.5
starting planning 1.5
restarted planning=1.5
flipped to camera=2
starting camera 2
restarted camera=2
flipped to radar=2
starting radar 2
restarted radar=2
flipped to planning=2
starting planning 2
restarted planning=2
updated to camera=2 planning=2 radar=2
END

publish_broken catalog/radar/2x '"tracks": [2]' ''
expect 4 update -c catalog radar=2x <<END
1 flip to camera=2 planning=2 radar=2x
  1. radar: 2 -> 2x
staged radar=2x
flipped to radar=2x
starting radar 2x
restarted radar=2x
radar=2x failed its self-test: access is denied
no safe sequence leads to camera=2 planning=2 radar=2x
  radar=2x is ruled out by its failed self-test
1 flip to camera=2 planning=2 radar=2
  1. radar: 2x -> 2
flipped to radar=2
starting radar 2
restarted radar=2
went home to camera=2 planning=2 radar=2
END
