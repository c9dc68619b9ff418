#!/bin/sh
# Takes the demo's bench through real self-tests that fail, hang, leave a process or do damage.
set -eu
. "$(dirname "$0")/helpers.sh"

# The simulated disk has no named pipes, so this is tried here.
mkdir release
echo '{"speaks": {}, "accepts": {}}' > release/release.json
expect_exit 0 "$PROGRAM" seal release

mkfifo release/pipe
expect_exit 2 "$PROGRAM" seal release
expect_text err "pipe: it isn't a file"

halfway() { "$PROGRAM" "$@" -b bench -c catalog; }

# Starts each program from its link.
expect_running() {
  found=$(echo $(for link in bench/current/*; do "$link/bin/run"; done))
  [ "$found" = "$1" ] || { echo "expected $1, but found $found"; exit 1; }
}

set_radar_test() {
  printf '#!/bin/sh\n%s\n' "$1" > catalog/radar/2/bin/check
  expect_exit 0 "$PROGRAM" seal catalog/radar/2
}

"$(dirname "$0")/../demo/make-catalog.sh" "$PROGRAM"
expect_exit 0 halfway init camera=1 planning=1 radar=1

expect_exit 3 halfway update camera=2 planning=3 radar=3
expect_text out 'radar=3 is blocked: planning=1.5 accepts tracks v1 or v2, but radar=3 speaks v3'

expect_exit 4 halfway update camera=2 planning=2 radar=2-faulty
expect_text err 'radar: no echo'

# With its only copy of planning=1 damaged, the bench would have no way home.
echo '# edited' >> bench/releases/planning/1/bin/run
mv catalog/planning/1 withdrawn
expect_exit 3 halfway update camera=2 planning=2 radar=2-faulty
expect_text out 'there would be no way home to camera=1 planning=1 radar=1'
expect_running 'camera 1 planning 1 radar 1'
mv withdrawn catalog/planning/1

set_radar_test 'sleep 60'
expect_exit 4 halfway update camera=2 planning=2 radar=2 --test-timeout 5s
expect_text out 'radar=2 failed its self-test: it timed out'

set_radar_test 'sleep 60 &'
expect_exit 4 halfway update camera=2 planning=2 radar=2
expect_text out 'radar=2 failed its self-test: it left a process running'
expect_running 'camera 1 planning 1 radar 1'

set_radar_test 'rm current/camera/bin/run'
expect_exit 4 halfway update camera=2 planning=2 radar=2
expect_text out 'radar=2 failed its self-test: it left camera=2 incomplete: bin/run is missing'
expect_text out 'restored camera=2'
expect_exit 0 "$PROGRAM" status -b bench

# A self-test runs in the bench's folder, after its own flip and before the next.
set_radar_test '[ "$(current/radar/bin/run), $(current/planning/bin/run)" = "radar 2, planning 1.5" ]'
expect_exit 0 halfway update camera=2 planning=2 radar=2
expect_running 'camera 2 planning 2 radar 2'
expect_exit 0 "$PROGRAM" status -b bench
