#!/bin/sh
# Takes one bench through failed self-tests and retries, and checks all that the built program prints.
set -eu
. "$(dirname "$0")/helpers.sh"

publish_broken catalog/a/1
for release in a/2 b/1 b/2; do publish "catalog/$release"; done

expect 5 init -c catalog a=1 b=1 <<END
staged a=1
staged b=1
linked a=1 b=1
a=1 failed its self-test: access is denied
END

expect 5 status <<END
linked a=1 b=1
  a=1 failed its self-test
END

expect 5 update -c catalog b=2 <<END
1 flip to a=1 b=2
  1. b: 1 -> 2
staged b=2
flipped to b=2
a=1 failed its self-test: access is denied
END

expect 5 resume <<END
no update is unfinished, and the links are a=1 b=2
a=1 failed its self-test: access is denied
END

expect 0 update -c catalog a=2 <<END
1 flip to a=2 b=2
  1. a: 1 -> 2
staged a=2
flipped to a=2
updated to a=2 b=2
END

# The bench's a=2 is damaged, the catalog has dropped it, and the one flip that mends this fails.
echo edited > bench/releases/a/2/run
publish_broken later/a/3
stuck="no safe sequence leads to a=3 b=2
  a=3 is ruled out by its failed self-test
no safe sequence leads to a=2 b=2
  a=2 isn't available"

expect 5 update -c later a=3 <<END
1 flip to a=3 b=2
  1. a: 2 -> 3
there would be no way home to a=2 b=2
  a=2 isn't available
staged a=3
flipped to a=3
a=3 failed its self-test: access is denied
$stuck
END

expect 5 update -c later a=3 <<END
0 flips to a=3 b=2
a=3 failed its self-test: access is denied
$stuck
END

expect 5 resume -c unmounted <<END
$stuck
END
grep -q unmounted err
