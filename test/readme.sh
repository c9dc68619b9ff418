#!/bin/sh
# Runs the README's examples, and checks what they print and that its hook replaces the programs.
set -eu

halfway=$PROGRAM demo=$(dirname "$0")/../demo
trap 'kill $(cat bench/run/*.pid)' EXIT

# All of its shell blocks, apart from the two lines that choose the folders.
awk '/^```/ { is_shell = /^```sh/; next } is_shell' "$demo/../README.md" | tail -n +3 > blocks
set +e
. ./blocks > out
set -e

# Each block of output that it shows was printed.
awk '/^```/ { count += is_text = /^```text/; next } is_text { print > "shown-" count }' \
  "$demo/../README.md"
for shown in shown-*; do
  case $(cat out) in
    *"$(cat "$shown")"*) ;;
    *) echo "expected $(cat "$shown"), but got $(cat out)"; exit 1 ;;
  esac
done

expect_running() {
  found=$(echo $(cat bench/run/*.log))
  [ "$found" = "$1" ] || { echo "expected $1, but found $found: $(cat out)"; exit 1; }
  for lock in bench/run/*.lock; do
    if flock -n "$lock" true; then echo "nothing holds $lock"; exit 1; fi
  done
}

expect_running 'camera 1 planning 1 radar 1'
earlier=$(cat bench/run/*.pid)
"$halfway" update -b bench -c catalog camera=2 planning=2 radar=2 --test-timeout 30s > out
expect_running 'camera 2 planning 2 radar 2'
for pid in $earlier; do
  if grep -qs sleep "/proc/$pid/cmdline"; then echo "an old program is still running"; exit 1; fi
done
