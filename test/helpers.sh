# What the shell scripts share. Each starts in an empty folder, with the built program in $PROGRAM.

# publish FOLDER SPEAKS ACCEPTS [SELF_TEST]: seals a release at CATALOG/COMPONENT/RELEASE. Its file
# `run` says which it is, as in "radar 1".
publish() {
  mkdir -p "$1"
  echo "${1#*/}" | tr / ' ' > "$1/run"
  echo "{\"speaks\": {${2-}}, \"accepts\": {${3-}}${4:+, \"self_test\": \"$4\"}}" > "$1/release.json"
  "$PROGRAM" seal "$1" > /dev/null
}

# publish_broken FOLDER SPEAKS ACCEPTS: the release is complete, but its self-test isn't executable.
# `seal` would refuse that, so the mode is changed afterward, in the seal too.
publish_broken() {
  mkdir -p "$1"
  echo '#!/bin/sh' > "$1/check"
  chmod 755 "$1/check"
  publish "$1" "${2-}" "${3-}" check
  chmod 644 "$1/check"
  sed -i "s/\"mode\": $((0755))/\"mode\": $((0644))/" "$1/seal.json"
}

# Publishes releases 1 and 2 of camera, radar and planning, and the bridge planning=1.5.
publish_generations() {
  for n in 1 2; do
    publish catalog/camera/$n "\"objects\": [$n]" "\"trigger\": [$n]"
    publish catalog/radar/$n "\"tracks\": [$n]" ''
    publish catalog/planning/$n "\"trigger\": [$n]" "\"objects\": [$n], \"tracks\": [$n]"
  done
  publish catalog/planning/1.5 '"trigger": [1, 2]' '"objects": [1, 2], "tracks": [1, 2]'
}

# A hook that fails for the releases that are listed in the file `broken`.
hook='grep -qxF "$COMPONENT=$RELEASE" ../broken && exit 7; echo "starting $(cat current/$COMPONENT/run)"'

# expect_exit CODE COMMAND...: runs a command, and saves what it prints in the files out and err.
expect_exit() {
  expected_code=$1
  shift
  code=0
  "$@" < /dev/null > out 2> err || code=$?
  if [ "$code" != "$expected_code" ]; then
    echo "$*: expected exit code $expected_code, but got $code: $(cat out err)"
    exit 1
  fi
}

# expect CODE ARGUMENT...: runs the program on `bench`. The expected output is on standard input.
expect() {
  expected_code=$1
  shift
  expect_exit "$expected_code" "$PROGRAM" "$@" -b bench
  diff - out || { echo "$*: the output differs: $(cat err)"; exit 1; }
}

# expect_text FILE TEXT
expect_text() {
  grep -qF -- "$2" "$1" || { echo "expected '$2' in $1, but got: $(cat "$1")"; exit 1; }
}
