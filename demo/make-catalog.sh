#!/bin/sh
# Makes a sample catalog in ./catalog. The argument is the built program.
set -eu
halfway=$1

# release COMPONENT NAME SPEAKS ACCEPTS SELF_TEST
release() {
  folder=catalog/$1/$2
  mkdir -p "$folder/bin"
  printf '{"speaks": {%s}, "accepts": {%s}, "self_test": "bin/check"}\n' "$3" "$4" \
    > "$folder/release.json"
  # The program says what it is. With --stay, it then keeps running.
  printf '#!/bin/sh\necho %s %s\n[ "$1" != --stay ] || exec sleep infinity\n' "$1" "$2" \
    > "$folder/bin/run"
  printf '#!/bin/sh\n%s\n' "$5" > "$folder/bin/check"
  chmod +x "$folder/bin/run" "$folder/bin/check"
  "$halfway" seal "$folder" > /dev/null
}

release camera 1 '"objects": [1]' '"trigger": [1]' true
release camera 2 '"objects": [2]' '"trigger": [2]' true
release radar 1 '"tracks": [1]' '' true
release radar 2 '"tracks": [2]' '' true
release radar 2-faulty '"tracks": [2]' '' 'echo "radar: no echo" >&2; exit 1'
release radar 3 '"tracks": [3]' '' true
release planning 1 '"trigger": [1]' '"objects": [1], "tracks": [1]' true
release planning 1.5 '"trigger": [1, 2]' '"objects": [1, 2], "tracks": [1, 2]' true
release planning 2 '"trigger": [2]' '"objects": [2], "tracks": [2]' true
release planning 3 '"trigger": [2]' '"objects": [2], "tracks": [3]' true
