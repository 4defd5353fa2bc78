#!/bin/sh
# Tries the built program on real links and a real full device.
set -eu
example=$(dirname "$0")/../examples/canal-street.txt

exits_with() {
  expected=$1
  shift
  status=0
  "$PROGRAM" "$@" --size 100 2> errors || status=$?
  if [ "$status" -ne "$expected" ]; then
    echo "$*: expected exit code $expected, but got $status" >&2
    exit 1
  fi
}

cp "$example" scene.txt
ln -s scene.txt soft
ln scene.txt hard
for link in soft hard; do
  exits_with 2 scene.txt $link
  exits_with 2 $link scene.txt
  cmp "$example" scene.txt
done

ln -s loop loop
exits_with 3 scene.txt loop

if [ -c /dev/full ]; then
  exits_with 3 scene.txt map.ppm > /dev/full
  grep -q "the table is incomplete" errors
fi
