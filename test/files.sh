#!/bin/sh
# Tries the built program on real links, pipes and devices.
set -eu
example=$(dirname "$0")/../examples/canal-street.txt

exits_with() {
  expected=$1
  shift
  status=0
  "$PROGRAM" "$@" --size 100 2> errors || status=$?
  if [ "$status" -ne "$expected" ]; then
    echo "$*: expected exit code $expected, but got $status" >&2
    exit 1
  fi
}

cp "$example" scene.txt
ln -s scene.txt soft
ln scene.txt hard
for link in soft hard; do
  exits_with 2 scene.txt $link
  exits_with 2 $link scene.txt
  cmp "$example" scene.txt
done

# Another scene is as safe behind a link as by its own name.
cp "$example" other.txt
ln -s other.txt other
exits_with 2 scene.txt other
cmp "$example" other.txt

# These have nothing to lose, and aren't read, which for the pipe would wait forever.
mkdir folder
mkfifo pipe
ln -s new.ppm dangling
exits_with 3 scene.txt folder
exits_with 3 scene.txt pipe
exits_with 0 scene.txt /dev/null > table
exits_with 0 scene.txt dangling > table
test "$(head -n 1 new.ppm)" = P6

ln -s loop loop
exits_with 3 scene.txt loop

if [ -c /dev/full ]; then
  exits_with 3 scene.txt map.ppm > /dev/full
  grep -q "the table is incomplete" errors
fi
