#!/bin/sh
# Runs the built program, $PROGRAM, on the example that README.md shows.
set -eu
project=$(dirname "$0")/..

"$PROGRAM" "$project/examples/canal-street.txt" map.ppm > table
diff "$project/test/canal-street.out" table
