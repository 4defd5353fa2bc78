#!/bin/sh
# Runs the built program, $PROGRAM, on the example that README.md shows.
set -eu
project=$(dirname "$0")/..

"$PROGRAM" "$project/examples/canal-street.txt" map.ppm > table
diff "$project/test/canal-street.out" table

# By default the map is 1,000 pixels wide, inside the page's margins.
test "$(head -n 2 map.ppm | tail -n 1)" = "1048 839"
