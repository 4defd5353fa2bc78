#!/bin/sh
# Runs each example in README.md, and checks that its output ends with the block that's shown next.
set -eu
project=$(dirname "$0")/..
ln -s "$project/examples" examples

# Example N's arguments go to N.args, and the next indented block to N.shown.
awk '
  /^    tmp\/noise-map / { n++; sub(/^    tmp\/noise-map /, ""); print > (n ".args"); part = "command"; next }
  part == "command" && /^[^ ]/ { part = "prose" }
  part == "prose" && /^    / { part = "output" }
  part == "output" && /^[^ ]/ { part = "" }
  part == "output" { print substr($0, 5) > (n ".shown") }
' "$project/README.md"

test "$(ls ./*.args | wc -l)" -eq "$(ls examples | wc -l)"
for args in ./*.args; do
  sed '$d' "${args%.args}.shown" > shown  # A blank line ends the block.
  test -s shown
  "$PROGRAM" $(cat "$args") > printed
  tail -n "$(wc -l < shown)" printed | diff shown -
done
