#!/bin/sh
# Checks that a path only pays for the barriers that are near it. A map with hundreds of walls is
# compared with one with none, in processor time, so that the machine's speed doesn't matter.
set -eu
. "$(dirname "$0")/helpers.sh"

awk 'BEGIN {
  print "area 0 0 1500 1000"
  for (i = 0; i < 60; i++)
    print "source Bar " i ":", i * 617 % 1500, i * 389 % 1000, "3 88 83 76 76 74 70 63 54"
}' > open.txt

in_the_open=$(seconds_to_map open.txt --size 600)

# Takes a name for the walls, and an awk program that prints them.
check() {
  { cat open.txt; awk "BEGIN { $2 }"; } > walled.txt
  walled=$(seconds_to_map walled.txt --size 600)
  echo "$1: $walled s, against $in_the_open s in the open"
  awk "BEGIN { exit !($walled < 75 * $in_the_open) }"
}

check "150 buildings" 'for (i = 0; i < 150; i++) {
  x = i * 271 % 1500; y = i * 563 % 1000
  print "wall Block:", x, y, x + 20, y, 12
  print "wall Block:", x + 20, y, x + 20, y + 15, 12
  print "wall Block:", x + 20, y + 15, x, y + 15, 12
  print "wall Block:", x, y + 15, x, y, 12
}'

check "a winding berm in 600 pieces" 'for (i = 0; i < 600; i++)
  print "berm Bank:", 2.5 * i, 500 + int(200 * sin(i / 50)),
    2.5 * (i + 1), 500 + int(200 * sin((i + 1) / 50)), 8'

check "long walls behind the sources" 'for (i = 1; i <= 600; i++)
  print "wall Yard:", -2000 - i, 1000 + i, 1000 - i, 4000 + i, 10'

check "short walls all around the area" 'for (i = 0; i < 600; i++) {
  x = 750 + int(1000 * cos(i)); y = 500 + int(1000 * sin(i))
  print "wall Shed:", x, y, x + i % 7 + 1, y + i % 5, 10
}'
