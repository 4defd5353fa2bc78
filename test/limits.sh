#!/bin/sh
# Checks that limits cost little. 100 sources, 600 walls and 300 addresses are mapped without limits,
# with usual ones, and with one that needs the deepest cuts, and are compared in processor time.
set -eu

awk 'BEGIN {
  print "area 0 0 1500 1000"
  for (i = 0; i < 100; i++)
    print "source Bar " i ":", i * 617 % 1500, i * 389 % 1000, 5, 80 + i % 23, "83 76 76", 70 + i % 17, "70 63 54"
  for (i = 0; i < 600; i++) {
    x = i * 271 % 1500; y = i * 563 % 1000
    print "wall Wall " i ":", x, y, x + i * 7 % 41 - 20, y + i * 11 % 20 + 1, 12
  }
  for (i = 0; i < 300; i++)
    print "address " i " Main Street:", i * 733 % 1499, i * 457 % 997
}' > unlimited.txt

seconds_to_map() {
  ("$PROGRAM" "$1" map.ppm --size 700 > table && times) > spent
  awk -F '[ms ]+' 'NR == 2 { print 60 * ($1 + $3) + $2 + $4 }' spent
}

unlimited=$(seconds_to_map unlimited.txt)
mv table levels

# Takes a name for the limits, and an awk program that prints them.
check() {
  { cat unlimited.txt; awk "BEGIN { $2 }"; } > limited.txt
  limited=$(seconds_to_map limited.txt)
  echo "$1: $limited s, against $unlimited s without"
  awk "BEGIN { exit !($limited < 2 * $unlimited) }"
  head -n 301 table | cmp - levels
  tail -n 101 table | grep -q "^Bar 99 .* Main Street, "
}

check "60 zones" 'print "limit Homes: 45 62 55 48 43 40 37 35 33"; print "limit Shops: 55"
  for (i = 0; i < 60; i++) {
    x = i * 311 % 1400; y = i * 197 % 900
    print "zone Shops:", x, y, x + 200, y, x + 200, y + 90, x, y + 120
  }'

check "silence" 'print "limit Silence: 0 0 0 0 0 0 0 0 0"'
