#!/bin/sh
# Checks that exemptions end, cost little, and change no level, verdict or pixel, on a scene of 100
# sources, 600 walls and 300 addresses. The runs are compared in processor time.
set -eu

awk 'BEGIN {
  print "area 0 0 1500 1000"
  for (i = 0; i < 100; i++)
    print "source Bar " i ":", i * 617 % 1500, i * 389 % 1000, 5, 80 + i % 23, "83 76 76", 70 + i % 17, "70 63 54"
  for (i = 0; i < 600; i++) {
    x = i * 271 % 1500; y = i * 563 % 1000
    print "wall Wall " i ":", x, y, x + i * 7 % 41 - 20, y + i * 11 % 20 + 1, 12
  }
  for (i = 0; i < 300; i++)
    print "address " i " Main Street:", i * 733 % 1499, i * 457 % 997
}' > unlimited.txt

# Maps NAME.txt to NAME.ppm, and leaves the tables of levels and verdicts in NAME.heard.
seconds_to_map() {
  ("$PROGRAM" "$1.txt" "$1.ppm" --size 200 > "$1.out" && times) > spent
  awk -v RS= 'NR <= 2' "$1.out" > "$1.heard"
  awk -F '[ms ]+' 'NR == 2 { print 60 * ($1 + $3) + $2 + $4 }' spent
}

# Takes a limit's figures, and the numbers of the bars that are exempt.
check() {
  { cat unlimited.txt; echo "limit Homes: $1"; } > plain.txt
  { cat plain.txt; for bar in $2; do echo "exempt Bar $bar"; done; } > exempted.txt
  plain=$(seconds_to_map plain)
  exempted=$(seconds_to_map exempted)
  echo "$1: $exempted s, against $plain s with no exemptions"
  awk "BEGIN { exit !($exempted < 2 * $plain) }"
  cmp plain.heard exempted.heard
  cmp plain.ppm exempted.ppm
}

# By itself, Bar 0 is 94.0 dB at 63 Hz at the address that's on the same spot.
check "200 94 - - - - - - -" 0
grep -q "^Bar 0  *-  exempt$" exempted.out
grep -q "^Bar 90 .*  0 Main Street, 63$" exempted.out

check 45 "$(seq 0 2 98)"
grep -q "^No cuts are given" exempted.out
