#!/bin/sh
# Checks that exemptions end, cost little, and change no level, verdict or pixel, on a scene of 100
# sources, 600 walls and 300 addresses. The runs are compared in processor time.
set -eu
. "$(dirname "$0")/helpers.sh"

busy_district > unlimited.txt

# Takes a limit's figures, and the numbers of the bars that are exempt.
check() {
  { cat unlimited.txt; echo "limit Homes: $1"; } > plain.txt
  { cat plain.txt; for bar in $2; do echo "exempt Bar $bar"; done; } > exempted.txt
  plain=$(seconds_to_map plain.txt --size 200)
  exempted=$(seconds_to_map exempted.txt --size 200)
  echo "$1: $exempted s, against $plain s with no exemptions"
  awk "BEGIN { exit !($exempted < 2 * $plain) }"

  # The first two tables have the levels and the verdicts.
  for run in plain exempted; do awk -v RS= 'NR <= 2' $run.out > $run.heard; done
  cmp plain.heard exempted.heard
  cmp plain.ppm exempted.ppm
}

# By itself, Bar 0 is 94.0 dB at 63 Hz at the address that's on the same spot.
check "200 94 - - - - - - -" 0
grep -q "^Bar 0  *-  exempt$" exempted.out
grep -q "^Bar 90 .*  0 Main Street, 63$" exempted.out

check 45 "$(seq 0 2 98)"
grep -q "^No cuts are given" exempted.out
