#!/bin/sh
# Checks that limits cost little. 100 sources, 600 walls and 300 addresses are mapped without limits,
# with usual ones, and with one that needs the deepest cuts, and are compared in processor time.
set -eu
. "$(dirname "$0")/helpers.sh"

busy_district > unlimited.txt
unlimited=$(seconds_to_map unlimited.txt --size 700)

# Takes a name for the limits, and an awk program that prints them.
check() {
  { cat unlimited.txt; awk "BEGIN { $2 }"; } > limited.txt
  limited=$(seconds_to_map limited.txt --size 700)
  echo "$1: $limited s, against $unlimited s without"
  awk "BEGIN { exit !($limited < 2 * $unlimited) }"
  head -n 301 limited.out | cmp - unlimited.out
  tail -n 101 limited.out | grep -q "^Bar 99 .* Main Street, "
}

check "60 zones" 'print "limit Homes: 45 62 55 48 43 40 37 35 33"; print "limit Shops: 55"
  for (i = 0; i < 60; i++) {
    x = i * 311 % 1400; y = i * 197 % 900
    print "zone Shops:", x, y, x + 200, y, x + 200, y + 90, x, y + 120
  }'

check "silence" 'print "limit Silence: 0 0 0 0 0 0 0 0 0"'
