#!/bin/sh
# Checks that looking for room on a crowded map stays cheap. 20,000 addresses on the map are compared
# with the same ones outside it, which get no labels, in processor time.
set -eu
. "$(dirname "$0")/helpers.sh"

# Takes the addresses' west edge, and the side of the square that they fill.
write_crowd() {
  awk -v west="$1" -v side="$2" 'BEGIN {
    print "area 0 0 1000 1000"
    print "source Bar: 500 500 3 88 83 76 76 74 70 63 54"
    for (i = 0; i < 20000; i++)
      print "address " i " Main Street:", west + i * 733 % 997 % side, 2 + i * 457 % 991 % side
  }' > crowd.txt
}

write_crowd 5000 1000
outside=$(seconds_to_map crowd.txt)
for side in 1000 60 1; do
  write_crowd 2 $side
  crowded=$(seconds_to_map crowd.txt)
  echo "in a square of $side m: $crowded s, against $outside s outside the area"
  awk "BEGIN { exit !($crowded < 8 * $outside) }"
done
