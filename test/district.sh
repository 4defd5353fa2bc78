#!/bin/sh
# Maps a whole district in map-grid coordinates, with 40 sources, 150 barriers and 2,000 addresses,
# and then a long strip at the greatest --size.
set -eu

awk 'BEGIN {
  print "area 583000 4507000 584500 4508000"
  for (i = 0; i < 40; i++)
    print "source Bar " i ":", 583000 + i * 617 % 1500, 4507000 + i * 389 % 1000, "3 88 83 76 76 74 70 63 54"
  for (i = 0; i < 150; i++) {
    x = 583000 + i * 271 % 1500; y = 4507000 + i * 563 % 1000
    print "wall Wall " i ":", x, y, x + i * 7 % 81 - 40, y + i * 11 % 40 + 1, 12
  }
  for (i = 0; i < 2000; i++)
    print "address " i " Main Street:", 583000 + i * 733 % 1499, 4507000 + i * 457 % 997
}' > district.txt

"$PROGRAM" district.txt district.ppm --size 400 > table
test "$(wc -l < table)" -eq 2001
test "$(head -n 2 district.ppm | tail -n 1)" = "688 439"

printf 'area 0 0 2000 40\nsource Pump: 900 20 5 80 80 80 80 80 80 80 80\n' > strip.txt
"$PROGRAM" strip.txt strip.ppm --size 10000 > table
header=$(head -n 3 strip.ppm | wc -c)
test "$(wc -c < strip.ppm)" -eq $((header + 3 * 10048 * 372))
