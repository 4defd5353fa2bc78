# What the other scripts share. It has no #! line, so it isn't run as a test.

# Takes a scene, and then any options. Maps NAME.txt to NAME.ppm, leaves its tables in NAME.out, and
# prints the processor time that it took, which depends little on what else the machine is doing.
seconds_to_map() {
  scene=$1
  shift
  ("$PROGRAM" "$scene" "${scene%.txt}.ppm" "$@" > "${scene%.txt}.out" && times) > spent
  awk -F '[ms ]+' 'NR == 2 { print 60 * ($1 + $3) + $2 + $4 }' spent
}

# Prints a scene of 100 sources, 600 walls and 300 addresses, with no limits.
busy_district() {
  awk 'BEGIN {
    print "area 0 0 1500 1000"
    for (i = 0; i < 100; i++)
      print "source Bar " i ":", i * 617 % 1500, i * 389 % 1000, 5, 80 + i % 23, "83 76 76", 70 + i % 17, "70 63 54"
    for (i = 0; i < 600; i++) {
      x = i * 271 % 1500; y = i * 563 % 1000
      print "wall Wall " i ":", x, y, x + i * 7 % 41 - 20, y + i * 11 % 20 + 1, 12
    }
    for (i = 0; i < 300; i++)
      print "address " i " Main Street:", i * 733 % 1499, i * 457 % 997
  }'
}
