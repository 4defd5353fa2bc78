# Reviews

## 2027-01-07, after exempt sources (f706aff)
**What I tried.** All three tables of 3,000 random scenes matched a separate model, written from
README.md, that works in decibels and takes one step at a time. They had many ties, points on walls
and on zones' edges, and exempt sources just at a figure. I found no fault in exemptions. I also tried
odd names and numbers, times in limits' names, the extremes of each range, `--size 10000`, and large
scenes, and looked at several maps. No file was harmed by links, pipes, a full disk, two runs at once,
a killed run, or a file that appeared at the map's path during a run. Nothing panicked.

### Bugs, worst first
**1. A mistyped number lets a note's numbers replace the entry's, with no warning.**

    area 0 0 100 100
    source Bar: 10 10 5 80 80 80 80 80 80 80 80
    wall Screen: 60.25 0 60.25 20 10  # was: 30 0 30 20 10
    address Home: 50 10
    limit Homes: 60

It should exit with 1, at line 3. README.md allows one decimal place, and gives each comment a line of
its own, and either slip alone is refused. With the wall at 60, Home is at 68.9 and over by 8.9.
The program exits with 0 and puts the wall at its old place. Home is at 58.9 and `within`, Bar's cut
is 0.0, and nothing in the tables shows the slip. `address Home: 52, 84  # was: 12 10` is likewise put
at 12 10, and `wall A: 30.25 0 30 20 10 wall B: 60 0 60 20 10` loses wall A.

**2. With close contours, ground that's over isn't hatched.** Run this with `--step 1`:

    area 0 0 1500 1000
    source Bar: 750 500 3 88 83 76 76 74 70 63 54
    limit Homes: 60

README.md says that ground where an address would be over is hatched. Here that's a disc about 50 m,
or 33 pixels, across (an address at 750 524 is over by 0.5), so it isn't the patch of under 8 pixels
that NOTES.md excuses. Not one pixel is hatched: above the key, the map is the same as with a limit of
200. `--step 2` hatches 3 pixels, and `--step 5` hatches 48. With a limit of 50 and `--step 1`, a ring
is hatched, but the loudest ground, within 42 m of the bar, isn't.

**3. One limit turns seconds into minutes on a town's scene.**

    awk 'BEGIN {
      print "area 0 0 5000 5000"
      for (i = 0; i < 1000; i++)
        print "source Bar " i ":", i * 617 % 4999, i * i * 389 % 4997, 3, 80 + i % 17, "83 76 76", 66 + i % 13, "70 63 54"
      for (i = 0; i < 10000; i++)
        print "address " i " Main Street:", i * 733 % 4991, i * i * 457 % 4993
      print "limit Homes: 45 62 55 - - - - - -"
    }'

It should take seconds, as it does without its last line (3.6 s on four cores). It took 196 s, and
printed nothing meanwhile. A random scene of 500 sources and 5,000 addresses took 2 s with no limit,
27 s with one, and 49 s with an exempt source just at the figure too. At the size that the ticket on
limits named, 100 sources and 300 addresses, limits do cost little.

**4. A zone's label is put in another zone, though there's room outside it.**

    area 0 0 300 200
    source Bar: 20 20 3 88 83 76 76 74 70 63 54
    limit Industry: 70
    zone Industry: 100 58  200 58  200 140  100 140
    limit Homes: 45
    zone Homes: 100 58  200 58  200 132.6  100 132.6

NOTES.md says that a label keeps out of other zones where it can. "Industry: 70 dB(A)" fits in the
empty strip to the north, and goes there if each 58 is 57 or 60, which leaves the strip as it is. With
58, it's written in the middle of Homes, where the figure is 45, and the strip has no label.

### For the owner to decide
I tried each of these. All but the last two are as README.md or NOTES.md says.
- **One address can hold up every order.** If the exempt sources alone put it over, even by 0.1 dB, no
  source gets a cut, and it still exits with 0. The ticket says that an exempt source keeps its row in
  the Cuts table, but then there's no such table. This is NOTES.md's open question.
- **Near that edge, cuts swing widely.** Take bug 1's area, Bar and Home, with `limit Homes: 60.6` and
  an exempt `source Generator: 60.5 10 5 60 60 60 60 60 60 60 60`. Bar is cut by 24.5 dB. With the
  generator 0.1 m nearer, it's 30.9 dB, and at 0.2 m nearer there are no cuts.
- **A source that's exactly on a wall isn't shielded, and nothing warns of it.** With bug 1's Bar, a
  25 dB wall at x = 10 leaves Home at 68.9, and one at 10.1 leaves it at 43.9.
- **A zone lifts the general limit's octave figures.** With `limit Homes: 45 50 - - - - - - -`, an
  address at 61.9 dB at 63 Hz is `within` if it's in a zone of `limit Shops: 70`.
- **"Needed for" can't tell addresses of one name apart.** With two called Home, it says `Home, dB(A)`.
- **Names that only look alike count twice.** A second `source Bar` with a zero-width space after its
  name, as pasted text may have, is accepted, and adds 3 dB.
- **A time's seconds can be taken for a figure that was left out.** `limit Night 22:00:00-07:00:00` is
  accepted as a limit of 0 dB. Without the seconds, it's refused.

## 2027-01-07, a second look (d9031db)
The code hasn't changed since the review above, so its four bugs are still open.

**What I tried.** I looked mostly at the picture. In 1,000 random scenes, from 0.1 m to over 1,000 km
across, with thin areas, far-off corners and all four options varied, nothing panicked. Of 75,000
pixels away from contours and shadows' edges, none had a band's color other than the one that a
separate model and the legend give. I looked at maps of terraces, walls side by side, a courtyard and
a flat over a bar. A town of 10,000 walls and 2,500 addresses took 10 s. I also tried a scene that's
cut short, piped in or not UTF-8, a closed output, and odd paths for the map, such as `/dev/stdout`
and `missing/../other.txt`. No file that had something in it was harmed.

### Bugs, worst first
**1. Two walls side by side are given each other's names.**

    area 0 0 1500 1000
    source Bar: 400 600 3 88 83 76 76 74 70 63 54
    wall Bar's screen: 300 700 500 700 10
    wall School fence: 300 708 500 708 3

NOTES.md says that a barrier is named beside its middle. The screen is the southern wall, so its name
belongs to the south, and the fence's to the north, and there's room for both. The map shows two
separate walls, with "Bar's screen" written along the north side of the school's fence, and "School
fence" along the south side of the bar's screen. Each name has the other wall between it and its own,
so a committee would take each wall for the other. With two such walls that run north, at x = 750 and
758, both names are written beside the eastern one.

**2. Zones that are nowhere near the map turn seconds into minutes.** Add a city's zoning to
examples/canal-street.txt, as the lines that this prints, and run it with `--size 5000`:

    awk 'BEGIN {
      print "limit Homes: 45"; print "limit Shops: 60"
      for (z = 0; z < 2000; z++) {
        s = "zone Shops:"; x = z % 45 * 200 - 4000; y = int(z / 45) * 200 - 4000
        for (i = 0; i < 100; i++) s = s " " (x + int(90 * cos(i * 0.0628))) " " (y + int(90 * sin(i * 0.0628)))
        print s
      }
    }'

It should take seconds. With just the six zones that are on or near the map, it takes 1.7 s on four
cores, and gives the same picture and tables, byte for byte. With all 2,000 it took 180 s, and printed
nothing meanwhile. It took 62 s with `--size 3000`, and 7 s at the default size. This isn't bug 3
above, since there are only four sources and six addresses.

### For the owner to decide
I tried each of these. README.md or NOTES.md allows the first two, and neither rules out the rest.
- **In a terrace, a label's line can come out of the wrong house.** Take `area 0 0 900 600`, Bar's
  levels at 450 250, and 1, 3, 5 and 7 Elm St at x = 440, 448.5, 457 and 465.5, with y = 300. Four
  houses can be told apart, but number 5's line runs under number 7, and seems to start there. They're
  just under 10 pixels apart, so they count as one symbol.
- **The worst-off address may have no red diamond.** With bug 1's area and Bar's levels at 750 500,
  `address Flat: 752 500` is over a limit of 60 by 22.1, but the bar's symbol hides its own. Its label
  gives the level, and doesn't say that it's over.
- **Only the first of two separate barriers with one name is named.** A second `wall Fence`, 100 m
  from the first and with room all around it, has no label.
- **A source that's joined onto the title's line is lost.** `title Friday source Club: 60 10 5 90 90 90
  90 90 90 90 90` is accepted as a title, so the club is in no level, verdict or cut. Only the map's
  heading shows the slip.
- **A scene that's cut short in its last number is accepted.** `limit Homes: 70` becomes a limit of 7,
  with a cut of 61.9 dB where none was due. The only sign is that the last line has no line break.
- **A contour's number can run on from a label.** With `area 0 0 300 200`, Bar's levels at 150 40 and
  `address 4 Mill Lane: 120 120`, the map reads "4 Mill Lane: 49.5 50", the last a little smaller.
- **The tables are lost if they're sent to the map's own file.** `noise-map scene.txt out > out` exits
  with 0, and leaves only the picture.
