# Neighborhood Noise Contours

This program helps a city noise officer show a committee where the sound reaches. You list the noise
sources, walls, berms and addresses in a text file, which is called a scene. The program saves a shaded
contour map as a PPM picture, and prints the level at each address. If you add the ordinance's limits,
it also says who is over them, and how far each source must come down.

## Making a map
Run these two commands from this folder. The first builds the program, and the second maps an example
scene to map.ppm.

    stet build -o tmp/noise-map
    tmp/noise-map examples/canal-street.txt map.ppm

It also prints this table:

    Address          dB(A)    63   125   250   500    1k    2k    4k    8k  Loudest source
    4 Mill Lane       50.8  62.1  57.8  51.0  48.1  45.2  41.1  34.5  26.0  The Anchor bar (48.1)
    17 Mill Lane      58.8  66.8  64.8  59.8  55.8  52.8  49.8  44.8  37.8  Generator (58.8)
    12 Canal Street   49.7  60.7  55.8  48.9  47.0  44.4  40.5  34.8  26.7  Loading dock (44.5)
    30 Canal Street   54.3  63.7  58.9  52.1  51.7  49.6  45.5  38.6  29.7  The Anchor bar (53.7)
    Alder School      47.8  57.4  53.2  47.1  44.6  42.4  39.4  34.0  26.1  Loading dock (45.0)
    Riverside Flats   51.9  58.7  54.4  49.2  49.2  47.4  43.9  38.1  29.9  The Anchor bar (47.6)

dB(A) is the A-weighted total, as on the map. The eight octave columns are unweighted. The last
column is the source that's loudest there, and its dB(A) by itself.

These options change the map. Text is the same size on any map, so a greater `--size` makes room for
more labels.

| Option | Sets | Default |
|-|-|-|
| `--lowest N`, `--highest N` | the range of the contours, in dB(A) | 40 and 80 |
| `--step N` | the decibels between contours | 5 |
| `--size N` | the pixels along the map's longer side, from 100 to 10,000 | 1000 |

The map replaces an empty file, or one whose first line is exactly `P6`, as a map's is. It won't
overwrite any other ordinary file, nor one that it can't read to find out.

It exits with 1 for a mistake in the scene, 2 for a wrong option, a file that can't be read or one
that it won't overwrite, and 3 if the map or the table couldn't be written. A closed pipe, as with
`| head`, ends it quietly with 141.

## The scene file
Each line of a scene begins with a word that says what it is. This is a small but complete scene:

    # A line that begins with # is a comment.
    title Canal Street, Friday night
    area 0 0 300 200
    source Generator: 58 138  7  84 82 77 73 70 67 62 55
    wall Generator screen: 40 124  76 124  6 8 10 12 15 18 20 20
    berm Dock berm: 206 166  222 120  8
    address 4 Mill Lane: 52 84

| Line | Its numbers |
|-|-|
| `area` | the map's west, south, east and north edges |
| `source NAME:` | x and y, the distance it was measured from, and its unweighted levels at 63, 125, 250, 500, 1k, 2k, 4k and 8k Hz |
| `wall NAME:`, `berm NAME:` | the x and y of each end, and the insertion loss, either once for all bands or for each of the eight |
| `address NAME:` | x and y |
| `limit NAME:` | the most that's allowed in dB(A), and optionally in all eight unweighted octaves, with `-` for one that has no figure |
| `zone NAME:` | the x and y of three or more corners of the ground where the limit NAME applies |
| `exempt NAME` | none: the source NAME can't be ordered down |

Lengths are in meters, with x to the east and y to the north. Every number has at most one decimal
place. A scene needs one area and at least one source. Each entry or comment needs a line of its own.

A line is a mistake if a colon inside its name is followed by a digit, after any spaces, sign or
decimal point. That's how a mistyped entry looks with a note after it, as in
`address Home: 52, 84  # was: 12 10`. A time of day, such as 23:30 or 22:00-07:00, doesn't count. So
`Flat: 2nd floor` is refused, but `Block A: Flat 2` and `Bar at 23:30` are good names.

No space is needed after the colon that ends a name, but put one there if the name ends in a number.
Otherwise the colon can pass for a time's, and the slip isn't caught:
`address Flat 2:52, 84  # was: 12 10` is put at 12 10.

Each source needs a name of its own, so that one machine isn't counted twice. Capitals and accents
count as differences. Give twin machines two names. Barriers and addresses may share any name.

## Limits, verdicts and cuts
A limit gives the most that the ordinance allows, and a zone says where it applies. The scene in
examples/canal-street-limits.txt is Canal Street with these three lines added:

    limit Homes 22:00-07:00: 50  62 - - - - - - -
    limit Shops: 60
    zone Shops: 80 20  220 20  220 70  80 70

Figures are from 0 to 200. Limits' names have to differ, as sources' do, and may hold times. A limit
may have several zones. Edges count as inside, and a zone that crosses itself goes by the even-odd
rule. Where zones overlap, each band takes the lowest figure, and on a tie the earlier limit's. One
limit may have no zone, and applies wherever no zone does. It doesn't apply inside a zone, even in an
octave that the zone leaves open. Zones never affect sound, and count outside the area too.

With any limit, two more tables follow the first. The program exits with 0 even if someone is over.

    tmp/noise-map examples/canal-street-limits.txt map.ppm

After the same levels as before, this prints the verdicts and the cuts:

    Address          Limit              Band   Level  Allowed  Verdict
    4 Mill Lane      Homes 22:00-07:00  dB(A)   50.8     50.0  over by 0.8
    4 Mill Lane      Homes 22:00-07:00  63      62.1     62.0  over by 0.1
    17 Mill Lane     Homes 22:00-07:00  dB(A)   58.8     50.0  over by 8.8
    17 Mill Lane     Homes 22:00-07:00  63      66.8     62.0  over by 4.8
    12 Canal Street  Homes 22:00-07:00  dB(A)   49.7     50.0  within
    30 Canal Street  Shops              dB(A)   54.3     60.0  within
    Alder School     Homes 22:00-07:00  dB(A)   47.8     50.0  within
    Riverside Flats  Homes 22:00-07:00  dB(A)   51.9     50.0  over by 1.9

    Source          Cut  Needed for
    Generator       9.0  17 Mill Lane, dB(A)
    The Anchor bar  2.4  Riverside Flats, dB(A)
    Café Luna       1.0  Riverside Flats, dB(A)
    Loading dock    2.0  Riverside Flats, dB(A)

Each address has a row for dB(A), and one for each octave that's over. Over means that the level, as
printed, is above the figure. Where no limit applies, the verdict is `no limit`.

A cut lowers all eight of a source's levels alike. The cuts come from this procedure, with every level
rounded to a tenth before it's compared:
1. Start with no cuts. While any figure is exceeded at any address, take the one exceeded by most (on a
   tie, the earlier row). Cut 0.1 dB more from the source that's now loudest there in that band, of
   those that aren't exempt (on a tie, the first).
2. Then go through the sources in order, giving each 0.1 dB of its cut back if nothing is then over.
   Repeat until a round gives nothing back.

"Needed for" is the address and band that would be furthest over if that source alone weren't cut (on
a tie, the earlier row).

The map shows the levels before any cuts. Ground where an address would be over in any band is hatched,
at any `--step`. An address that's over is a red diamond with an exclamation mark. If it would overlap a
source's symbol, as for the flat above a bar, the diamond is moved just beside it, so that both show.

Each zone has a dashed outline. Its limit's name and dB(A) figure are written inside, if there's room
where no lower dB(A) figure applies. The key gives the limit that has no zone.

## Exempt sources
An `exempt` line says that a source can't be ordered down. The rest of the line, without the spaces at
its ends, is the source's name, even if it has a colon or a `#`. The line may come before its source,
and may be repeated. One with no name, or with a name that no source has, is a mistake in the scene,
even if there's no limit.

An exempt source is heard like any other. It counts in every level and verdict and on the map, and can
be an address's loudest source. But it's never cut, so the others may have to come down further. Its
row says that it's exempt, even when nobody is over. This scene is in examples/ward-street.txt:

    title Ward Street
    area 0 0 200 100
    source Hospital generator: 60 50  5  80 78 75 72 70 66 60 52
    source Bar: 150 50  5  80 78 75 72 70 66 60 52
    address 8 Ward Street: 100 50
    limit Night: 58
    exempt Hospital generator

Run it like this:

    tmp/noise-map examples/ward-street.txt map.ppm

The generator is the louder of the two, but the last table only cuts the bar:

    Source              Cut  Needed for
    Hospital generator    -  exempt
    Bar                 2.7  8 Ward Street, dB(A)

If the exempt sources alone put an address over, no cuts could be enough, and none are given for any
source. The levels, verdicts and map are as usual, and it exits with 0. In place of the cuts, it lists
each address and band that's out of reach. That happens if Ward Street's limit is 55 dB(A):

    tmp/noise-map examples/ward-street-strict.txt map.ppm

The output then ends like this:

    No cuts are given, since the exempt sources alone put an address over.

    Address        Band   Exempt sources alone
    8 Ward Street  dB(A)  over by 1.8

To get cuts for the other addresses, run the scene again without the ones that are listed.

## The map's labels
A source's or an address's label stands alone only if every other source and address is at least
twice as far from its text as its own symbol is. Symbols that overlap count as one. Otherwise, or if
there's no room beside the symbol, it's set farther out, and joined to it by a thin blue line. That
line may cross barriers and contours, but no label, other symbol or other such line. A label that
still has no room is left out.

A barrier's name is never nearer to a barrier of another name than to its own, so two walls that run
close together are each named on the outer side. A name that has no such place is left out.

The map's font has all of printable ASCII, ‘ ’ “ ” „ – —, and ß, ø, æ, œ and ł with their capitals.

## The model
Sound falls off by 6 dB for each doubling of the distance. If the straight path crosses barriers,
each band loses the largest of their losses. Sources then combine by power, band by band. The ground
is flat, and there are no reflections, no absorption by air or ground, and no bending around a
barrier's ends. A source or an address that's exactly on a barrier isn't shielded by it, so put it
at least 0.1 m to one side.

## Known limitations
Large scenes can be slow, and nothing is printed meanwhile.
- A limit turns seconds into minutes with 1,000 sources and 10,000 addresses. Thousands of detailed
  zones do so at a large `--size`, even if they're off the map.

Some slips aren't caught, so check the tables against what you meant.
- An entry that's joined onto the title's line becomes part of the title, and is lost.
- `limit Night 22:00:00-07:00:00`, with its figure left out, is read as a limit of 0 dB.
- A file that's cut short in its last number is accepted, so a limit of 70 can become 7.
- Names that only look alike, as when one has a zero-width space, differ. Both sources then count.
- If you send the tables to the map's own file, they're lost, and only the picture is left.

The map and the cuts can be misread.
- Where houses are under 10 pixels apart, a label's line can seem to come from the next house.
- Barriers that share a name are named once, even if they're far apart.
- A contour's number can seem to run on from a label that's beside it.
- "Needed for" can't tell apart two addresses that share a name.
- If the exempt sources alone are close to a figure, moving one by 0.1 m can change the others' cuts
  by several decibels.

## What's proved, and what's tested
A rule that's proved has been checked by the compiler for every input, while one that's only tested has
been tried on examples and on random inputs. `stet prove` checks the proofs, and `stet test --scripts`
runs the tests, which include the examples on this page.

The proofs are about what's worked out from a scene once it has been read. That each line is read as
you meant it, and that the answers are then printed and drawn correctly, is only tested.

**Sound.** These are proved for the sound power at any point, with all of a scene's sources and
barriers:
- Sources together are never quieter, in A-weighted power, than any one of them.
- Nor are they louder than the loudest one times their number, which is 10 log10 of their number in
  decibels. That's for up to a million sources, and to within 0.000001 dB. Printed levels are rounded
  to a tenth, so they can pass it by 0.1 dB.
- Adding barriers never raises the A-weighted power, nor the power in any octave.
- In each octave, a source loses just what the most effective barrier in its way takes off, and
  nothing if none is in its way.
- The map skips barriers that can't be in the way, to save time, and that never changes the power.
- Limits, zones and exemptions never change the power.

It isn't proved that the powers are the right ones. Turning decibels into powers and back, the falloff
with distance and the A-weighting are only tested, against a calculation in decibels. The proofs also
need each source's level and each barrier's loss to be in range, which is checked on every run.

**Barriers.** These are proved:
- A path crosses a barrier just when it meets the barrier at an angle. Meeting it at one of the path's
  own ends doesn't count.
- A path crosses a barrier, or doesn't, whichever end of either comes first.
- A path that cuts through a barrier's very end crosses it, so nothing slips through a joint.
- No path gets from inside a triangle of barriers to outside it without crossing one. Rings of other
  shapes are only tested.

**The map's bands.** These are proved:
- The drawing code is given contours at `--lowest`, and at every `--step` above it that isn't past
  `--highest`.
- A level's band lies between the right two contours, and never falls as the level rises, before or
  after it's rounded to a tenth.
- A pixel's smoothed level is never counted on the wrong side of a contour. The pixel's color, and
  where the lines are drawn, are only tested.

**Limits and cuts.** These are proved:
- For dB(A) and each octave, a place is given the lowest figure of the limits that apply there, and on
  a tie the earlier limit's. Whether it's in a zone is only tested.
- Cuts are withheld just when the exempt sources alone put an address over.
- When cuts are given, they leave no listed address over any figure.
- No cut is negative, and none could be 0.1 dB less without putting an address over.
- An exempt source is never cut.

In those proofs, "over" goes by the levels that the code for the cuts works out for itself. These are
only tested:
- Those levels are the ones that the table would print for the scene with its cuts taken off, or with
  just its exempt sources.
- The procedure always finishes, without a crash.
- The cuts are the very ones that its two steps give, and "Needed for" names the right row. So the
  proofs don't say how the burden is shared among the sources.
- The table of verdicts is right, and exemptions change neither it nor the picture.

**Files.** It's proved that the map is never saved over the scene, and that it only replaces an
ordinary file that's empty or whose first line is `P6`. That goes by what the system says when the
program looks, so another program could still change the file before the save. That an older map does
get replaced is only tested.

**Names.** It's proved that no two sources of an accepted scene have the same name. It's only tested
that a repeated name is reported as a mistake, that different names are accepted, that names are
compared as the table prints them, that limits' names differ, and that a name with a number after a
colon is refused.

**The rest is only tested,** including the options, the map's smoothing, and everything that's
drawn. The tests read the picture back from its pixels. They look up each pixel's color in the
legend, and compare that, the contours' numbers and the addresses' labels with a calculation on
paper. They compare the hatching with the verdicts of addresses put under it, and check that it shows
over any contours. They measure how near each label is to every symbol, or follow its line, and how
near each barrier's name is to every barrier. They compare each zone's label with the figure that
applies under it, and look for whole diamonds and sources where those crowd. They read with the
program's own font, so each of its characters is also compared with a picture that was checked by eye.

The map smooths the cells' levels over a few pixels, or over a few decimeters if that's more. So right
at a source, a wall or the edge of its shadow, go by the table.
