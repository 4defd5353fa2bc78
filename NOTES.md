# Notes

## Rules that must always hold
1. Sources together are never quieter than the loudest of them alone.
2. Sources together are never louder than the loudest plus 10 log10 of their number. Two equal
   sources make 3 dB more, and not twice the decibels.
3. Adding a barrier never raises the level anywhere.
4. A path crosses a barrier, or doesn't, whichever end it's traced from.
5. A louder cell is never in a lower band of the map.
6. Sound never leaks through the joint where two barriers meet.
7. A run never changes a file that has something in it and isn't a picture.
8. No two sources in an accepted scene have the same name. Nor do two limits.
9. Limits, zones and exemptions never change a level. Nor does an exemption change a verdict or the
   map.
10. Cuts that are given leave no address over in any band. If the exempt sources alone put an address
    over, none are given, the rows that are out of reach are listed, and it exits with 0.
11. No single cut could be 0.1 dB less without putting an address over.
12. An exempt source is never given a cut.
13. Every source's or address's label is either clearly nearest its own symbol or joined to it.
14. A barrier's name is never nearer to a differently named barrier than to its own.
15. No part of a zone's label lies where a lower dB(A) figure applies.
16. No contour hides the hatching, and no source hides that an address is over.

## Other rules

### Reading a scene
- A line may end with any of Unicode's line breaks, such as a lone CR.
- A source's levels are from -100 to 200 dB, a loss is from 0 to 200 dB, and a position is within
  100,000 km of the origin on each axis. A barrier's ends have to differ.
- In README.md's rule for a colon in a name, the spaces, signs and points may come in any order, and
  a printed minus (−) is a sign. A time is like 7:00, 22:00 or 22:00:30, with no letter just before it.
- Except in a limit's name, even a time's colon mustn't be followed by a whole entry's worth of
  numbers, as in `address Flat 2:30 40  # was: 5 8`.
- A time's minutes aren't taken for a figure that was left out, so `limit Homes 22:00-07:00` is
  refused, and so is `limit Zone 2:45`, which reads as a time.
- Sources' and limits' names are compared as the table prints them, and that's how a zone finds its
  limit, and an `exempt` line its source. So a tab is a space, all other control characters are alike,
  and an é is the same as an e with a separate accent. Two spaces aren't one.
- A zone may come before its limit. One with an unknown limit is reported ahead of a second limit
  without a zone, since one misspelling causes both. An `exempt` line's unknown name is reported after
  those, and ahead of a missing area or source.

### Levels, verdicts and cuts
- A source's level stops rising at 1 m from it, or at its reference distance if that's nearer.
- Walls and berms differ only in how they're drawn.
- Sources, barriers and addresses outside the area still count, and the addresses are still printed.
- If two sources are equally loud at an address, the table names the first.
- A zone whose corners are all in line is accepted, and covers just its edges.
- In working out the cuts, each source's own level is rounded too, so two that round alike tie.
- A cut goes as far as it takes, even if the exempt sources alone are only just within a figure, and
  even below the -100 dB that a scene can give.

### The map
- A cell is half a pixel wide, rounded up to whole decimeters.
- A level that rounds to a contour's is in the band above it.
- Hatching goes by the verdict that an address would get at the nearest decimeter, with no smoothing.
  Its lines are 8 pixels apart, so a smaller patch may have none.
- The hatching is drawn over the contours, and is bolder where they're close. It's dark on light
  ground and light on dark. Symbols, labels and their lines, barriers and zones' outlines may cover it.
- Labels and barriers may cover a zone's outline or a contour.
- Sources are drawn over the addresses that are within, and the addresses that are over go on top.
- Only a diamond makes way for a source. It takes the shortest move that it can, of at most 28 pixels,
  and its label goes with it. It keeps off houses and the map's edge where it can, and never moves onto
  the map or off it. If sources leave no free ground that near, it covers part of them.
- The key gives the limit without a zone with its octaves' figures, on as many lines as it needs, and
  the page is taller by those rows.

### Labels
- Labels go to sources first, and then to addresses that are over, other addresses, zones, barriers
  and contours. One that has no room is left out.
- Two symbols overlap, and so count as one, if their middles are less than 10 pixels apart. One that's
  off the map has no label, but other labels still keep their distance from it.
- A label's line is straight, and may be of any length. The label goes at the first place that has
  room, and keeps a little away from other symbols.
- A zone's label is one level line, wholly inside it. It keeps out of zones with the same or a
  higher figure where it can.
- A barrier is named beside the middle of the part that's on the map, or farther along if there's no
  room there. If the only room is too near another barrier, the name may stand closer to its own.
- Rule 14 is measured to a barrier's middle line, both from the name's nearest stroke and from its
  middle. A tie is allowed, so a wall that stands on a berm leaves both named.
- Names on the map lose their accents, and a character that the font lacks, such as ½ or ≠, is one box.
  The table has them as they were written, but with a space for a tab, and U+FFFD for any other
  control character.

### Files
- A file is a picture if it begins with `P6` and then an LF or its end. A CR or a space there makes
  it something else.
- If the system won't even say what's at the map's path, that's a map that wasn't saved, and exits 3.
