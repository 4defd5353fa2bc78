// The outlines of a single-stroke font, since a PPM has no text of its own.
//
// An outline is pen strokes with `;` between them, and a stroke is a list of points. A point that's
// marked `~` isn't visited, but bends the line between its neighbors. The baseline is at y = 0,
// small letters reach 7, and capitals reach 10.

// This stands in for a character that has no outline.
pub const missing = "0,0 0,10 6,10 6,0 0,0"

pub const outlines: List<(Char, Text)> = [
  ('0', "3,0 ~0,0 0,5 ~0,10 3,10 ~6,10 6,5 ~6,0 3,0"),
  ('1', "0,8 3,10 3,0"),
  ('2', "0,8 ~.5,10 3,10 ~5.8,10 5.8,7.3 ~5.8,5.5 0,0 6,0"),
  ('3', ".2,9 ~1,10 3,10 ~5.6,10 5.6,7.7 ~5.6,5.3 2.4,5.3 ~6,5.3 6,2.7 ~6,0 3,0 ~1,0 0,1.2"),
  ('4', "4.8,0 4.8,10 0,2.8 6.5,2.8"),
  ('5', "5.5,10 .9,10 .4,5.6 ~1.5,6.3 3,6.3 ~6,6.3 6,3.2 ~6,0 3,0 ~1,0 0,1.2"),
  ('6', "5,10 ~0,10 0,3.6 ~0,0 3,0 ~6,0 6,3.1 ~6,6.2 3.2,6.2 ~.8,6.2 0,4"),
  ('7', "0,10 6,10 2,0"),
  (
    '8',
    "3,5.4 ~.4,5.6 .4,7.7 ~.4,10 3,10 ~5.6,10 5.6,7.7 ~5.6,5.6 3,5.4; 3,5.4 ~0,5 0,2.6 ~0,0 3,0 ~6,0 6,2.6 ~6,5 3,5.4",
  ),
  ('9', "1,0 ~6,0 6,6.4 ~6,10 3,10 ~0,10 0,6.9 ~0,3.8 2.8,3.8 ~5.2,3.8 6,6"),
  ('A', "0,0 4,10 8,0; 1.3,3.2 6.7,3.2"),
  ('B', "0,5.3 3.4,5.3 ~6.5,5.3 6.5,2.7 ~6.5,0 3.4,0 0,0 0,10 3,10 ~6,10 6,7.7 ~6,5.3 3,5.3"),
  ('C', "7.5,8.6 ~6.4,10 4.3,10 ~0,10 0,5 ~0,0 4.3,0 ~6.4,0 7.5,1.4"),
  ('D', "0,0 0,10 2.7,10 ~7.3,10 7.3,5 ~7.3,0 2.7,0 0,0"),
  ('E', "6,10 0,10 0,0 6,0; 0,5.2 5.2,5.2"),
  ('F', "6,10 0,10 0,0; 0,5.2 5,5.2"),
  ('G', "7.5,8.6 ~6.4,10 4.3,10 ~0,10 0,5 ~0,0 4.3,0 ~6.4,0 7.7,1.1 7.7,4.7 4.5,4.7"),
  ('H', "0,0 0,10; 7,0 7,10; 0,5.2 7,5.2"),
  ('I', "0,0 0,10"),
  ('J', "4.5,10 4.5,2.8 ~4.5,0 2.2,0 ~.4,0 0,1.8"),
  ('K', "0,0 0,10; 6.3,10 0,3.6; 2.3,5.8 6.7,0"),
  ('L', "0,10 0,0 5.6,0"),
  ('M', "0,0 0,10 4.3,1.5 8.6,10 8.6,0"),
  ('N', "0,0 0,10 7,0 7,10"),
  ('O', "4.2,0 ~0,0 0,5 ~0,10 4.2,10 ~8.4,10 8.4,5 ~8.4,0 4.2,0"),
  ('P', "0,0 0,10 3.2,10 ~6.3,10 6.3,7.1 ~6.3,4.2 3.2,4.2 0,4.2"),
  ('Q', "4.2,0 ~0,0 0,5 ~0,10 4.2,10 ~8.4,10 8.4,5 ~8.4,0 4.2,0; 5,2.5 8.4,-1"),
  ('R', "0,0 0,10 3.2,10 ~6.2,10 6.2,7.3 ~6.2,4.6 3.2,4.6 0,4.6; 3.4,4.6 6.5,0"),
  (
    'S',
    "6,8.8 ~5,10 3.2,10 ~.3,10 .3,7.6 ~.3,5.8 3.2,5.2 ~6.4,4.5 6.4,2.5 ~6.4,0 3.2,0 ~1,0 0,1.4",
  ),
  ('T', "0,10 7,10; 3.5,10 3.5,0"),
  ('U', "0,10 0,3.6 ~0,0 3.5,0 ~7,0 7,3.6 7,10"),
  ('V', "0,10 3.8,0 7.6,10"),
  ('W', "0,10 2.7,0 5.5,9.5 8.3,0 11,10"),
  ('X', "0,0 7,10; 0,10 7,0"),
  ('Y', "0,10 3.6,4.4 7.2,10; 3.6,4.4 3.6,0"),
  ('Z', "0,10 6.6,10 0,0 6.6,0"),
  ('a', ".5,6.3 ~1.4,7 2.7,7 ~5,7 5,4.6 5,0; 5,4 ~0,4.2 0,1.9 ~0,0 2,0 ~4,0 5,1.7"),
  ('b', "0,10.4 0,0; 0,5.3 ~1,7 2.8,7 ~5.5,7 5.5,3.5 ~5.5,0 2.8,0 ~1,0 0,1.7"),
  ('c', "5,6.2 ~4.3,7 3,7 ~0,7 0,3.5 ~0,0 3,0 ~4.3,0 5,.8"),
  ('d', "5.5,10.4 5.5,0; 5.5,5.3 ~4.5,7 2.7,7 ~0,7 0,3.5 ~0,0 2.7,0 ~4.5,0 5.5,1.7"),
  ('e', "0,3.7 5.5,3.7 ~5.5,7 2.8,7 ~0,7 0,3.5 ~0,0 3,0 ~4.3,0 5.2,.7"),
  ('f', "4,10.3 ~1.4,10.7 1.4,8 1.4,0; 0,7 3.8,7"),
  (
    'g',
    "5.5,7 5.5,0 ~5.5,-3 2.6,-3 ~1.4,-3 .6,-2.5; 5.5,5.3 ~4.5,7 2.7,7 ~0,7 0,3.6 ~0,.2 2.7,.2 ~4.5,.2 5.5,1.9",
  ),
  ('h', "0,10.4 0,0; 0,5.2 ~1,7 2.9,7 ~5.2,7 5.2,4.5 5.2,0"),
  ('i', "0,0 0,7; 0,9.7 0,10.1"),
  ('j', "1.6,7 1.6,-1.2 ~1.6,-3 0,-3; 1.6,9.7 1.6,10.1"),
  ('k', "0,10.4 0,0; 4.6,7 0,2.6; 1.8,4.2 5,0"),
  ('l', "0,10.4 0,0"),
  (
    'm',
    "0,7 0,0; 0,5.3 ~.9,7 2.4,7 ~4.4,7 4.4,4.7 4.4,0; 4.4,5.3 ~5.3,7 6.8,7 ~8.8,7 8.8,4.7 8.8,0",
  ),
  ('n', "0,7 0,0; 0,5.2 ~1,7 2.9,7 ~5.2,7 5.2,4.5 5.2,0"),
  ('o', "2.9,0 ~0,0 0,3.5 ~0,7 2.9,7 ~5.8,7 5.8,3.5 ~5.8,0 2.9,0"),
  ('p', "0,7 0,-3; 0,5.3 ~1,7 2.8,7 ~5.5,7 5.5,3.5 ~5.5,0 2.8,0 ~1,0 0,1.7"),
  ('q', "5.5,7 5.5,-3; 5.5,5.3 ~4.5,7 2.7,7 ~0,7 0,3.5 ~0,0 2.7,0 ~4.5,0 5.5,1.7"),
  ('r', "0,7 0,0; 0,4.6 ~.9,7.1 3.3,7"),
  (
    's',
    "4.5,6.4 ~3.7,7 2.4,7 ~.2,7 .2,5.3 ~.2,4.1 2.4,3.6 ~4.8,3.1 4.8,1.8 ~4.8,0 2.3,0 ~.9,0 0,.7",
  ),
  ('t', "1.3,9.2 1.3,2 ~1.3,-.4 3.8,.1; 0,7 3.8,7"),
  ('u', "5.2,7 5.2,0; 5.2,1.8 ~4.2,0 2.3,0 ~0,0 0,2.5 0,7"),
  ('v', "0,7 2.8,0 5.6,7"),
  ('w', "0,7 2.1,0 4.3,6.7 6.5,0 8.6,7"),
  ('x', "0,0 5.2,7; 0,7 5.2,0"),
  ('y', "0,7 2.9,0; 5.6,7 2.4,-1.4 ~1.8,-3.1 .3,-3"),
  ('z', "0,7 5,7 0,0 5,0"),
  ('.', "0,0 0,.4"),
  (',', ".6,.5 0,-1.8"),
  (':', "0,0 0,.4; 0,6 0,6.4"),
  (';', ".6,.5 0,-1.8; .6,6 .6,6.4"),
  ('!', "0,10 0,3.2; 0,0 0,.4"),
  ('?', "0,9 ~.9,10 2.5,10 ~5,10 5,7.8 ~5,6.5 3.6,5.6 ~2.3,4.8 2.3,3.2; 2.3,0 2.3,.4"),
  ('\'', "0,10.4 0,7.6"),
  ('‘', "1.8,10.4 ~0,9.6 0,7.6"),
  ('’', ".6,10.4 0,7.6"),
  ('"', "0,10.4 0,7.6; 2.3,10.4 2.3,7.6"),
  ('-', "0,4 3.6,4"),
  ('–', "0,4 6,4"),
  ('—', "0,4 10,4"),
  ('_', "0,-1.5 6,-1.5"),
  ('+', "0,4.5 6,4.5; 3,1.5 3,7.5"),
  ('/', "0,-1 4,10.4"),
  ('(', "2.2,11 ~-2.2,4.2 2.2,-2.5"),
  (')', "0,11 ~4.4,4.2 0,-2.5"),
  ('#', "1.2,0 2.8,10; 4.4,0 6,10; 0,3.2 6.7,3.2; .5,6.8 7.2,6.8"),
  ('&', "7.6,0 2,6.6 ~0,10 3.2,10 ~6.6,9.6 3.8,6.4 1.4,4.6 ~-1.2,0 3,0 ~6.4,0 7.2,4.6"),
  (
    '$',
    "6,8.2 ~5,9.3 3.2,9.3 ~.3,9.3 .3,7.3 ~.3,5.7 3.2,5.1 ~6.4,4.4 6.4,2.7 ~6.4,.6 3.2,.6 ~1,.6 0,1.8; 3.2,11 3.2,-1.4",
  ),
  (
    '%',
    "1.6,0 8.8,10; 1.9,5.4 ~0,5.4 0,7.7 ~0,10 1.9,10 ~3.8,10 3.8,7.7 ~3.8,5.4 1.9,5.4; 8.5,0 ~6.6,0 6.6,2.3 ~6.6,4.6 8.5,4.6 ~10.4,4.6 10.4,2.3 ~10.4,0 8.5,0",
  ),
  ('*', "2.8,10.4 2.8,4.6; 0,9 5.6,6; 0,6 5.6,9"),
  ('<', "6,7.7 0,4.5 6,1.3"),
  ('=', "0,6 6,6; 0,3 6,3"),
  ('>', "0,7.7 6,4.5 0,1.3"),
  (
    '@',
    "7.6,6 ~6.8,6.8 5.6,6.8 ~3,6.8 3,4 ~3,1.4 5.2,1.4 ~7.6,1.4 7.6,4; 7.6,6.8 7.6,3 ~7.6,1.4 9,1.4 ~11,1.4 11,4.6 ~11,10 5.6,10 ~0,10 0,4 ~0,-1.8 5.6,-1.8 ~7.2,-1.8 8.4,-1.3",
  ),
  ('[', "2.6,11 0,11 0,-2.5 2.6,-2.5"),
  ('\\', "0,10.4 4,-1"),
  (']', "0,11 2.6,11 2.6,-2.5 0,-2.5"),
  ('^', "0,6 2.8,10 5.6,6"),
  ('`', "0,10.6 2,8.4"),
  ('{', "3.8,11 ~1.9,11 1.9,9 1.9,6.2 ~1.9,4.2 0,4.2 ~1.9,4.2 1.9,2.2 1.9,-.5 ~1.9,-2.5 3.8,-2.5"),
  ('|', "0,11 0,-3"),
  ('}', "0,11 ~1.9,11 1.9,9 1.9,6.2 ~1.9,4.2 3.8,4.2 ~1.9,4.2 1.9,2.2 1.9,-.5 ~1.9,-2.5 0,-2.5"),
  ('~', "0,3.8 ~1.5,6.6 3.4,4.6 ~5.3,2.6 6.8,5.4"),
  ('“', "1.2,10.4 ~0,9.4 0,7.6; 4,10.4 ~2.8,9.4 2.8,7.6"),
  ('”', "1.2,10.4 ~1.2,8.6 0,7.6; 4,10.4 ~4,8.6 2.8,7.6"),
  ('„', "1.2,1 ~1.2,-.8 0,-1.8; 4,1 ~4,-.8 2.8,-1.8"),
  (
    'ß',
    "0,0 0,7.6 ~0,10.4 2.6,10.4 ~5,10.4 5,8.4 ~5,6.8 2.8,5.8 ~6.2,4.6 6.2,2.4 ~6.2,0 3.8,0 ~3,0 2.4,.3",
  ),
  ('ẞ', "0,0 0,6.8 ~0,10 3.2,10 6.8,10 3.6,5.8 ~7.4,5.6 7.4,2.8 ~7.4,0 4.6,0 ~3.5,0 2.7,.5"),
  ('ø', "2.9,0 ~0,0 0,3.5 ~0,7 2.9,7 ~5.8,7 5.8,3.5 ~5.8,0 2.9,0; 0,-.9 5.8,7.9"),
  ('Ø', "4.2,0 ~0,0 0,5 ~0,10 4.2,10 ~8.4,10 8.4,5 ~8.4,0 4.2,0; .2,-.7 8.2,10.7"),
  (
    'æ',
    ".5,6.3 ~1.4,7 2.7,7 ~5,7 5,4.6 5,3.5; 5,4 ~0,4.2 0,1.9 ~0,0 2,0 ~4,0 5.2,2; 5,3.7 10.3,3.7 ~10.3,7 7.7,7 ~5,7 5,3.5 ~5,0 7.9,0 ~9.1,0 10,.7",
  ),
  ('Æ', "0,0 5,10 11.2,10; 5.8,10 5.8,0 11.2,0; 5.8,5.2 10.6,5.2; 1.6,3.2 5.8,3.2"),
  (
    'œ',
    "2.8,0 ~0,0 0,3.5 ~0,7 2.8,7 ~5.5,7 5.5,3.5 ~5.5,0 2.8,0; 5.5,3.7 10.8,3.7 ~10.8,7 8.2,7 ~5.5,7 5.5,3.5 ~5.5,0 8.4,0 ~9.6,0 10.5,.7",
  ),
  ('Œ', "11.4,10 4.2,10 ~0,10 0,5 ~0,0 4.2,0 11.4,0; 6,10 6,0; 6,5.2 10.8,5.2"),
  ('ł', "1.9,10.4 1.9,0; 0,4 3.8,6.8"),
  ('Ł', "1.5,10 1.5,0 7.1,0; 0,3.8 4.6,6.8"),
]
