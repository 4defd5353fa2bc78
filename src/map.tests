import shading { Rgb }
import ./geometry
import ./parser
import ./reading { Reader }
import ./samples
import ./spectrum { to_tenths }

// At 200 pixels, a pixel is half a meter.
pub const yard = """
  area 0 0 100 60
  source Pump: 20 45  1  80 80 80 80 80 80 80 80
  wall Fence: 50 0 50 60  15
  berm Bank: 70 10 90 10  5
  address Home: 80 40
  address Far away: -9000000 9000000
  """

const contours = Contours { lowest: 40, highest: 80, step: 5 }

pub fn map_of(text: Str, size: grid.MapSize, drawn: Contours = contours) -> Canvas {
  site = parser.parse(text)
  draw(site, View(site.area, size), drawn)
}

// A map of one entry. The scene's own source is off the map, so it takes no room.
pub fn lone_map(width: Side, height: Side, entry: Str) -> Reader {
  text = "area 0 0 {width} {height}\nsource Far: -900 0  1  0 0 0 0 0 0 0 0\n{entry}"
  Reader(map_of(text, 200))
}

pub fn hex(color: Rgb) -> u32 { color.opaque().to_packed() }

// The ground, the symbols and the hatching.

test "open ground has the color of the level that an address there would be given" {
  picture = map_of(yard, 200)
  soundscape = parser.parse(yard).soundscape()
  spots: [(Int, Int); 3] = [(20, 75), (90, 110), (190, 80)]
  shown = spots.map(((x, y)) => {
    level = soundscape.heard_at(geometry.Point { x: 5 * x, y: 600 - 5 * y }).level()
    band = contours.band(to_tenths(level))
    expect hex(picture.at(x, y)) == hex(relief.palette(contours)[band])
    band
  })

  expect shown == [4, 3, 0]
}

test "each symbol is drawn at its place, with north at the top" {
  picture = map_of(yard, 200)
  expect hex(picture.at(40, 30)) == hex(symbols.ink)
  expect hex(picture.at(100, 110)) == hex(symbols.ink)
  expect hex(picture.at(160, 100)) == hex(shading.srgb(0x3f6b35))
  expect hex(picture.at(160, 40)) == hex(shading.srgb(0x174a8b))
}

// The home is at 36.4 dB(A), and 29.4 dB in each octave.
test "an address that's over in any band has a white mark where a house is dark" {
  (figures, is_over) =
    each(("36.4  29.4 - - - - - - 29.4", false), ("36.3", true), ("36.4  - - - - - - - 29.3", true))
  picture = map_of("{yard}\nlimit Night: {figures}", 200)
  expect (picture.at(160, 38).g > 0.7) == is_over
  expect hex(picture.at(157, 40)) == hex(shading.srgb(if is_over { 0xc00018 } else { 0x174a8b }))
}

test "with a contour at every decibel, the loudest ground is plainly hatched" {
  text = "{samples.lone_bar}\nlimit Homes: {each(60, 50)}"
  picture = map_of(text, 1000, Contours { ..contours, step: 1 })

  // This is the west half of the disc that's over 60, outside the bar's symbol.
  disc = List.filled_by(16 * 32, i => (484 + i % 16, 317 + i / 16)).filter(((x, y)) => {
    9 < (vec2(F64(x), F64(y)) + 0.5 - vec2(500.0, 333.3)).length() < 15
  })

  on_lines = disc.filter(((x, y)) => (x + y) % 8 == 0)
  expect on_lines.size > 20
  for (x, y) in on_lines {
    expect [x - 1, x + 1].all(beside => (picture.at(x, y).g - picture.at(beside, y).g).abs() > 0.3)
  }
}

// The contours' numbers.

test "a contour is numbered on its line, and not where others crowd it" {
  gentle = Grid.filled_by(41, 41, (x, _) => 54.95 + 0.1 * F32(x - 20))
  expect lone_contour_at(gentle, 20, 20, contours) == 3
  expect lone_contour_at(gentle, 21, 20, contours) is none

  steep = Grid.filled_by(41, 41, (x, _) => 54.95 + F32(x - 20))
  expect lone_contour_at(steep, 20, 20, contours) is none
}

// 80 dB in every octave is 86.987 dB(A), and it falls by 20 log10 of the meters from the pump.
test "each number on the map is the level of the ground under it" {
  (lowest, highest, step, expected) =
    each((40, 80, 5, [50, 55, 60, 65]), (51, 63, 4, [51, 55, 59, 63]), (58, 58, 300, [58]))
  text = "area 0 0 100 60\nsource Pump: 20 30  1  80 80 80 80 80 80 80 80"
  picture = map_of(text, 500, Contours { lowest, highest, step })
  numbers = Reader(picture).numbers(:small)
  expect Set.of(numbers.map(number => number.number())) == Set.of(expected)

  for number in numbers {
    // A pixel is 0.2 m, and a number is moved by up to a pixel to make it crisp.
    meters = (number.center() * 0.2 - vec2(20.0, 30.0)).length()
    contour_radius = F64(10).pow((86.987 - (F64(number.number()) - 0.05)) / 20)
    expect (meters - contour_radius).abs() < 1.5 * 0.2
  }
}

// Which labels get the room.

test "where there's room for one label, a source comes first, then an address, then a barrier" {
  // The strip is one label high, and everything is at its west end.
  source = "source Pump: 1 5  1  80 80 80 80 80 80 80 80"
  hidden_source = "source Pump: -9 5  1  80 80 80 80 80 80 80 80"
  address = "address Home: 1 5"
  wall = "wall Fence: 1 4 1 6  0"
  (lines, expected) = each(
    ("{wall}\n{address}\n{source}", [1, 0, 0]),
    ("{wall}\n{address}\n{hidden_source}", [0, 1, 0]),
    ("{wall}\n{hidden_source}", [0, 0, 1]),
  )
  text = "area 0 0 100 10\n{lines}"
  reader = Reader(map_of(text, 200))
  found = [reader.find("Pump", :name), reader.find("Home", :name), reader.find("Fence", :small)]
  expect found.map(places => places.size) == expected
}

test "an address that's over is labeled before the others, and isn't hidden by them" {
  // The strip is one label high, and both are at its west end, though only one is in the zone.
  (quiet, loud) = ("address Inn: 1 5.1", "address Mill: 1 5")
  picture = map_of(
    """
      area 0 0 100 10
      source Pump: -9 5  1  80 80 80 80 80 80 80 80
      {each("{quiet}\n{loud}", "{loud}\n{quiet}")}
      limit Homes: 45
      zone Homes: -5 5  1 5  -5 0
      """,
    200,
  )
  reader = Reader(picture)
  expect [reader.find("Mill", :name).size, reader.find("Inn", :name).size] == [1, 0]
  expect hex(picture.at(4, 10)) == hex(shading.srgb(0xc00018))
}

test "a contour's number never takes an address's room" {
  // The 55 contour runs down the strip just east of the home, where both would like to be.
  text = "area 0 0 100 14\nsource Pump: 20 7  1  80 80 80 80 80 80 80 80\naddress Home: 52 7"
  reader = Reader(map_of(text, 500))
  expect reader.find("Home: 56.9", :name).map(label => label.start.x.floor()) == [271]
}

// Where the labels go.

// Worked by hand: the home is 60.2 m from the pump, so it's 35.6 dB down, and 15 for the fence.
test "each name is beside its symbol, and an address has its level" {
  reader = Reader(map_of(yard, 400))
  expect reader.has_beside("Pump", :name, vec2(80.0, 60.0))
  expect reader.has_beside("Home: 36.4", :name, vec2(320.0, 80.0))
  expect reader.has_beside("Fence", :small, vec2(200.0, 120.0))
  expect reader.has_beside("Bank", :small, vec2(320.0, 200.0))
}

test "a label goes left of its symbol, and not over a symbol or a barrier on its right" {
  // The strip is one label high, so the source with the long name has no label.
  levels = "1  80 80 80 80 80 80 80 80"
  (lines, name) = each(
    ("source Pump: 50 5 {levels}\naddress Home: 62 5", "Pump"),
    ("source Pump: 50 5 {levels}\nwall Fence: 62 0 62 10  5", "Pump"),
    ("source {"W".repeat(20)}: 62 5 {levels}\naddress Home: 50 5", "Home"),
  )
  text = "area 0 0 100 10\n{lines}"
  labels = Reader(map_of(text, 200)).find(name, :name)
  expect labels.map(label => label.center().x < 100) == [true]
}

test "an address on the area's east edge is labeled" {
  text = "area 0 0 92 40\nsource Pump: 9 9  1  80 80 80 80 80 80 80 80\naddress Home: 92 20"
  expect Reader(map_of(text, 200)).find("Home", :name).size == 1
}

// In meters. The area's shorter side leaves room for a label on either side of any barrier.
type Side = Int where 80 <= it <= 130
type Overhang = Int where 0 <= it <= 5000

// A place in the area, which is often on an edge.
data Place { east: Quarters, north: Quarters }
type Quarters = Int where 0 <= it <= 4

fn Place.meters(self, width: Side, height: Side) -> (Int, Int) {
  (width * @east / 4, height * @north / 4)
}

test "on an empty map, a source or an address anywhere in the area is named" (
  width: Side,
  height: Side,
  place: Place,
) {
  (x, y) = place.meters(width, height)
  entry = each("address Inn: {x} {y}", "source Inn: {x} {y}  1  0 0 0 0 0 0 0 0")
  expect lone_map(width, height, entry).find("Inn", :name).size == 1
}

test "on an empty map, a barrier is named where it shows, however far it runs on" (
  width: Side,
  height: Side,
  place: Place,
  before: Overhang,
  after: Overhang,
) {
  // It goes through the place, level, upright or at a slant.
  (x, y) = place.meters(width, height)
  (east, north) = each((1, 0), (0, -1), (2, 1))
  start = "{x - east * before} {y - north * before}"
  end = "{x + east * (after + 1)} {y + north * (after + 1)}"
  labels = lone_map(width, height, "wall Bank: {start} {end}  0").find("Bank", :small)
  expect labels.size == 1

  spot = vec2(F64(x), F64(height - y)) * 200 / F64(max(width, height))
  across = vec2(F64(north), F64(east)) / F64(east).hypot(F64(north))
  expect (labels[0].center() - spot).dot(across).abs() < 35
}

const market_square = """
  title Market Square
  area 0 0 220 160
  source O'Neill's patio: 110 70 3 86 82 75 74 72 68 60 52
  source Club Vibe: 122 68 10 92 84 70 62 58 52 45 38
  wall Yard: 100 60 130 60 5 6 8 10 12 14 16 18
  wall Yard: 130 60 130 80 5 6 8 10 12 14 16 18
  wall Yard: 130 80 100 80 5 6 8 10 12 14 16 18
  wall Yard: 100 80 100 60 5 6 8 10 12 14 16 18
  address 1 Market Sq: 100 95
  address 3 Market Sq: 108 95
  address 5 Market Sq: 116 95
  address 7 Market Sq: 124 95
  address 9 Market Sq: 132 95
  address 11 Market Sq: 140 95
  """

test "two bars in a yard and a row of six houses each have a label that's plainly theirs" {
  labeled: List<(Str, F64, F64)> = [
    ("O'Neill's patio", 110, 70),
    ("Club Vibe", 122, 68),
    ("1 Market Sq: 54.9", 100, 95),
    ("3 Market Sq: 56.0", 108, 95),
    ("5 Market Sq: 56.7", 116, 95),
    ("7 Market Sq: 56.7", 124, 95),
    ("9 Market Sq: 56.1", 132, 95),
    ("11 Market Sq: 55.1", 140, 95),
  ]
  spots = labeled.map(((_, x, y)) => vec2(x, 160 - y) * 1000 / 220)
  reader = Reader(map_of(market_square, 1000))
  for i, (text, _, _) in labeled {
    expect reader.find(text, :name).map(label => reader.is_label_of(label, spots[i], spots))
      == [true]
  }
}

// In meters from a corner of the crowd, which is 40 m across.
data Neighbor { is_source: Bool, east: Offset, north: Offset }
type Offset = Int where 0 <= it <= 40

test "however sources and addresses crowd, each label is clearly nearest its own, or joined to it" (
  crowd: [Neighbor; 6],
) {
  names = ["Inn", "Old Mill", "Q", "Bakery", "The dairy", "7 Elm"]

  // The crowd is in the open, or runs off the map's corner.
  (west, south) = each((30, 10), (-5, -5))
  entries = List.filled_by(6, i => {
    entry = "{names[i]}: {west + crowd[i].east} {south + crowd[i].north}"
    if crowd[i].is_source { "source {entry}  1  0 0 0 0 0 0 0 0" } else { "address {entry}" }
  })

  entered = "area 0 0 100 60\nsource Far: -900 0  1  0 0 0 0 0 0 0 0\n{entries.join("\n")}"
  reader = Reader(map_of(entered, 300))
  soundscape = parser.parse(entered).soundscape()
  spots = crowd.map(one => vec2(F64(west + one.east), F64(60 - south - one.north)) * 3)
  for i, neighbor in crowd {
    heard = soundscape.heard_at(geometry.Point {
      x: 10 * (west + neighbor.east),
      y: 10 * (south + neighbor.north),
    })

    text = if neighbor.is_source { "{names[i]}" } else { "{names[i]}: {to_tenths(heard.level())}" }
    for label in reader.find(text, :name) { expect reader.is_label_of(label, spots[i], spots) }
  }
}
