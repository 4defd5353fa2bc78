import ./canvas { Canvas }
import ./geometry { Point }
import ./map { map_of }
import ./parser
import ./reading { Reader }
import ./samples
import ./spectrum

// At this size, a pixel of a `quiet_scene` is half a meter.
const map_size = 300

// The source is faint and off the map, so there's nothing else to see.
fn quiet_scene(lines: Str) -> Text {
  "area 0 0 150 100\nsource Far: -900 0  1  0 0 0 0 0 0 0 0\n{lines}"
}

// The middle of each place where the text is written, in meters.
fn places_of(text: Str, lines: Str) -> List<Spot> {
  labels = Reader(map_of(quiet_scene(lines), map_size)).find(text, :small)
  labels.map(label => vec2(label.center().x, 200 - label.center().y) / 2)
}

fn is_dash(picture: Canvas, x: Int, y: Int) -> Bool {
  picture.at(x, y).r < 0.05 and picture.at(x, y).g > 0.15
}

test "every side of a zone is dashed, even one that's shared or that runs far off the map" {
  text = quiet_scene("""
    limit Homes: 45
    limit Shops: 60
    zone Homes: 10 10  70 10  70 90  10 90
    zone Shops: 70 3  70 90  100000000 90
    """)
  picture = map_of(text, map_size)
  sides = [(20, 180, 1, 0), (140, 30, 0, 1), (20, 20, 1, 0), (20, 30, 0, 1), (170, 20, 1, 0)]
  for (x, y, right, down) in sides {
    along = List.filled_by(117, i => is_dash(picture, x + right * i, y + down * i))
    expect 50 < along.count(is_on => is_on) < 80
    expect along.chunks(13).all(period => period.has(true) and period.has(false))
  }

  expect not is_dash(picture, 80, 60)
}

test "a zone that's smaller than the gap between dashes still shows" {
  picture = map_of(quiet_scene("limit Inn: 45\nzone Inn: 10.5 89.5  12 89.5  12 88"), map_size)
  expect is_dash(picture, 22, 21)
}

test "each of a limit's zones has its name and figure, in the middle of what shows" {
  places = places_of(
    "Homes: 45.5 dB(A)",
    """
      limit Homes: 45.5  60 - - - - - - -
      zone Homes: 10 10  90 10  90 30  10 30
      zone Homes: 50 60  9000 60  9000 9000  50 9000
      zone Homes: 500 500  600 500  600 600
      """,
  )
  expect places.size == 2
  for middle in [vec2(50.0, 20.0), vec2(100.0, 80.0)] {
    expect places.any(place => (place - middle).length() < 1)
  }
}

test "a zone has a label only if there's room inside it" {
  (corners, count) = each(
    ("10 10  90 10  90 20  10 20", 1),
    ("10 10  90 10  90 18  10 18", 0),
    ("10 10  40 10  40 90  10 90", 0),
    ("10 10  50 50  90 90", 0),
    ("0 0  140 0  140 11  9 11  9 90  0 90", 1),
  )
  expect places_of("Inn: 45 dB(A)", "limit Inn: 45\nzone Inn: {corners}").size == count
}

test "a label keeps out of a zone that's within its own, unless there's no other room" {
  (south, figure, is_clear) = each((30, 45, true), (30, 50, true), (3, 50, false))
  lines = """
    limit Homes: 50
    limit School: {figure}
    zone Homes: 0 0  150 0  150 100  0 100
    zone School: 20 {south}  130 {south}  130 97  20 97
    """
  expect places_of("Homes: 50 dB(A)", lines).map(place => place.y < F64(south) - 3) == [is_clear]
  expect places_of("School: {figure} dB(A)", lines).map(place => place.y > F64(south)) == [true]
}

test "a label whose only room is in a stricter zone is left out" {
  lines = """
    limit Homes: 50
    limit School: 45
    zone Homes: 0 0  150 0  150 100  0 100
    zone School: 20 3  130 3  130 97  20 97
    """
  expect places_of("Homes: 50 dB(A)", lines).is_empty()
  expect places_of("School: 45 dB(A)", lines).size == 1
}

test "a zone that a stricter one nearly covers is labeled in the strip that's left" {
  reader = Reader(map_of(samples.zone_within_zone, 1000))

  // The strip is from row 200 to row 224.
  expect reader.find("Industry: 70 dB(A)", :small).map(label => 205 < label.center().y < 219)
    == [true]
  expect reader.find("Homes: 45 dB(A)", :small).map(label => label.center().y > 230) == [true]
}

test "a label moves aside for an address's, and takes a barrier's room" {
  zone = "limit Inn: 45\nzone Inn: 0 45  150 45  150 55  0 55"
  reader = Reader(map_of(quiet_scene("{zone}\naddress Mill: 75 50"), map_size))
  expect reader.has_beside("Mill: -52.8", :name, vec2(150.0, 100.0))
  expect reader.find("Inn: 45 dB(A)", :small).map(label => label.start.x + label.width < 142)
    == [true]
  expect places_of("Inn: 45 dB(A)", "{zone}\nwall Fence: 45 45  45 55  5")
      .map(place => place.x.round())
    == [75]
}

// In tens of meters, on the map and around it.
type Tens = Int where -3 <= it <= 18
type Corners = List<(Tens, Tens)> where 3 <= it.size <= 7

test "whatever a zone's shape, all of its label is inside it" (corners: Corners) {
  numbers = corners.map(((x, y)) => "{10 * x} {10 * y}").join(" ")
  text = quiet_scene("limit Inn: 45\nzone Inn: {numbers}")
  site = parser.parse(text)
  for label in Reader(map_of(text, map_size)).find("Inn: 45 dB(A)", :small) {
    (left, bottom) = (label.start.x.to_int_clamped(0, 300), label.start.y.to_int_clamped(0, 200))
    for x in left..=left + label.width.to_int_clamped(0, 300) {
      for y in bottom - 10..=bottom + 3 {
        expect site.ordinance.limits[0].zones[0].has(Point { x: 5 * x, y: 1000 - 5 * y })
      }
    }
  }
}

// Few figures, so that they often tie.
data Plot { figure: Fives, corners: Corners }
type Fives = Int where 9 <= it <= 11

test "however zones overlap, a label's figure is the one that applies under all of it" (
  plots: [Plot; 2],
) {
  // The first limit has all of the map, so its label has to find a way around the others.
  names = ["Inn", "Mill"]
  entries = List.filled_by(2, i => {
    numbers = plots[i].corners.map(((x, y)) => "{10 * x} {10 * y}").join(" ")
    "limit {names[i]}: {5 * plots[i].figure}\nzone {names[i]}: {numbers}"
  })

  text = quiet_scene("limit Town: 50\nzone Town: 0 0  150 0  150 100  0 100\n{entries.join("\n")}")
  site = parser.parse(text)
  reader = Reader(map_of(text, map_size))
  for limit in site.ordinance.limits {
    for label in reader.find("{limit.name}: {brief(limit.total)} dB(A)", :small) {
      (left, bottom) = (label.start.x.to_int_clamped(0, 300), label.start.y.to_int_clamped(0, 200))
      for x in left..=left + label.width.to_int_clamped(0, 300) {
        for y in bottom - 10..=bottom + 3 {
          allowed = site.ordinance.allowed_at(Point { x: 5 * x, y: 1000 - 5 * y })
          expect allowed.bands[spectrum.overall]?.figure == limit.total
        }
      }
    }
  }
}

type Southing = Int where 0 <= it <= 89

test "a label finds the one strip that stricter zones leave it, wherever that is" (
  south: Southing,
) {
  north = south + 11
  places = places_of(
    "Town: 50 dB(A)",
    """
      limit Town: 50
      zone Town: 0 0  150 0  150 100  0 100
      limit Inn: 49.9
      zone Inn: -9 -9  159 -9  159 {south}  -9 {south}
      zone Inn: -9 {north}  159 {north}  159 109  -9 109
      """,
  )
  expect places.map(place => F64(south) + 3 < place.y < F64(north) - 3) == [true]
}
