import shading
import ./canvas { Canvas }
import ./map { hex, map_of }
import ./reading { Reader }
import ./samples

fn is_red(picture: Canvas, x: Int, y: Int) -> Bool {
  hex(picture.at(x, y)) == hex(shading.srgb(0xc00018))
}

// The middle of each diamond that's whole, with red all around its white mark.
fn diamonds_in(picture: Canvas) -> List<Spot> {
  around = [(-5, 0), (5, 0), (-3, -2), (3, -2), (-3, 2), (3, 2), (-3, 0), (3, 0)]
  var found = List<Spot>()
  for y in 5..picture.height - 5 {
    for x in 5..picture.width - 5 {
      if picture.at(x, y - 2).g > 0.7
          and around.all(((right, down)) => is_red(picture, x + right, y + down)) {
        found.push(vec2(F64(x), F64(y)) + 0.5)
      }
    }
  }

  found
}

// Whether the dot and ring at a spot are just as they'd be with nothing else near.
fn has_whole_source(picture: Canvas, spot: Spot) -> Bool {
  var alone = Canvas.filled_by(picture.width, picture.height, (_, _) => shading.white)
  symbols.draw_source(edit alone, spot)
  (left, top) =
    (spot.x.to_int_clamped(0, picture.width) - 6, spot.y.to_int_clamped(0, picture.height) - 6)
  for y in max(top, 0)..min(top + 13, picture.height) {
    for x in max(left, 0)..min(left + 13, picture.width) {
      is_inside = (vec2(F64(x), F64(y)) + 0.5 - spot).length() < 5.2
      if is_inside and hex(picture.at(x, y)) != hex(alone.at(x, y)) { return false }
    }
  }

  true
}

// Sources may hide each other.
fn expect_whole_sources(picture: Canvas, sources: [Spot]) {
  for i, spot in sources {
    if sources[i + 1..].all(later => (later - spot).length() > 13) {
      expect has_whole_source(picture, spot)
    }
  }
}

// Everything is over, on a map that's 100 pixels square.
fn bar_district(sources: [Spot], addresses: [Spot], more: Str = "") -> Canvas {
  bars = List.filled_by(sources.size, i => "source {i}: {meters(sources[i])}  1  {"60 ".repeat(8)}")
  flats = addresses.map(spot => "address Flat: {meters(spot)}")
  map_of("area 0 0 50 50\nlimit Night: 0\n{(bars + flats).join("\n")}\n{more}", 100)
}

fn meters(spot: Spot) -> Text { "{spot.x / 2} {50 - spot.y / 2}" }

test "the flat above the bar has its diamond, and the bar has its symbol" {
  picture = map_of(samples.flat_above_bar, 1000)
  (reader, diamonds) = (Reader(picture), diamonds_in(picture))
  for (source, address, x, y) in [
    ("Bar", "Flat: 82.1", 750, 500),
    ("Pump", "Pump House: 70.7", 300, 300),
  ] {
    spot = vec2(F64(x), F64(1000 - y)) / 1.5
    diamond = diamonds.first_where(middle => (middle - spot).length() < 16) else panic("a diamond")
    expect has_whole_source(picture, spot)
    expect reader.has_beside(address, :name, diamond)

    // "Pump" is also found in "Pump House".
    labels = reader.find(source, :name)
    expect labels.count(label => reader.is_label_of(label, spot, [spot, diamond])) == 1
  }
}

// In pixels, which are half a meter, from some spot.
data Near { east: Close, north: Close }
type Close = Int where -16 <= it <= 16

fn Near.spot(self, origin: Spot) -> Spot { origin + vec2(F64(@east), F64(0 - @north)) }

test "however sources crowd an address that's over, its diamond is whole and near, and hides none" (
  crowd: [Near; 3],
) {
  home = each(vec2(50.0, 50.0), vec2(8.0, 8.0), vec2(92.0, 50.0))
  sources = crowd.map(near => near.spot(home))
  picture = bar_district(sources, [home])
  expect_whole_sources(picture, sources)

  // It's only moved if it has to be.
  is_clear = sources.all(spot => (spot - home).length() > 14)
  expect diamonds_in(picture)
    .any(middle => (middle - home).length() < if is_clear { 1.0 } else { 29.0 })
}

test "however many addresses around a source are over, it still shows, and so do they" (
  flats: [Near; 8],
) {
  bar = vec2(50.0, 50.0)
  spots = flats.map(near => near.spot(bar))
  picture = bar_district([bar], spots)
  expect has_whole_source(picture, bar)

  // Diamonds may hide each other.
  expect diamonds_in(picture).any(middle => (middle - spots[7]).length() < 15)
}

test "a diamond keeps clear of the map's edge and of a house that's within, as it makes way" {
  corner = each(vec2(0.0, 0.0), vec2(100.0, 50.0), vec2(100.0, 100.0))
  at_edge = bar_district([corner], [corner])
  expect has_whole_source(at_edge, corner) and not diamonds_in(at_edge).is_empty()

  bar = vec2(50.0, 50.0)
  picture = bar_district(
    [bar],
    [bar],
    "address Shop: 32 25\nlimit Shops: 99\nzone Shops: 30 20  40 20  30 40",
  )
  expect hex(picture.at(64, 50)) == hex(shading.srgb(0x174a8b))
  expect diamonds_in(picture).any(middle => (middle - bar).length() < 16)
}

test "a diamond that sources hem into a corner goes around them, and not half off the map" {
  sources = [vec2(8.0, 8.0), vec2(16.0, 22.0), vec2(23.0, 11.0)]
  picture = bar_district(sources, [vec2(8.0, 8.0)])
  expect_whole_sources(picture, sources)
  expect not diamonds_in(picture).is_empty()
}

test "where sources leave no ground free, a diamond still shows" {
  sources = List.filled_by(121, i => vec2(F64(i % 11), F64(i / 11)) * 10)
  home = vec2(50.0, 50.0)
  expect diamonds_in(bar_district(sources, [home])).any(middle => (middle - home).length() < 10)
}

test "an address that's off the map isn't moved onto it" {
  expect diamonds_in(bar_district([vec2(-3.0, 50.0)], [vec2(-1.0, 50.0)])).is_empty()
}
