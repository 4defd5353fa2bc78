import ./parser

// One source in the northwest, with a wall to its east that spans the area.
const yard = """
  area 1000 2000 1040 2020
  source Pump: 1005 2015  1  80 80 80 80 80 80 80 80
  wall Fence: 1030.1 1900 1030.1 2100  15
  """

fn expected_level(east: F64, south: F64) -> F64 {
  86.987 - 20 * max((east - 5).hypot(south - 5), 1.0).log10() - if east > 30.1 { 15.0 } else { 0.0 }
}

test "every cell has the level of its place, with north at the top" {
  site = parser.parse(yard)
  cells = View(site.area, 100).cell_levels(site.soundscape())
  expect (cells.width, cells.height) == (201, 101)
  for y in 0..cells.height {
    for x in 0..cells.width {
      expect F64(cells.at(x, y)).is_near(expected_level(F64(x) * 0.2, F64(y) * 0.2), 0.001)
    }
  }
}

test "away from the source, the wall and the edges, a pixel has the level of its center" {
  site = parser.parse(yard)
  size = each(100, 130, 600)
  view = View(site.area, size)
  pixels = view.pixel_levels(view.cell_levels(site.soundscape()))
  expect (pixels.width, pixels.height) == (size, size / 2)

  meters = 40 / F64(size)
  for y in 5..pixels.height - 5 {
    for x in 5..pixels.width - 5 {
      (east, south) = ((F64(x) + 0.5) * meters, (F64(y) + 0.5) * meters)
      if (east - 5).hypot(south - 5) < 3 or (east - 30.1).abs() < 2 { continue }
      expect F64(pixels.at(x, y)).is_near(expected_level(east, south), 0.01)
    }
  }
}

test "the slope only counts the neighbors that lead toward the target" {
  ramp = Grid.filled_by(3, 3, (x, y) => F32(3 * x + 4 * y))
  expect ramp.slope_toward(1, 1, each(F32(-50), F32(50))) == 5
  expect ramp.slope_toward(0, 0, 50) == 5
  expect ramp.slope_toward(0, 0, -50) == 0
}

test "any area has a finite level at every pixel" (area: Area) {
  site = parser.parse(yard)
  view = View(area, 100)
  pixels = view.pixel_levels(view.cell_levels(site.soundscape()))
  expect max(pixels.width, pixels.height) == 100
  expect pixels.levels.all(level => level.is_finite())
}

test "the corners of any area are on its map, at any size" (area: Area, size: MapSize) {
  view = View(area, size)
  for corner in [area.southwest, area.northeast] {
    spot = view.project(corner)
    expect 0 <= spot.x <= F64(view.width) and 0 <= spot.y <= F64(view.height)
  }
}

test "every pixel of any map stands for a place in the area" (area: Area, size: MapSize) {
  view = View(area, size)
  place = view.place_at(each(0, view.width - 1), each(0, view.height - 1))
  expect area.southwest.x <= place.x <= area.northeast.x
  expect area.southwest.y <= place.y <= area.northeast.y
}

test "a cell is half a pixel wide, rounded up to whole decimeters" {
  (meters, cell_size) = each((1, 1), (20, 1), (21, 2), (300, 15), (301, 16))
  site = parser.parse(yard.replace("1000 2000 1040 2020", "0 0 1 {meters}"))
  expect View(site.area, 100).cell_size == cell_size
}

// The proofs are about the power at a point. These try the same rules on the map's pixels, after
// the conversion to decibels and the smoothing. Places are in meters, in and around a 20 by 4 area.
type Meters = Int where -4 <= it <= 24
type Loudness = Int where -100 <= it <= 200
type Loss = Int where 0 <= it <= 200
data SourceEntry { x: Meters, y: Meters, level: Loudness }

data WallEntry { x: Meters, y: Meters, to_x: Meters, to_y: Meters, loss: Loss }
  where x != to_x or y != to_y

type SourceEntries = List<SourceEntry> where 1 <= it.size <= 3
type WallEntries = List<WallEntry> where it.size <= 3

fn scene_of(sources: [SourceEntry], walls: [WallEntry]) -> scene.Scene {
  var text = "area 0 0 20 4\n"
  for i, source in sources {
    text.add("source S{i}: {source.x} {source.y} 1 {"{source.level} ".repeat(8)}\n")
  }

  for wall in walls {
    text.add("wall W: {wall.x} {wall.y} {wall.to_x} {wall.to_y} {wall.loss}\n")
  }

  parser.parse(text)
}

fn pixels_of(sources: [SourceEntry], walls: [WallEntry]) -> List<F32> {
  site = scene_of(sources, walls)
  view = View(site.area, 100)
  view.pixel_levels(view.cell_levels(site.soundscape())).levels
}

test "every cell has exactly the level that an address there would be given" (
  sources: SourceEntries,
  walls: WallEntries,
) {
  site = scene_of(sources, walls)
  soundscape = site.soundscape()
  cells = View(site.area, 100).cell_levels(soundscape)
  expect (cells.width, cells.height) == (201, 41)
  for y in 0..cells.height {
    for x in 0..cells.width {
      expect cells.at(x, y) == F32(soundscape.heard_at(Point { x, y: 40 - y }).level())
    }
  }
}

test "adding a barrier makes no pixel louder" (
  sources: SourceEntries,
  walls: WallEntries,
  added: WallEntry,
) {
  before = pixels_of(sources, walls)
  for i, after in pixels_of(sources, [added] + walls) { expect after <= before[i] }
}

test "no pixel is quieter than it would be with any one source alone" (
  sources: SourceEntries,
  walls: WallEntries,
) {
  together = pixels_of(sources, walls)
  for source in sources {
    for i, alone in pixels_of([source], walls) { expect alone <= together[i] }
  }
}

test "a second source that's just like the first makes every pixel 3 dB louder" (
  source: SourceEntry,
  walls: WallEntries,
) {
  alone = pixels_of([source], walls)
  for i, both in pixels_of([source, source], walls) {
    expect F64(both - alone[i]).is_near(3.0103, 0.001)
  }
}
