// Things on the map, filed by the square tiles that they reach, so that a search on a crowded map
// only looks at the few that are near.
import ./canvas { Line, Rectangle, Spot }
import ./symbols

const tile_side = 32.0  // pixels

pub type Nearby<T> { tiles: Map<(Int, Int), List<T>> }

pub fn Nearby.new<T>() -> Nearby<T> { Nearby { tiles: Map() } }

// Files the middles of sources' or addresses' symbols.
pub fn of_markers(markers: [Spot]) -> Nearby<Spot> {
  // A block of flats has many addresses at one spot, which every search there would go through.
  var spots = markers.sorted_by(spot => (spot.x, spot.y)), filed = Nearby<Spot>()
  spots.dedup()
  for spot in spots { filed.add(spot, symbols.marker_bounds(spot)) }
  filed
}

// Files each line by the tiles along its part that's `within`, and not by all of its bounds.
pub fn of_lines(lines: [Line], within: Rectangle) -> Nearby<Line> {
  var filed = Nearby<Line>()
  for line in lines {
    part = line.clipped_to(within) else continue
    count = tile_of((part.to - part.from).length()) + 1
    for i in 0..count {
      from = part.from.mix(part.to, F64(i) / F64(count))
      to = part.from.mix(part.to, F64(i + 1) / F64(count))
      filed.add(line, Line { from, to }.bounds().grown(1))
    }
  }

  filed
}

pub fn Nearby.add<T: Plain>(edit self, thing: T, bounds: Rectangle) {
  from thing

  for y in tile_of(bounds.top_left.y)..=tile_of(bounds.bottom_right.y) {
    for x in tile_of(bounds.top_left.x)..=tile_of(bounds.bottom_right.x) {
      @tiles.get_or_insert((x, y), []).push(thing)
    }
  }
}

// Tries everything whose bounds meet these, and may try other things too.
pub fn Nearby.any(self, bounds: Rectangle, is_wanted: fn(T) -> Bool) -> Bool {
  for y in tile_of(bounds.top_left.y)..=tile_of(bounds.bottom_right.y) {
    for x in tile_of(bounds.top_left.x)..=tile_of(bounds.bottom_right.x) {
      if @tiles.get((x, y)) is some(things) and things.any(is_wanted) { return true }
    }
  }

  false
}

fn tile_of(pixels: F64) -> Int {
  (pixels / tile_side).floor().to_int() else panic("a scene's positions are bounded")
}
