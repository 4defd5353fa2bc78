// The level at every cell of the area, and at every pixel of its map.
import parallel
import vectors { Vec2, vec2 }
import ./canvas { Line }
import ./geometry { Point, Segment }
import ./scene { Area, Soundscape }

// The pixels along a map's longer side.
pub type MapSize = Int where 100 <= it <= 10_000

const tile_side = 32  // cells

// Levels in dB(A), row by row from the northwest corner.
pub type Grid { pub readonly width: Size, pub readonly height: Size, levels: List<F32> }
  where width > 0 and height > 0 and levels.size == width * height

pub fn Grid.filled_by(width: Size, height: Size, level: pure fn(Int, Int) -> F32) -> Grid {
  Grid {
    width,
    height,
    levels: parallel.filled_by(width * height, i => level(i % width, i / width)),
  }
}

pub fn Grid.at(self, x: Int, y: Int) -> F32 {
  require 0 <= x < @width, 0 <= y < @height

  @levels[y * @width + x]
}

// How fast the level at a place approaches `target`, in decibels for each step of the grid. Only
// the neighbors on the target's side count. Otherwise a cliff that leads away from a contour would
// make it seem near, and the map would show a line that isn't there.
pub fn Grid.slope_toward(self, x: Int, y: Int, target: F32) -> F32 {
  here = @at(x, y)
  direction: F32 = if target < here { -1 } else { 1 }
  left = direction * (@at(max(x - 1, 0), y) - here)
  right = direction * (@at(min(x + 1, @width - 1), y) - here)
  up = direction * (@at(x, max(y - 1, 0)) - here)
  down = direction * (@at(x, min(y + 1, @height - 1)) - here)
  vec2(max(max(left, right), 0), max(max(up, down), 0)).length()
}

// How an area is divided into cells and pixels.
pub type View {
  area: Area,
  pub readonly width: Size,
  pub readonly height: Size,
  pub readonly decimeters_per_pixel: F64,
  cell_size: Int,  // This is in whole decimeters, so that a cell's position is exact.
}

pub fn View.new(area: Area, size: MapSize) -> View {
  longer_side = max(area.width(), area.height())
  View {
    area,
    width: (area.width() * size).ceil_div(longer_side),
    height: (area.height() * size).ceil_div(longer_side),
    decimeters_per_pixel: F64(longer_side) / F64(size),
    // Two cells for each pixel are enough to hide the steps along the edge of a shadow.
    cell_size: longer_side.ceil_div(2 * size),
  }
}

// A place's distance in pixels from the map's top left corner. It's only rounded once, so a place
// on the area's edge is never put off the map.
pub fn View.project(self, point: Point) -> Vec2<F64> {
  decimeters = vec2(F64(point.x - @area.southwest.x), F64(@area.northeast.y - point.y))
  decimeters * F64(max(@width, @height)) / F64(max(@area.width(), @area.height()))
}

pub fn View.project_line(self, line: Segment) -> Line {
  Line { from: @project(line.start), to: @project(line.end) }
}

// The place in the area that's nearest the middle of a pixel.
pub fn View.place_at(self, x: Int, y: Int) -> Point {
  decimeters = (vec2(F64(x), F64(y)) + 0.5) * @decimeters_per_pixel
  Point {
    x: @area.southwest.x + decimeters.x.round().to_int_clamped(0, @area.width()),
    y: @area.northeast.y - decimeters.y.round().to_int_clamped(0, @area.height()),
  }
}

// The cells are worked out a square tile at a time, since neighbors are behind the same barriers.
pub fn View.cell_levels(self, soundscape: Soundscape) -> Grid {
  width = @area.width() / @cell_size + 1
  height = @area.height() / @cell_size + 1
  var levels = List.filled(width * height, F32(0))
  levels.parallel_chunks(tile_side * width, (start, edit rows) => {
    top = start / width
    for left in 0..width by tile_side {
      columns = min(tile_side, width - left)
      tile = List.filled_by(rows.size / width * columns, i => {
        @cell_position(left + i % columns, top + i / columns)
      })

      for i, heard in soundscape.heard_at_each(tile) {
        rows[i / columns * width + left + i % columns] = F32(heard.level())
      }
    }
  })

  Grid { width, height, levels }
}

fn View.cell_position(self, column: Int, row: Int) -> Point {
  Point { x: @area.southwest.x + column * @cell_size, y: @area.northeast.y - row * @cell_size }
}

// Each pixel's level is a weighted mean of the cells around it. The level jumps at the edge of a
// barrier's shadow, and this spreads the jump over a few pixels, so that contours there are smooth.
pub fn View.pixel_levels(self, cells: Grid) -> Grid {
  cells_per_pixel = @decimeters_per_pixel / F64(@cell_size)
  columns = List.filled_by(@width, x => Window(x, cells_per_pixel, cells.width))
  rows = List.filled_by(@height, y => Window(y, cells_per_pixel, cells.height))
  stretched = Grid.filled_by(@width, cells.height, (x, y) => columns[x].mean(i => cells.at(i, y)))
  Grid.filled_by(@width, @height, (x, y) => rows[y].mean(i => stretched.at(x, i)))
}

// The run of cells that feeds one row or column of pixels, and the weight of each.
type Window { first: Int, weights: List<F64> }

fn Window.new(pixel: Int, cells_per_pixel: F64, cell_count: Int) -> Window {
  center = (F64(pixel) + 0.5) * cells_per_pixel
  spread = 0.9 * max(cells_per_pixel, 1.0)
  first = (center - 4 * spread).ceil().to_int_clamped(0, cell_count - 1)
  last = (center + 4 * spread).to_int_clamped(first, cell_count - 1)
  bell =
    List.filled_by(last - first + 1, i => (-((F64(first + i) - center) / spread).powi(2) / 2).exp())
  total = bell.sum()
  Window { first, weights: bell.map(weight => weight / total) }
}

fn Window.mean(self, level: fn(Int) -> F32) -> F32 {
  var sum = 0.0
  for i, weight in @weights { sum += weight * level(@first + i) }
  F32(sum)
}
