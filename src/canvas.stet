// A picture in memory, antialiased shapes to draw on it, and its PPM file.
import parallel
import shading { Rgb, smoothstep }
import vectors { vec2 }

// In pixels from the top left corner. These are F64s because a barrier may end far off the map.
pub type Spot = vectors.Vec2<F64>

pub data Line { from: Spot, to: Spot }

pub fn Line.distance_to(self, spot: Spot) -> F64 {
  along = @to - @from
  offset = spot - @from
  if along.length_squared() == 0 { return offset.length() }
  (offset - along * (offset.dot(along) / along.length_squared()).clamp(0, 1)).length()
}

// The least distance between two lines.
pub fn Line.gap_to(self, other: Line) -> F64 {
  if @separates_ends_of(other) and other.separates_ends_of(self) { return 0 }
  min(
    min(@distance_to(other.from), @distance_to(other.to)),
    min(other.distance_to(@from), other.distance_to(@to)),
  )
}

fn Line.separates_ends_of(self, other: Line) -> Bool {
  along = @to - @from
  along.cross(other.from - @from) * along.cross(other.to - @from) < 0
}

pub data Rectangle { top_left: Spot, bottom_right: Spot }

pub fn Rectangle.around(center: Spot, size: Spot) -> Rectangle {
  Rectangle { top_left: center - size / 2, bottom_right: center + size / 2 }
}

pub fn Rectangle.grown(self, margin: F64) -> Rectangle {
  extra = vec2(margin, margin)
  Rectangle { top_left: @top_left - extra, bottom_right: @bottom_right + extra }
}

pub fn Rectangle.widened(self, margin: F64) -> Rectangle {
  extra = vec2(margin, 0)
  Rectangle { top_left: @top_left - extra, bottom_right: @bottom_right + extra }
}

pub fn Rectangle.distance_to(self, spot: Spot) -> F64 {
  (spot - spot.max(@top_left).min(@bottom_right)).length()
}

pub fn Rectangle.has(self, spot: Spot) -> Bool {
  @top_left.x <= spot.x <= @bottom_right.x and @top_left.y <= spot.y <= @bottom_right.y
}

pub fn Rectangle.overlaps(self, other: Rectangle) -> Bool {
  @top_left.x < other.bottom_right.x
    and other.top_left.x < @bottom_right.x
    and @top_left.y < other.bottom_right.y
    and other.top_left.y < @bottom_right.y
}

pub fn Line.bounds(self) -> Rectangle {
  Rectangle { top_left: @from.min(@to), bottom_right: @from.max(@to) }
}

// A line misses a rectangle that's beyond its ends, or wholly to one side of it.
pub fn Line.touches(self, rectangle: Rectangle) -> Bool {
  half_size = (rectangle.bottom_right - rectangle.top_left) / 2
  across = (@to - @from).perpendicular()
  @bounds().overlaps(rectangle)
    and across.dot(rectangle.top_left + half_size - @from).abs() <= across.abs().dot(half_size)
}

// The part of a line that's in a rectangle.
pub fn Line.clipped_to(self, rectangle: Rectangle) -> Line? {
  Rectangle { top_left, bottom_right } = rectangle
  across = try span_between(@from.x, @to.x, top_left.x, bottom_right.x)
  down = try span_between(@from.y, @to.y, top_left.y, bottom_right.y)
  enters = max(max(across.0, down.0), 0)
  leaves = min(min(across.1, down.1), 1)
  if enters > leaves { return none }
  Line { from: @from.mix(@to, enters), to: @from.mix(@to, leaves) }
}

// How far along the way from `from` to `to` a number is when it enters a range, and when it leaves.
fn span_between(from: F64, to: F64, low: F64, high: F64) -> (F64, F64)? {
  if from == to {
    return if low <= from <= high { (0, 1) } else { none }
  }

  (at_low, at_high) = ((low - from) / (to - from), (high - from) / (to - from))
  (min(at_low, at_high), max(at_low, at_high))
}

// Colors are in linear light, row by row from the top left.
pub type Canvas { pub readonly width: Size, pub readonly height: Size, pixels: List<Rgb> }
  where pixels.size == width * height

pub fn Canvas.filled_by(width: Size, height: Size, color: pure fn(Int, Int) -> Rgb) -> Canvas {
  pixels = parallel.filled_by(width * height, i => color(i % width, i / width))
  Canvas { width, height, pixels }
}

pub fn Canvas.at(self, x: Int, y: Int) -> Rgb {
  require 0 <= x < @width, 0 <= y < @height

  @pixels[y * @width + x]
}

// Replaces a block of pixels. `color` is given each pixel's place within the block.
pub fn Canvas.fill(
  edit self,
  left: Int,
  top: Int,
  width: Int,
  height: Int,
  color: fn(Int, Int) -> Rgb,
) {
  require 0 <= left, left + width <= @width, 0 <= top, top + height <= @height

  for y in 0..height {
    for x in 0..width { @pixels[(top + y) * @width + left + x] = color(x, y) }
  }
}

// Paints the part of a shape that's within `bounds` and on the canvas. `distance` says how far a
// spot is outside the shape, and is negative inside it.
pub fn Canvas.paint(edit self, bounds: Rectangle, color: Rgb, distance: fn(Spot) -> F64) {
  for y in pixel_before(bounds.top_left.y, @height)..pixel_after(bounds.bottom_right.y, @height) {
    for x in pixel_before(bounds.top_left.x, @width)..pixel_after(bounds.bottom_right.x, @width) {
      coverage = smoothstep(0.6, -0.6, F32(distance(vec2(F64(x) + 0.5, F64(y) + 0.5))))
      edit pixel = @pixels[y * @width + x]
      pixel = pixel.mix(color, coverage)
    }
  }
}

fn pixel_before(edge: F64, size: Size) -> Int { edge.floor().to_int_clamped(0, size) }
fn pixel_after(edge: F64, size: Size) -> Int { edge.ceil().to_int_clamped(0, size) }

// Draws a line with round ends. It goes a row at a time, so that a long diagonal only visits the
// pixels that are near it.
pub fn Canvas.stroke(edit self, line: Line, radius: F64, color: Rgb) {
  Line { from, to } = line
  reach = radius + 1
  top = pixel_before(min(from.y, to.y) - reach, @height)
  for y in top..pixel_after(max(from.y, to.y) + reach, @height) {
    (enters, leaves) = if from.y == to.y {
      (from.x, to.x)
    } else {
      (line.x_nearest(F64(y) - reach), line.x_nearest(F64(y + 1) + reach))
    }

    row = Rectangle {
      top_left: vec2(min(enters, leaves) - reach, F64(y)),
      bottom_right: vec2(max(enters, leaves) + reach, F64(y + 1)),
    }

    @paint(row, color, spot => line.distance_to(spot) - radius)
  }
}

// Where a line that isn't level comes nearest to the height y.
pub fn Line.x_nearest(self, y: F64) -> F64 {
  @from.mix(@to, ((y - @from.y) / (@to.y - @from.y)).clamp(0, 1)).x
}

// A binary PPM, in sRGB.
pub fn Canvas.to_ppm(self) -> List<u8> {
  var file = copy "P6\n{@width} {@height}\n255\n".bytes
  file.reserve(3 * @pixels.size)
  for packed in parallel.map(@pixels, pixel => pixel.opaque().to_packed()) {
    file.extend(packed.le_bytes()[..3])
  }

  file
}
