// How barriers, zones, sources, addresses and labels' leaders look, on the map and in its key.
import shading { Rgb, srgb, white }
import vectors { vec2 }
import ./canvas { Canvas, Line, Rectangle, Spot }
import ./scene { BarrierKind }

pub const ink = srgb(0x1d1a24)

// No marker reaches farther than this from its center, in pixels.
pub const marker_radius = 8.0

// These are in pixels too.
pub const diamond_radius = 6.5  // without its white edge
const dash_length = 6.0
const dash_period = 13.0

table barrier_style(kind: BarrierKind) -> (F64, Rgb) {
  :wall => (2.0, ink)
  :berm => (3.5, srgb(0x3f6b35))
}

// All of the white edges go down first, so that barriers that meet look joined.
pub fn draw_barriers(edit canvas: Canvas, barriers: [(BarrierKind, Line)]) {
  for (kind, line) in barriers { canvas.stroke(line, barrier_style(kind).0 + 1.2, white) }
  for (kind, line) in barriers {
    (radius, color) = barrier_style(kind)
    canvas.stroke(line, radius, color)
  }
}

// Thin and bright blue, as no barrier, contour or band is.
pub fn draw_leader(edit canvas: Canvas, line: Line) {
  canvas.stroke(line, 1.5, white)
  canvas.stroke(line, 0.75, srgb(0x0060ff))
}

// Dashed and green-blue, as no barrier, contour or leader is. Only what's within `shown` is drawn.
pub fn draw_zones(edit canvas: Canvas, zones: [List<Line>], shown: Rectangle) {
  dashes = zones.flat_map(sides => {
    clipped = sides.filter_map(side => side.clipped_to(shown.grown(3)))
    dashed = clipped.flat_map(dashes_of)
    if dashed.is_empty() { clipped } else { dashed }  // A small zone may fit between the dashes.
  })

  for dash in dashes { canvas.stroke(dash, 2.1, white) }
  for dash in dashes { canvas.stroke(dash, 1.1, srgb(0x00787d)) }
}

// Dashes go by their place on the canvas, so two zones that share a side don't fill each other's
// gaps.
fn dashes_of(line: Line) -> List<Line> {
  extent = (line.to - line.from).abs()
  axis = if extent.x >= extent.y { vec2(1.0, 0.0) } else { vec2(0.0, 1.0) }
  bounds = line.bounds().grown(1)
  across = vec2(1.0, 1.0) - axis
  var dashes = List<Line>(), start = (bounds.top_left.dot(axis) / dash_period).floor() * dash_period
  while start <= bounds.bottom_right.dot(axis) {
    stripe = Rectangle {
      top_left: axis * start + across * bounds.top_left,
      bottom_right: axis * (start + dash_length) + across * bounds.bottom_right,
    }

    if line.clipped_to(stripe) is some(dash) { dashes.push(dash) }
    start += dash_period
  }

  dashes
}

// A bull's-eye.
pub fn draw_source(edit canvas: Canvas, center: Spot) {
  for (radius, color) in [(7.0, white), (5.5, ink), (3.7, white), (2.2, ink)] {
    canvas.paint(marker_bounds(center), color, spot => (spot - center).length() - radius)
  }
}

// A house.
pub fn draw_address(edit canvas: Canvas, center: Spot) {
  for (margin, color) in [(1.4, white), (0.0, srgb(0x174a8b))] {
    canvas.paint(marker_bounds(center), color, spot => {
      offset = spot - center
      roof = (offset.x.abs() - offset.y - 6) * 0.707
      max(roof, max(offset.x.abs(), offset.y) - 5) - margin
    })
  }
}

// A red diamond with an exclamation mark, which needs no color to be told from a house.
pub fn draw_address_over(edit canvas: Canvas, center: Spot) {
  for (margin, color) in [(1.2, white), (0.0, srgb(0xc00018))] {
    canvas.paint(marker_bounds(center), color, spot => {
      offset = (spot - center).abs()
      max((offset.x + offset.y - 7.5) * 0.707, max(offset.x, offset.y) - diamond_radius) - margin
    })
  }

  for (top, bottom) in [(-3.2, 0.2), (3.2, 3.3)] {
    canvas.stroke(Line { from: center + vec2(0, top), to: center + vec2(0, bottom) }, 0.95, white)
  }
}

pub fn marker_bounds(center: Spot) -> Rectangle {
  Rectangle.around(center, vec2(marker_radius, marker_radius) * 2)
}

// A house is 10 pixels wide, and a bull's-eye is wider.
pub fn markers_overlap(a: Spot, b: Spot) -> Bool { (a - b).length() < 10 }
