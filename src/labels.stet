// Finds room on the map for each label, in the order that they're offered. A label that would cover
// a symbol or an earlier label, or run off the map, is left out.
import shading { white }
import vectors { vec2 }
import ./canvas { Canvas, Line, Rectangle, Spot }
import ./lettering { Lettering }
import ./symbols

// These are in pixels.
const halo = 1.6
const padding = 3.0

data Label { text: Lettering, center: Spot }

pub type Labels {
  map_size: Spot,
  barriers: List<Line>,
  taken: List<Rectangle>,
  placed: List<Label> = [],
}

pub fn Labels.new(map_size: Spot, markers: [Spot], barriers: [Line]) -> Labels {
  Labels { map_size, barriers, taken: markers.map(symbols.marker_bounds) }
}

fn size_of(text: Lettering) -> Spot { vec2(text.width() + 2 * padding, text.height + 2 * padding) }

// Returns false if there's no room.
pub fn Labels.add_at(edit self, text: Lettering, center: Spot) -> Bool {
  bounds = Rectangle.around(center, size_of(text))
  if not (@is_on_map(bounds.top_left) and @is_on_map(bounds.bottom_right)) { return false }
  if @taken.any(other => other.overlaps(bounds)) { return false }
  if @barriers.any(line => line.touches(bounds.grown(2))) { return false }

  @taken.push(bounds)
  @placed.push(Label { text, center })
  true
}

// Tries each side of a symbol, and then each corner. Returns false if there's no room.
pub fn Labels.add_beside(edit self, text: Lettering, symbol: Spot) -> Bool {
  if not @is_on_map(symbol) { return false }

  reach = size_of(text) / 2 + symbols.marker_radius + 0.5
  for (x, y) in [(1, 0), (-1, 0), (0, -1), (0, 1), (1, -1), (1, 1), (-1, -1), (-1, 1)] {
    if @add_at(text, symbol + reach * vec2(F64(x), F64(y))) { return true }
  }

  false
}

// Tries the middle of the part of a line that's on the map, and then farther along it. Returns
// false if there's no room.
pub fn Labels.add_along(edit self, text: Lettering, line: Line) -> Bool {
  origin = vec2(0.0, 0.0)

  // A line has some width, so it shows even if it's a pixel outside.
  reach = Rectangle { top_left: origin, bottom_right: @map_size }.grown(1)
  shown = line.clipped_to(reach) else return false
  for along in [0.5, 0.25, 0.75, 0.0, 1.0] {
    spot = shown.from.mix(shown.to, along).max(origin).min(@map_size)
    if @add_beside(text, spot) { return true }
  }

  false
}

fn Labels.is_on_map(self, spot: Spot) -> Bool {
  0 <= spot.x <= @map_size.x and 0 <= spot.y <= @map_size.y
}

// A white halo keeps the text legible on any band.
pub fn Labels.draw(self, edit canvas: Canvas) {
  for label in @placed {
    start = label.center + vec2(-label.text.width(), label.text.height) / 2
    crisp_start = start.map(pixels => pixels.floor() + 0.5)
    label.text.draw(edit canvas, crisp_start, white, spread: halo)
    label.text.draw(edit canvas, crisp_start, symbols.ink)
  }
}
