// Thin diagonal lines over the ground where an address would be over.
import parallel
import shading { Rgb, white }
import ./bands { Contours }
import ./canvas { Canvas }
import ./grid { Grid, View }
import ./ordinance { Ordinance }
import ./relief
import ./scene { Scene, Soundscape }
import ./symbols { ink }

// These are in pixels.
const spacing = 8
const tile_side = 32
const contour_clearance = 1.5

pub fn is_on_line(x: Int, y: Int) -> Bool { (x + y) % spacing == 0 }

// Darker on a light band, and lighter on a dark one.
pub fn line_color(ground: Rgb) -> Rgb {
  if ground.g > 0.15 { ground.mix(ink, 0.5) } else { ground.mix(white, 0.18) }
}

// The sound is only worked out for the pixels of the lines, a square tile at a time.
pub fn draw(edit canvas: Canvas, scene: Scene, view: View, levels: Grid, contours: Contours) {
  if scene.ordinance.limits.is_empty() { return }

  soundscape = scene.soundscape()
  across = view.width.ceil_div(tile_side)
  tiles = parallel.filled_by(across * view.height.ceil_div(tile_side), tile => {
    pixels = line_pixels(tile % across * tile_side, tile / across * tile_side, view)
    pixels_over(pixels, soundscape, scene.ordinance, view)
  })

  for tile in tiles {
    for (x, y) in tile {
      if relief.nearest_line(levels, x, y, contours).pixels_above.abs() < contour_clearance {
        continue
      }

      color = line_color(canvas.at(x, y))
      canvas.fill(x, y, 1, 1, (_, _) => color)
    }
  }
}

fn line_pixels(left: Int, top: Int, view: View) -> List<(Int, Int)> {
  var pixels = List<(Int, Int)>()
  for y in top..min(top + tile_side, view.height) {
    for x in left..min(left + tile_side, view.width) {
      if is_on_line(x, y) { pixels.push((x, y)) }
    }
  }

  pixels
}

fn pixels_over(
  pixels: [(Int, Int)],
  soundscape: Soundscape,
  ordinance: Ordinance,
  view: View,
) -> List<(Int, Int)> {
  places = pixels.map(((x, y)) => view.place_at(x, y))
  var over = List<(Int, Int)>()
  for i, heard in soundscape.heard_at_each(places) {
    if ordinance.allowed_at(places[i]).is_exceeded_by(heard) { over.push(pixels[i]) }
  }

  over
}
