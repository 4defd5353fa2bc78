// Thin diagonal lines over the ground where an address would be over.
import parallel
import shading { Rgb, smoothstep, white }
import ./bands { Contours }
import ./canvas { Canvas }
import ./grid { Grid, View }
import ./ordinance { Ordinance }
import ./relief { Ground }
import ./scene { Scene, Soundscape }
import ./symbols { ink }

// These are in pixels.
const spacing = 8
const tile_side = 32

pub fn is_on_line(x: Int, y: Int) -> Bool { (x + y) % spacing == 0 }

// Darker on light ground, and lighter on dark. That goes by the ground all around, since by each
// pixel a line would flicker at every contour. A faint line would be lost among close contours, so
// there it's bolder.
pub fn line_color(pixel: Rgb, ground: Ground) -> Rgb {
  boldness = smoothstep(0.12, 0.45, ground.crowding)

  // Beside a bundle of contours, the pixel may be too light for a light line to show.
  if ground.color.g > 0.15 or pixel.g > 0.5 {
    pixel.mix(ink, 0.5 + 0.5 * boldness)
  } else {
    pixel.mix(white, 0.18 + 0.42 * boldness)
  }
}

// The sound is only worked out for the pixels of the lines, a square tile at a time.
pub fn draw(edit canvas: Canvas, scene: Scene, view: View, levels: Grid, contours: Contours) {
  if scene.ordinance.limits.is_empty() { return }

  soundscape = scene.soundscape()
  across = view.width.ceil_div(tile_side)
  tiles = parallel.filled_by(across * view.height.ceil_div(tile_side), tile => {
    pixels = line_pixels(tile % across * tile_side, tile / across * tile_side, view)
    pixels_over(pixels, soundscape, scene.ordinance, view)
  })

  colors = relief.palette(contours)
  for tile in tiles {
    for (x, y) in tile {
      color = line_color(canvas.at(x, y), relief.ground_at(levels, x, y, contours, colors))
      canvas.fill(x, y, 1, 1, (_, _) => color)
    }
  }
}

fn line_pixels(left: Int, top: Int, view: View) -> List<(Int, Int)> {
  var pixels = List<(Int, Int)>()
  for y in top..min(top + tile_side, view.height) {
    for x in left..min(left + tile_side, view.width) {
      if is_on_line(x, y) { pixels.push((x, y)) }
    }
  }

  pixels
}

fn pixels_over(
  pixels: [(Int, Int)],
  soundscape: Soundscape,
  ordinance: Ordinance,
  view: View,
) -> List<(Int, Int)> {
  places = pixels.map(((x, y)) => view.place_at(x, y))
  var over = List<(Int, Int)>()
  for i, heard in soundscape.heard_at_each(places) {
    if ordinance.allowed_at(places[i]).is_exceeded_by(heard) { over.push(pixels[i]) }
  }

  over
}
