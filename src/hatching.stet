// Thin diagonal lines over the ground where an address would be over.
import parallel
import shading { Rgb, smoothstep, white }
import ./bands { Contours }
import ./canvas { Canvas }
import ./grid { Grid, View }
import ./ordinance { Ordinance }
import ./relief { Ground }
import ./scene { Scene, Soundscape }
import ./symbols { ink }

// These are in pixels.
const spacing = 8
const tile_side = 32

// A line grows from faint to bold as the share of the ground that contours cover goes between
// these.
const sparse_contours: F32 = 0.12
const crowded_contours: F32 = 0.45

// Lightness goes by the green in a color, which is most of what the eye sees.
const darkest_light_ground: F32 = 0.15
const lightest_under_white: F32 = 0.5  // A white line wouldn't show on a lighter pixel.

// How much of its color a line lays over a pixel when it's faint, and how much more when it's bold.
data Pen { color: Rgb, faint: F32, extra: F32 }

const dark_pen = Pen { color: ink, faint: 0.5, extra: 0.5 }
const light_pen = Pen { color: white, faint: 0.18, extra: 0.42 }

pub fn is_on_line(x: Int, y: Int) -> Bool { (x + y) % spacing == 0 }

// Darker on light ground, and lighter on dark. That goes by the ground all around, since by each
// pixel a line would flicker at every contour. A faint line would be lost among close contours, so
// there it's bolder.
pub fn line_color(pixel: Rgb, ground: Ground) -> Rgb {
  boldness = smoothstep(sparse_contours, crowded_contours, ground.crowding)

  // Beside a bundle of contours, a pixel may be light though the ground around it is dark.
  is_light = ground.color.g > darkest_light_ground or pixel.g > lightest_under_white
  pen = if is_light { dark_pen } else { light_pen }
  pixel.mix(pen.color, pen.faint + pen.extra * boldness)
}

// The sound is only worked out for the pixels of the lines, a square tile at a time.
pub fn draw(edit canvas: Canvas, scene: Scene, view: View, levels: Grid, contours: Contours) {
  if scene.ordinance.limits.is_empty() { return }

  soundscape = scene.soundscape()
  across = view.width.ceil_div(tile_side)
  tiles = parallel.filled_by(across * view.height.ceil_div(tile_side), tile => {
    pixels = line_pixels(tile % across * tile_side, tile / across * tile_side, view)
    pixels_over(pixels, soundscape, scene.ordinance, view)
  })

  colors = relief.palette(contours)
  for tile in tiles {
    for (x, y) in tile {
      color = line_color(canvas.at(x, y), relief.ground_at(levels, x, y, contours, colors))
      canvas.fill(x, y, 1, 1, (_, _) => color)
    }
  }
}

fn line_pixels(left: Int, top: Int, view: View) -> List<(Int, Int)> {
  var pixels = List<(Int, Int)>()
  for y in top..min(top + tile_side, view.height) {
    for x in left..min(left + tile_side, view.width) {
      if is_on_line(x, y) { pixels.push((x, y)) }
    }
  }

  pixels
}

fn pixels_over(
  pixels: [(Int, Int)],
  soundscape: Soundscape,
  ordinance: Ordinance,
  view: View,
) -> List<(Int, Int)> {
  places = pixels.map(((x, y)) => view.place_at(x, y))
  var over = List<(Int, Int)>()
  for i, heard in soundscape.heard_at_each(places) {
    if ordinance.allowed_at(places[i]).is_exceeded_by(heard) { over.push(pixels[i]) }
  }

  over
}
