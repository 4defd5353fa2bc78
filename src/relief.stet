// Shades each band of levels, and draws the antialiased contour lines between them.
import shading { Rgb, smoothstep, srgb }
import ./bands { Contours }
import ./canvas { Canvas }
import ./grid { Grid }
import ./spectrum { to_tenths }

// From quiet to loud. Each is darker than the last, so a black and white copy still reads.
const ramp = [
  srgb(0xf3f8f6),
  srgb(0xdcefdc),
  srgb(0xe4eab0),
  srgb(0xf9d67f),
  srgb(0xf8b062),
  srgb(0xf0854f),
  srgb(0xdb584d),
  srgb(0xb5355c),
  srgb(0x832569),
  srgb(0x4f1a63),
]

const contour_color = srgb(0x2a1a2e)
const contour_opacity = 0.85
const contour_width = 1.5  // pixels
const contour_reach = 6.0  // how many pixels away a contour still counts as around

// The color of each band.
pub fn palette(contours: Contours) -> List<Rgb> {
  List.filled_by(contours.count() + 1, band => {
    along = band * (ramp.size - 1)
    stop = min(along / contours.count(), ramp.size - 2)
    ramp[stop].mix(ramp[stop + 1], F32(along) / F32(contours.count()) - F32(stop))
  })
}

pub fn draw(levels: Grid, contours: Contours) -> Canvas {
  colors = palette(contours)
  Canvas.filled_by(levels.width, levels.height, (x, y) => {
    shade(nearest_line(levels, x, y, contours), colors)
  })
}

// A contour's index, and how far a pixel is on its louder side.
pub data NearestLine { contour: Int, pixels_above: F32 }

// Dividing by the slope turns decibels from the contour into pixels from it, so that a line is as
// wide where the level changes quickly as where it changes slowly.
pub fn nearest_line(levels: Grid, x: Int, y: Int, contours: Contours) -> NearestLine {
  // A pixel is only ever put on its own band's side of a contour that bounds that band.
  spec own_band = contours.band(to_tenths(levels.at(x, y)))
  claim 0 <= result.contour < contours.count()
  claim result.contour == own_band or result.contour == own_band - 1
  claim if result.pixels_above > 0 { own_band == result.contour + 1 }
  claim if result.pixels_above < 0 { own_band == result.contour }

  level = levels.at(x, y)
  band = contours.band(to_tenths(level))
  is_above = band == contours.count()
    or (band > 0 and level - edge(contours, band - 1) < F32(contours.step) / 2)
  contour = if is_above { band - 1 } else { band }

  target = edge(contours, contour)
  slope = levels.slope_toward(x, y, target)
  distance = if slope > 0 { (level - target).abs() / slope } else { F32.infinity() }
  NearestLine { contour, pixels_above: if is_above { distance } else { -distance } }
}

// How the map looks around a pixel: its mean color, and the share of it that contours cover.
pub data Ground { color: Rgb, crowding: F32 = 0 }

pub fn ground_at(levels: Grid, x: Int, y: Int, contours: Contours, colors: [Rgb]) -> Ground {
  NearestLine { contour, pixels_above } = nearest_line(levels, x, y, contours)
  band_color = colors[if pixels_above > 0 { contour + 1 } else { contour }]
  if pixels_above.abs() > contour_reach { return Ground { color: band_color } }

  lines_per_pixel = levels.slope_toward(x, y, edge(contours, contour)) / F32(contours.step)
  crowding = min(lines_per_pixel * contour_width, 1)
  Ground { color: band_color.mix(contour_color, crowding * contour_opacity), crowding }
}

// A contour is drawn where a level starts to round up into the band above it.
fn edge(contours: Contours, index: Int) -> F32 { F32(contours.level(index)) - 0.05 }

fn shade(nearest: NearestLine, colors: [Rgb]) -> Rgb {
  NearestLine { contour, pixels_above } = nearest
  fill = colors[contour].mix(colors[contour + 1], smoothstep(-0.5, 0.5, pixels_above))
  line = smoothstep(contour_width / 2 + 0.75, contour_width / 2 - 0.75, pixels_above.abs())
  fill.mix(contour_color, line * contour_opacity)
}
