import shading { Rgb }
import ./spectrum { to_tenths }
import ./geometry

// At 200 pixels, a pixel is half a meter.
const yard = """
  area 0 0 100 60
  source Pump: 20 45  1  80 80 80 80 80 80 80 80
  wall Fence: 50 0 50 60  15
  berm Bank: 70 10 90 10  5
  address Home: 80 40
  address Far away: -9000000 9000000
  """

const contours = Contours { lowest: 40, highest: 80, step: 5 }

fn yard_map() -> Canvas {
  site = scene.parse(yard)
  draw(site, View(site.area, 200), contours)
}

fn hex(color: Rgb) -> u32 { color.opaque().to_packed() }

test "each symbol is drawn at its place, with north at the top" {
  picture = yard_map()
  expect hex(picture.at(40, 30)) == hex(symbols.ink)
  expect hex(picture.at(100, 110)) == hex(symbols.ink)
  expect hex(picture.at(160, 100)) == hex(shading.srgb(0x3f6b35))
  expect hex(picture.at(160, 40)) == hex(shading.srgb(0x174a8b))
}

test "open ground has the color of the level that an address there would be given" {
  picture = yard_map()
  soundscape = scene.parse(yard).soundscape()
  spots: [(Int, Int); 3] = [(20, 75), (90, 110), (190, 80)]
  shown = spots.map(((x, y)) => {
    level = soundscape.heard_at(geometry.Point { x: 5 * x, y: 600 - 5 * y }).level()
    band = contours.band(to_tenths(level))
    expect hex(picture.at(x, y)) == hex(relief.palette(contours)[band])
    band
  })

  expect shown == [4, 3, 0]
}

test "a contour is numbered on its line, and not where others crowd it" {
  gentle = Grid.filled_by(41, 41, (x, _) => 54.95 + 0.1 * F32(x - 20))
  expect lone_contour_at(gentle, 20, 20, contours) == 3
  expect lone_contour_at(gentle, 21, 20, contours) is none

  steep = Grid.filled_by(41, 41, (x, _) => 54.95 + F32(x - 20))
  expect lone_contour_at(steep, 20, 20, contours) is none
}
