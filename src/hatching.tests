import ./parser
import ./report
import ./spectrum

// A pixel is 0.2 m, so its middle is at a whole decimeter.
const yard = """
  area 0 0 20 14
  source Pump: 4 7  1  90 80 70 60 60 60 60 60
  wall Fence: 9 3 9 11  2 9 9 9 9 9 9 9
  """

// The shaded map, before and after it's hatched.
fn pictures(text: Str, contours: Contours) -> (Canvas, Canvas) {
  site = parser.parse(text)
  view = View(site.area, 100)
  levels = view.pixel_levels(view.cell_levels(site.soundscape()))
  plain = relief.draw(levels, contours)
  var hatched = copy plain
  draw(edit hatched, site, view, levels, contours)
  (plain, hatched)
}

fn every_pixel() -> List<(Int, Int)> { List.filled_by(100 * 70, i => (i % 100, i / 100)) }

test "the ground is hatched just where the table says that an address would be over" {
  limits = each(
    "limit Night: 55",
    "limit Night: 200  68 - - - - - - -",
    "limit Homes: 45\nzone Homes: 6 -5  25 7  6 12",
    "limit Homes: 50\nlimit Works: 200\nzone Works: 0 0  7 0  7 7  0 7",
  )
  (plain, hatched) = pictures("{yard}\n{limits}", Contours { lowest: 200, highest: 200, step: 1 })
  on_lines = every_pixel().filter(((x, y)) => (x + y) % 8 == 0)
  addresses = on_lines.map(((x, y)) => {
    "address {x},{y}: {spectrum.Decibels.units(2 * x + 1)} {spectrum.Decibels.units(139 - 2 * y)}"
  })

  rows = report.tables(parser.parse("{yard}\n{limits}\n{addresses.join("\n")}")).lines()
  over = Set.of(rows.filter(row => row.contains("over by")).map(row => "{row.cut(' ').0}"))
  expect 100 < over.size < on_lines.size - 100
  for (x, y) in every_pixel() {
    expect (hatched.at(x, y) != plain.at(x, y)) == over.has("{x},{y}")
  }
}

test "hatching shows on every band, and leaves most of the contours and of each color alone" {
  contours = Contours { lowest: 40, highest: 72, step: 4 }
  (plain, hatched) = pictures("{yard}\nlimit Night: 0", contours)
  colors = relief.palette(contours).map(color => color.opaque().to_packed())
  changed = every_pixel().filter(((x, y)) => hatched.at(x, y) != plain.at(x, y))
  expect 7000 / 16 < changed.size <= 7000 / 8

  on_contours =
    every_pixel().filter(((x, y)) => not colors.has(plain.at(x, y).opaque().to_packed()))
  expect on_contours.count(((x, y)) => hatched.at(x, y) != plain.at(x, y)) < on_contours.size / 7

  for color in relief.palette(Contours { lowest: -100, highest: 200, step: 1 }) {
    line = line_color(color, Ground { color })
    expect max(color.g / line.g, line.g / color.g) > 1.5
  }
}

type Lowest = Int where 20 <= it <= 70
type Span = Int where 0 <= it <= 60
type CloseStep = Int where 1 <= it <= 6

fn expect_same_hatching(contours: Contours) {
  // On the wider map, the contours are five times as close.
  text = "{yard.replace("0 0 20 14", each("0 0 20 14", "-40 -28 60 42"))}\nlimit Night: 45"
  (bare, expected) = pictures(text, Contours { lowest: 200, highest: 200, step: 1 })
  (plain, hatched) = pictures(text, contours)
  expect expected != bare
  for (x, y) in every_pixel() {
    (before, after) = (plain.at(x, y), hatched.at(x, y))
    if expected.at(x, y) == bare.at(x, y) {
      expect after == before
    } else {
      expect max(before.g / after.g, after.g / before.g) > 1.4
    }
  }
}

test "whatever the contours, the same pixels are hatched, and each of them shows" (
  lowest: Lowest,
  span: Span,
  step: CloseStep,
) {
  expect_same_hatching(Contours { lowest, highest: lowest + span, step })
}

test "hatching shows on light ground that's beside a contour at the edge of a shadow" {
  expect_same_hatching(Contours { lowest: 46, highest: 46, step: 1 })
}

test "limits and zones change no level, under the hatching or in the table" {
  contours = Contours { lowest: 40, highest: 80, step: 1 }
  unlimited = "{yard}\naddress Home: 15 7"
  limited = "{unlimited}\nlimit Homes: 0\nlimit Works: 9\nzone Works: 6 -5  25 7  6 12"
  expect pictures(limited, contours).0 == pictures(unlimited, contours).0
  expect report.tables(parser.parse(limited))
    .starts_with(report.tables(parser.parse(unlimited)) + "\n")
}

test "a scene with no limit isn't hatched" {
  (plain, hatched) = pictures(yard, Contours { lowest: 40, highest: 80, step: 5 })
  expect hatched == plain
}
