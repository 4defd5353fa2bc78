import ./parser
import ./reading { Reader }
import ./spectrum { Decibels }

const usual = Contours { lowest: 40, highest: 80, step: 5 }

// The page of a scene that has a pump, and any other lines that are given.
fn page_with(
  lines: Str = "",
  area: Str = "0 0 100 60",
  size: grid.MapSize = 100,
  contours: Contours = usual,
) -> Canvas {
  site = parser.parse("area {area}\nsource Pump: 20 45  1  80 80 80 80 80 80 80 80\n{lines}")
  draw(site, View(site.area, size), contours)
}

expect [0.03, 1.0, 1.9, 42.0, 50.0, 999.0].map(round_length) == [0.02, 1, 1, 20, 50, 500]

test "the legend has each band's color, from quiet to loud" {
  page = page_with()
  for band, color in relief.palette(usual) { expect page.at(76 + 58 * band + 29, 145) == color }
}

// The last two have too many contours to number them all, and the last has bands a pixel wide.
test "each number in the legend is under the tick where its level's color begins" {
  (lowest, highest, step, expected) = each(
    (40, 80, 5, "40 45 50 55 60 65 70 75 80"),
    (-7, 12, 6, "-7 -1 5 11"),
    (55, 55, 5, "55"),
    (30, 70, 2, "30 34 38 42 46 50 54 58 62 66 70"),
    (-100, 200, 1, "-100 -64 -28 8 44 80 116 152 188"),
  )
  contours = Contours { lowest, highest, step }
  page = page_with(contours: contours)
  numbers = Reader(page).numbers(:caption).filter(number => 160 < number.center().y < 180)
  expect numbers.map(number => number.text).join(" ") == expected

  colors = relief.palette(contours)
  for number in numbers {
    tick = number.center().x.round().to_int_clamped(0, page.width)
    tenths = 10 * number.number()
    expect page.at(tick, 159) == ink
    expect page.at(tick - 1, 145) == colors[contours.band(Decibels.units(tenths - 1))]

    // The tick covers all of a band that's a pixel wide.
    if step > 1 {
      expect page.at(tick + 1, 145) == colors[contours.band(Decibels.units(tenths))]
    }
  }
}

test "the scale bar is as long as it says" {
  // A pixel is a meter, so the bar stands for 100 m, and its ticks are 100 pixels apart.
  page = page_with()
  ticks = List.filled_by(120, i => 512 + i).filter(x => page.at(x, 201).g < 0.5)
  expect ticks == [517, 518, 617, 618]
}

test "the scale's caption is the ground between its ticks, on a map of any extent" {
  (side, meters, caption) = each(
    (0.3, 0.2, "0.2 m"),
    (45.0, 50.0, "50 m"),
    (1700.0, 2000.0, "2000 m"),
    (1e8, 1e8, "100000000 m"),
  )
  page = page_with(area: "0 0 {side.without_exponent()} {side.without_exponent()}")
  ticks = List.filled_by(160, i => 470 + i).filter(x => page.at(x, 240).g < 0.5)
  [label] = Reader(page).find(caption, :caption) else panic("the scale has one caption")
  first = ticks.first_where(x => F64(x) > label.start.x + label.width + 2) else panic("a tick")
  last = ticks.last() else panic("a tick")
  expect F64(last - first).is_near(meters / side * 100, 1.5)
  expect Reader(page).numbers(:caption).any(number => number.start == label.start)
}

test "the page has the scene's title, or else a plain one" {
  expect Reader(page_with("title Mill Lane", "0 0 9 9")).find("Mill Lane", :title).size == 1
  expect Reader(page_with(area: "0 0 9 9")).find("Noise contours", :title).size == 1
}

test "a long title stays inside the margins" {
  page = page_with("title {"WM".repeat(60)}", "0 0 9 9")
  inked = List.filled_by(page.width, x => x).filter(x => page.at(x, 39) != white)
  expect (inked.first(), inked.last()) == (24, 664)  // The last stroke is centered on the margin.
}

test "the north arrow points up" {
  page = page_with()
  ink_in_row =
    [200, 210].map(y => List.filled_by(14, i => 639 + i).count(x => page.at(x, y).g < 0.5))
  expect ink_in_row == [6, 2]
}

test "the legend has its unit, and the key names each symbol" {
  page = page_with()
  reader = Reader(page)
  expect reader.has_beside("dB(A)", :caption, vec2(70.0, 147.0))

  // Each symbol's color, and how far its middle is before its name.
  key = [
    ("Source", ink, 13),
    ("Address", shading.srgb(0x174a8b), 13),
    ("Wall", ink, 22),
    ("Berm", shading.srgb(0x3f6b35), 22),
  ]
  for (name, color, gap) in key {
    [label] = reader.find(name, :caption) else panic("the key has {name} once")
    middle = page.at(label.start.x.to_int_clamped(0, page.width) - gap, 204)
    expect middle.opaque().to_packed() == color.opaque().to_packed()
  }
}

test "the page has room for the most bands and the fewest, and for any shape of area" {
  area = each("0 0 0.1 0.1", "0 0 9000 0.1", "-100000000 -100000000 100000000 100000000")
  page =
    page_with(area: area, contours: Contours { lowest: -100, highest: 200, step: each(1, 300) })
  expect page.width == 688
}

test "with a limit, the key explains the hatching, the diamond and the dashes" {
  page = page_with("limit Homes: 45")
  reader = Reader(page)
  key = [
    ("Ground over the limit", hatching.line_color(white, relief.Ground { color: white })),
    ("Address over the limit", shading.srgb(0xc00018)),
    ("Zone with its own limit", shading.srgb(0x00787d)),
  ]
  for (name, color) in key {
    [label] = reader.find(name, :caption) else panic("the key has {name} once")
    before = List.filled_by(26, i => page.at(label.start.x.to_int_clamped(0, 688) - 8 - i, 228))
    expect before.any(pixel => pixel.opaque().to_packed() == color.opaque().to_packed())
    expect Reader(page_with()).find(name, :caption).is_empty()
  }
}

test "the key gives the limit that has no zone" {
  shops = "limit Shops: 60\nzone Shops: 0 0 9 0 9 9"
  (limits, note) = each(
    ("limit Homes 22:00-07:00: 40", "Limit everywhere – Homes 22:00-07:00: 40 dB(A)"),
    (
      "{shops}\nlimit Homes: 45.5  62 - - - 0 - - -",
      "Limit outside the zones – Homes: 45.5 dB(A), 62 dB at 63 Hz, 0 dB at 1k Hz",
    ),
    (shops, "Outside the zones there is no limit."),
  )
  expect Reader(page_with(limits)).find(note, :caption).size == 1
}

test "the key fits on any page, however long the limit's name and figures are" {
  name = each("Homes", "Homes and schools ".repeat(12), "W".repeat(150))
  (area, size) = each(("0 0 1 9000", 100), ("0 0 9000 1", 100), ("0 0 9000 1", 900))
  page = page_with("limit {name}: {"199.9 ".repeat(9)}", area, size)
  for y in 0..page.height {
    for x in 0..page.width {
      if x < 21 or x >= page.width - 21 or y >= page.height - 16 { expect page.at(x, y) == white }
    }
  }

  reader = Reader(page)
  expect reader.find("199.9 dB at", :caption).size == 8
  expect reader.find("schools", :caption).size == name.words().count() / 3
  expect reader.find("W", :caption).size == name.count("W") + 1  // The other is the Wall's.
}
