// One source in the northwest, with a wall to its east that spans the area.
const yard = """
  area 1000 2000 1040 2020
  source Pump: 1005 2015  1  80 80 80 80 80 80 80 80
  wall Fence: 1030.1 1900 1030.1 2100  15
  """

fn expected_level(east: F64, south: F64) -> F64 {
  86.987 - 20 * max((east - 5).hypot(south - 5), 1.0).log10() - if east > 30.1 { 15.0 } else { 0.0 }
}

test "every cell has the level of its place, with north at the top" {
  site = scene.parse(yard)
  cells = View(site.area, 100).cell_levels(site.soundscape())
  expect (cells.width, cells.height) == (201, 101)
  for y in 0..cells.height {
    for x in 0..cells.width {
      expect F64(cells.at(x, y)).is_near(expected_level(F64(x) * 0.2, F64(y) * 0.2), 0.001)
    }
  }
}

test "away from the source, the wall and the edges, a pixel has the level of its center" {
  site = scene.parse(yard)
  size = each(100, 130, 600)
  view = View(site.area, size)
  pixels = view.pixel_levels(view.cell_levels(site.soundscape()))
  expect (pixels.width, pixels.height) == (size, size / 2)

  meters = 40 / F64(size)
  for y in 5..pixels.height - 5 {
    for x in 5..pixels.width - 5 {
      (east, south) = ((F64(x) + 0.5) * meters, (F64(y) + 0.5) * meters)
      if (east - 5).hypot(south - 5) < 3 or (east - 30.1).abs() < 2 { continue }
      expect F64(pixels.at(x, y)).is_near(expected_level(east, south), 0.01)
    }
  }
}

test "the slope only counts the neighbors that lead toward the target" {
  ramp = Grid.filled_by(3, 3, (x, y) => F32(3 * x + 4 * y))
  expect ramp.slope_toward(1, 1, each(F32(-50), F32(50))) == 5
  expect ramp.slope_toward(0, 0, 50) == 5
  expect ramp.slope_toward(0, 0, -50) == 0
}

test "any area has a finite level at every pixel" (area: Area) {
  site = scene.parse(yard)
  view = View(area, 100)
  pixels = view.pixel_levels(view.cell_levels(site.soundscape()))
  expect max(pixels.width, pixels.height) == 100
  expect pixels.levels.all(level => level.is_finite())
}
