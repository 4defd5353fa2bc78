const contours = Contours { lowest: 40, highest: 80, step: 5 }

fn brightness(color: Rgb) -> F32 { 0.2126 * color.r + 0.7152 * color.g + 0.0722 * color.b }

test "each band is darker than the one below it" {
  colors = palette(Contours { lowest: 40, highest: 80, step: each(1, 2, 3, 5, 10, 300) })
  for band in 1..colors.size {
    expect brightness(colors[band]) < brightness(colors[band - 1])
  }
}

test "away from a line, a pixel has exactly the color of its band" {
  colors = palette(contours)
  slope = each(F32(0), F32(0.001))
  for tenths in 300..900 {
    levels = Grid.filled_by(3, 1, (x, _) => F32(tenths) / 10 + slope * F32(x - 1))
    band = min(max(tenths / 50 - 7, 0), 9)
    expect draw(levels, contours).at(1, 0).opaque().to_packed() == colors[band].opaque().to_packed()
  }
}

test "a line fades out smoothly, and is as wide on any slope" {
  blank = List.filled(10, shading.white)
  slope = each(F32(0.01), F32(0.1), F32(1))
  across = List.filled_by(41, i => {
    levels = Grid.filled_by(3, 1, (x, _) => 54.95 + slope * (F32(i - 20) / 10 + F32(x - 1)))
    brightness(shade(nearest_line(levels, 1, 0, contours), blank))
  })

  expect across[20] < 0.2
  expect across[4] > 0.999 and across[36] > 0.999
  for i in 0..20 {
    expect -0.001 < across[i] - across[i + 1] < 0.09
    expect (across[i] - across[40 - i]).abs() < 0.002
  }
}

test "as a contour moves across a pixel, its color changes with no jump" {
  // One contour has the palest band on one side and the darkest on the other.
  lone = Contours { lowest: 55, highest: 55, step: 5 }
  across = List.filled_by(81, i => {
    levels = Grid.filled_by(3, 1, (x, _) => 54.95 + F32(i - 40) / 20 + F32(x - 1))
    brightness(draw(levels, lone).at(1, 0))
  })

  expect across[0] > 0.9 and across[80] < 0.1
  for i in 0..80 { expect (across[i] - across[i + 1]).abs() < 0.05 }
}

test "a cliff that stops just short of a contour draws no line" {
  cliff = Grid.filled_by(4, 1, (x, _) => if x < 2 { 51 } else { 54.8 })
  expect draw(cliff, contours).at(each(0..4), 0).opaque().to_packed()
    == palette(contours)[3].opaque().to_packed()
}
