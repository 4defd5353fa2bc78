test "a PPM has its header, and then red, green and blue for each pixel of each row" {
  colors: [u32; 6] = [0x010203, 0x405060, 0xff0000, 0x00ff00, 0x000000, 0xffffff]
  canvas = Canvas.filled_by(3, 2, (x, y) => shading.srgb(colors[3 * y + x]))
  bytes: List<u8> = [1, 2, 3, 0x40, 0x50, 0x60, 255, 0, 0, 0, 255, 0, 0, 0, 0, 255, 255, 255]
  expect canvas.to_ppm() == concat(["P6\n3 2\n255\n", bytes])
}

type Nearby = Int where -30 <= it <= 50

fn blank() -> Canvas { Canvas.filled_by(20, 16, (_, _) => shading.white) }

test "a stroke paints what visiting every pixel would" (
  a: Nearby,
  b: Nearby,
  c: Nearby,
  d: Nearby,
) {
  line = Line { from: vec2(F64(a), F64(b)) * 0.7, to: vec2(F64(c), F64(d)) * 0.7 }
  var stroked = blank(), painted = blank()
  stroked.stroke(line, 2.5, shading.black)
  everywhere = Rectangle.around(vec2(0.0, 0.0), vec2(100.0, 100.0))
  painted.paint(everywhere, shading.black, spot => line.distance_to(spot) - 2.5)
  expect stroked.pixels == painted.pixels
}

test "a stroke is solid in the middle and soft at the edge, however far away its ends are" {
  var canvas = blank()
  canvas.stroke(Line { from: vec2(-1e9, 8.5), to: vec2(1e9, 8.5) }, 2, shading.black)
  expect canvas.at(10, 8) == shading.black
  expect (canvas.at(10, 6).r - 0.5).abs() < 0.01
  expect canvas.at(10, 5) == shading.white
}

test "lines that cross have no gap, and others are nearest at an end" {
  level = Line { from: vec2(0.0, 0.0), to: vec2(10.0, 0.0) }
  expect level.gap_to(Line { from: vec2(5.0, -9.0), to: vec2(6.0, 9.0) }) == 0
  expect level.gap_to(Line { from: vec2(5.0, 2.0), to: vec2(6.0, 9.0) }) == 2
  expect level.gap_to(Line { from: vec2(13.0, -9.0), to: vec2(13.0, 9.0) }) == 3
  expect level.gap_to(Line { from: vec2(14.0, 0.0), to: vec2(20.0, 0.0) }) == 4
}
