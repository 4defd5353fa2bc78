// A picture in memory, and its PPM file.
import parallel
import shading { Rgb }

// Colors are in linear light, row by row from the top left.
pub type Canvas { pub readonly width: Size, pub readonly height: Size, pixels: List<Rgb> }
  where pixels.size == width * height

pub fn Canvas.filled_by(width: Size, height: Size, color: pure fn(Int, Int) -> Rgb) -> Canvas {
  pixels = parallel.filled_by(width * height, i => color(i % width, i / width))
  Canvas { width, height, pixels }
}

pub fn Canvas.at(self, x: Int, y: Int) -> Rgb {
  require 0 <= x < @width, 0 <= y < @height

  @pixels[y * @width + x]
}

// A binary PPM, in sRGB.
pub fn Canvas.to_ppm(self) -> List<u8> {
  var file = copy "P6\n{@width} {@height}\n255\n".bytes
  file.reserve(3 * @pixels.size)
  for packed in parallel.map(@pixels, pixel => pixel.opaque().to_packed()) {
    file.extend(packed.le_bytes()[..3])
  }

  file
}

test "a PPM has its header, and then red, green and blue for each pixel of each row" {
  colors: [u32; 6] = [0x010203, 0x405060, 0xff0000, 0x00ff00, 0x000000, 0xffffff]
  canvas = Canvas.filled_by(3, 2, (x, y) => shading.srgb(colors[3 * y + x]))
  bytes: List<u8> = [1, 2, 3, 0x40, 0x50, 0x60, 255, 0, 0, 0, 255, 0, 0, 0, 0, 255, 255, 255]
  expect canvas.to_ppm() == concat(["P6\n3 2\n255\n", bytes])
}
