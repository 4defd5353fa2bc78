// Reads the text in a finished picture from its pixels, as a committee would. So a test that uses
// it sees what was really drawn, and not what the code meant to draw.
import shading { black, white }
import vectors { vec2 }
import ./canvas { Canvas, Spot }
import ./lettering { Lettering }
import ./symbols

pub fn from_ppm(file: [u8]) -> Canvas {
  (header, some(bytes)) = file.cut_bytes("\n255\n") else panic("a PPM has a header")
  [width, height] = header.words().filter_map(word => word.to_int()) else panic("and a size")
  linear = List.filled_by(256, byte => shading.srgb(u32(byte)).b)
  Canvas.filled_by(width, height, (x, y) => {
    at = 3 * (y * width + x)
    shading.rgb(linear[bytes[at]], linear[bytes[at + 1]], linear[bytes[at + 2]])
  })
}

// The sizes of text on the page. `baseline` is how far down a row of pixels the letters stand.
pub table Font | height: F64 | baseline: F64 {
  title        | 18          | 0
  name         | 11          | 0.5
  caption      | 10          | 0.5
  small        | 9           | 0.5
}

// Text that was found. `start` is the left end of its baseline.
pub data Writing { text: Text, start: Spot, width: F64, font: Font }

pub fn Writing.center(self) -> Spot { @start + vec2(@width, -@font.height) / 2 }

data Pixel { x: Int, y: Int, green: F32 }

// `inked` has the dark gray pixels, which may be the middle of a pen stroke.
pub type Reader { picture: Canvas, inked: List<Pixel> }

pub fn Reader.new(picture: Canvas) -> Reader {
  var inked = List<Pixel>()
  for y in 0..picture.height {
    for x in 0..picture.width {
      color = picture.at(x, y)
      if color.g < 0.3 and (color.r - color.g).abs() < 0.01 {
        inked.push(Pixel { x, y, green: color.g })
      }
    }
  }

  Reader { picture, inked }
}

// Every place where the text is written.
pub fn Reader.find(self, text: Str, font: Font) -> List<Writing> {
  lettering = Lettering(text, font.height)
  var found = List<Writing>()

  // Text can start anywhere within a pixel.
  for eighths in 0..8 {
    start = vec2(4 + F64(eighths) / 8, 24 + font.baseline)
    stencil = stencil_of(lettering, start)
    darkest = stencil.min_by(pixel => pixel.green) else panic("text has ink")
    for ink in @inked {
      (right, down) = (ink.x - darkest.x, ink.y - darkest.y)
      if not @matches(stencil, right, down) { continue }

      place = start + vec2(F64(right), F64(down))
      if found.any(other => (other.start - place).length() < 1) { continue }
      found.push(Writing { text, start: place, width: lettering.width(), font })
    }
  }

  found
}

// Whether the text is written just once, with its nearer edge beside the spot.
pub fn Reader.has_beside(self, text: Str, font: Font, spot: Spot) -> Bool {
  [label] = @find(text, font) else return false
  gap = (label.center() - spot).abs() - vec2(label.width, font.height) / 2
  max(gap.x, gap.y) < 13
}

// Whether a label can only be taken to name the symbol at `own`. Either a line leads there, or it
// has no line and every other symbol is twice as far from its ink. Symbols that overlap count as
// one.
pub fn Reader.is_label_of(self, label: Writing, own: Spot, all_symbols: [Spot]) -> Bool {
  overlapping = all_symbols.filter(other => (other - own).length() < 10)
  if @line_end(label) is some(end) {
    return overlapping.any(symbol => (symbol - end).length() < 11)
  }

  own_gap = @gap(label, own)
  all_symbols.all(other => overlapping.has(other) or @gap(label, other) >= 2 * own_gap)
}

// How far a spot is from the nearest of a label's ink.
fn Reader.gap(self, label: Writing, spot: Spot) -> F64 {
  ink = @inked.map(pixel => middle_of(pixel.x, pixel.y)).filter(dot => label.distance_to(dot) < 3.5)
  ink.map(dot => (dot - spot).length()).min() else panic("text has ink")
}

// The middles of the label's own dark pixels, without those of a wall that's beside it.
pub fn Writing.ink(self) -> List<Spot> {
  start = vec2(4 + @start.x - @start.x.floor(), 24 + @font.baseline)
  dark = stencil_of(Lettering(@text, @font.height), start).filter(pixel => pixel.green < 0.6)
  dark.map(pixel => middle_of(pixel.x, pixel.y) + @start - start)
}

// From the box that the capitals would fill.
fn Writing.distance_to(self, spot: Spot) -> F64 {
  ((spot - @center()).abs() - vec2(@width, @font.height) / 2).max(vec2(0.0, 0.0)).length()
}

fn middle_of(x: Int, y: Int) -> Spot { vec2(F64(x), F64(y)) + 0.5 }

// Follows the bright blue line that begins at a label to its other end. Nothing else on the map has
// that color.
pub fn Reader.line_end(self, label: Writing) -> Spot? {
  var blue = Set<(Int, Int)>()
  for y in 0..@picture.height {
    for x in 0..@picture.width {
      if @picture.at(x, y).b > 0.85 and @picture.at(x, y).r < 0.6 { blue.add((x, y)) }
    }
  }

  first = try blue.keys().min_by(((x, y)) => label.distance_to(middle_of(x, y)))
  if label.distance_to(middle_of(first.0, first.1)) > 6.5 { return none }

  var line: List<(Int, Int)> = [first], visited = 0
  while visited < line.size {
    (x, y) = line[visited]
    for i in 0..9 {
      neighbor = (x + i % 3 - 1, y + i / 3 - 1)
      if blue.has(neighbor) { line.push_unique(neighbor) }
    }

    visited += 1
  }

  line.last().map(((x, y)) => middle_of(x, y))
}

// The pixels of the text's strokes and of the white beside them, which are the same on any
// background. It stops short of where the next character could be.
fn stencil_of(lettering: Lettering, start: Spot) -> List<Pixel> {
  blank = Canvas.filled_by(lettering.width().to_int_clamped(0, 9999) + 10, 34, (_, _) => white)
  var inked = copy blank, near = copy blank
  lettering.draw(edit inked, start, symbols.ink)
  lettering.draw(edit near, start, black, spread: 1.4)

  var stencil = List<Pixel>()
  for y in 0..blank.height {
    for x in 0..blank.width {
      if near.at(x, y).g < 0.01 and -1 < F64(x) + 0.5 - start.x < lettering.width() + 1 {
        stencil.push(Pixel { x, y, green: inked.at(x, y).g })
      }
    }
  }

  stencil
}

fn Reader.matches(self, stencil: [Pixel], right: Int, down: Int) -> Bool {
  stencil.all(pixel => {
    (x, y) = (pixel.x + right, pixel.y + down)
    0 <= x < @picture.width
      and 0 <= y < @picture.height
      and (@picture.at(x, y).g - pixel.green).abs() < 0.15
  })
}

// Every number that's written in the font, whatever it says, from left to right.
pub fn Reader.numbers(self, font: Font) -> List<Writing> {
  characters = "-0123456789".char_list().flat_map(c => @find("{c}", font))
  var numbers = List<Writing>()
  for next in characters.sorted_by(character => character.start.x) {
    if numbers.find_where(number => number.is_followed_by(next)) is some(at) {
      numbers[at].text.add(next.text)
      numbers[at].width = next.start.x + next.width - numbers[at].start.x
    } else {
      numbers.push(next)
    }
  }

  // Any level stroke, such as the top of a 5, looks like a minus sign with no digits.
  numbers.filter(number => number.text.to_int() is not none)
}

fn Writing.is_followed_by(self, next: Writing) -> Bool {
  next.start.y == @start.y and 0 < next.start.x - (@start.x + @width) < 0.4 * @font.height
}

pub fn Writing.number(self) -> Int { @text.to_int() else panic("this is a number") }

test "the reader tells every digit from the others, wherever it starts in a pixel" {
  font = each(Font.caption, Font.small)
  written = List.filled_by(10, i => "-{i}1234567890{i}")
  var picture = Canvas.filled_by(130, 200, (_, _) => white)
  for i, text in written {
    start = vec2(5 + F64(i) / 10, 15.5 + 18 * F64(i))
    Lettering(text, font.height).draw(edit picture, start, symbols.ink)
  }

  numbers = Reader(picture).numbers(font).sorted_by(number => number.start.y)
  expect numbers.map(number => number.text) == written
}
