// Measures and draws a line of text.
import shading { Rgb }
import unicode
import vectors { vec2 }
import ./canvas { Canvas, Line, Rectangle, Spot }
import ./glyphs

// These are in the outlines' units.
const capital_height = 10.0
const letter_gap = 2.5
const space_width = 2.0
const pen_radius = 0.76
const ascent = 11.0
const descent = 3.0

const lines_per_curve = 6

data Glyph { lines: List<Line>, width: F64 }

const font = Map.of(glyphs.outlines, ((character, outline)) => (character, trace(outline)))
const missing = trace(glyphs.missing)
const space = Glyph { lines: [], width: space_width }

fn trace(outline: Str) -> Glyph {
  var lines = List<Line>()
  for stroke in outline.split(';') {
    var pen: Spot? = none, bend: Spot? = none
    for word in stroke.words() {
      if word.strip_prefix("~") is some(point) {
        bend = parse_point(point)
        continue
      }

      to = parse_point(word)
      if pen is some(from) { lines.append(join(from, bend.take(), to)) }
      pen = to
    }
  }

  Glyph { width: lines.map(line => max(line.from.x, line.to.x)).max() else 0, lines }
}

// An outline's y grows upward, and a canvas's downward.
fn parse_point(text: Str) -> Spot {
  [x, y] = text.split(',').filter_map(part => part.to_float()) else panic("a point is x,y")
  vec2(x, -y)
}

// A straight line, or the pieces of a quadratic curve.
fn join(from: Spot, bend: Spot?, to: Spot) -> List<Line> {
  toward = bend else return [Line { from, to }]
  points = List.filled_by(lines_per_curve + 1, i => {
    t = F64(i) / lines_per_curve
    from.mix(toward, t).mix(toward.mix(to, t), t)
  })

  List.filled_by(lines_per_curve, i => Line { from: points[i], to: points[i + 1] })
}

// Text that's ready to draw. `height` is that of a capital, in pixels.
pub type Lettering { glyphs: List<Glyph>, pub readonly height: F64 }

pub fn Lettering.new(text: Str, height: F64) -> Lettering {
  Lettering { glyphs: text.char_list().flat_map(spell), height }
}

// A character is drawn as its plain parts, with no accents. But the digits of a ½ or a ² would
// join the number before it, so those are boxes.
fn spell(character: Char) -> List<Glyph> {
  parts = unicode.nfkd("{character}").char_list().filter(c => not is_accent(c))
  if parts.any(c => c.is_digit()) and not unicode.is_digit(character) { return [missing] }

  drawn = parts.map(c => if c.is_space() { space } else { font.get(c) else missing })
  if drawn.has(missing) { [missing] } else { drawn }
}

// The slash of a ≠ is a mark too, but dropping it would reverse the meaning.
fn is_accent(c: Char) -> Bool {
  unicode.category(c).label.starts_with("M") and c != '\u{338}'
}

fn Lettering.scale(self) -> F64 { @height / capital_height }

pub fn Lettering.width(self) -> F64 {
  max(@glyphs.map(glyph => glyph.width + letter_gap).sum() - letter_gap, 0) * @scale()
}

// A box that holds all of the text's ink. Here and below, `start` is the left end of the baseline.
pub fn Lettering.bounds(self, start: Spot) -> Rectangle {
  Rectangle {
    top_left: start + vec2(0.0, -ascent * @scale()),
    bottom_right: start + vec2(@width(), descent * @scale()),
  }.grown(pen_radius * @scale())
}

// Visits each glyph with the left end of its baseline. A unit of the outlines is `scale` long.
fn Lettering.each_glyph(self, start: Spot, scale: F64, visit: fn(Glyph, Spot)) {
  var origin = start
  for glyph in @glyphs {
    visit(glyph, origin)
    origin.x += (glyph.width + letter_gap) * scale
  }
}

// How far a spot is from the middle of the nearest stroke, or none if the text is blank.
pub fn Lettering.distance_to(self, start: Spot, spot: Spot) -> F64? {
  // This measures from the spot and in the outlines' own units, so no stroke has to be scaled.
  var nearest = F64.infinity()
  @each_glyph((start - spot) / @scale(), 1, (glyph, origin) => {
    nearest = min(nearest, glyph.distance_to(-origin))
  })

  if nearest == F64.infinity() { none } else { nearest * @scale() }
}

// How near a line comes to the middle of any stroke, or none if the text is blank.
pub fn Lettering.gap_to(self, start: Spot, line: Line) -> F64? {
  var nearest = F64.infinity()
  @each_glyph(start, @scale(), (glyph, origin) => {
    for stroke in glyph.lines {
      drawn = Line { from: origin + stroke.from * @scale(), to: origin + stroke.to * @scale() }
      nearest = min(nearest, drawn.gap_to(line))
    }
  })

  if nearest == F64.infinity() { none } else { nearest }
}

// `spread` thickens the strokes by that many pixels.
pub fn Lettering.draw(self, edit canvas: Canvas, start: Spot, color: Rgb, spread: F64 = 0) {
  scale = @scale()
  radius = pen_radius * scale + spread
  @each_glyph(start, scale, (glyph, origin) => {
    bounds = Rectangle {
      top_left: origin + vec2(0.0, -ascent) * scale,
      bottom_right: origin + vec2(glyph.width, descent) * scale,
    }

    canvas.paint(bounds.grown(radius + 1), color, spot => {
      glyph.distance_to((spot - origin) / scale) * scale - radius
    })
  })
}

fn Glyph.distance_to(self, spot: Spot) -> F64 {
  var nearest = F64.infinity()
  for line in @lines { nearest = min(nearest, line.distance_to(spot)) }
  nearest
}
