// The page around the map: a title above it, and a legend, a key and a scale below.
import shading { white }
import vectors { vec2 }
import ./bands { Contours }
import ./canvas { Canvas, Line, Spot }
import ./grid { View }
import ./hatching
import ./lettering { Lettering }
import ./map
import ./ordinance { Ordinance }
import ./relief
import ./scene { Scene }
import ./spectrum { brief, octave_names }
import ./symbols { ink }

// These are in pixels.
const margin = 24
const header_height = 60
const footer_height = 112
const min_content_width = 640
const title_height = 18.0
const text_height = 10.0
const key_row_height = 24
const note_line_height = 18
const max_scale_bar = 140.0

pub fn draw(scene: Scene, view: View, contours: Contours) -> Canvas {
  content_width = max(view.width, min_content_width)
  has_limits = not scene.ordinance.limits.is_empty()
  note = wrap(general_limit(scene.ordinance), F64(content_width))
  limits_height = if has_limits { key_row_height + note.size * note_line_height + 6 } else { 0 }
  page_height = header_height + view.height + footer_height + limits_height
  var page = Canvas.filled_by(content_width + 2 * margin, page_height, (_, _) => white)

  draw_title(edit page, scene.title else "Noise contours", F64(content_width))

  map_left = margin + (content_width - view.width) / 2
  page.fill(map_left - 1, header_height - 1, view.width + 2, view.height + 2, (_, _) => ink)
  picture = map.draw(scene, view, contours)
  page.fill(map_left, header_height, view.width, view.height, (x, y) => picture.at(x, y))

  footer = header_height + view.height
  draw_legend(edit page, footer + 18, content_width, contours)
  draw_key(edit page, vec2(F64(margin), F64(footer + 84)))
  draw_scale(edit page, vec2(F64(margin + content_width), F64(footer + 84)), view)
  if has_limits {
    draw_limits_key(edit page, footer + 84 + key_row_height, note)
  }

  page
}

// A long title shrinks to fit.
fn draw_title(edit page: Canvas, title: Str, room: F64) {
  height = title_height * room / max(Lettering(title, title_height).width(), room)
  Lettering(title, height).draw(edit page, vec2(F64(margin), 41), ink)
}

// A bar of the bands' colors, with the contours' levels below it.
fn draw_legend(edit page: Canvas, top: Int, room: Int, contours: Contours) {
  unit_width = 52
  _ = draw_caption(edit page, "dB(A)", vec2(F64(margin), F64(top + 9)))

  colors = relief.palette(contours)
  left = margin + unit_width
  band_width = (room - unit_width) / colors.size
  page.fill(left, top, band_width * colors.size, 18, (x, _) => colors[x / band_width])

  // Narrow bands don't have room for a number at every contour.
  stride = Int(36).ceil_div(band_width)
  for index in 0..contours.count() by stride {
    x = left + (index + 1) * band_width
    page.fill(x, top, 1, 23, (_, _) => ink)
    number = Lettering("{contours.level(index)}", text_height)
    number.draw(edit page, vec2(F64(x) - number.width() / 2, F64(top) + 38.5), ink)
  }
}

// Draws text that's centered vertically on `left`, and returns the spot where it ends.
fn draw_caption(edit page: Canvas, text: Str, left: Spot) -> Spot {
  caption = Lettering(text, text_height)
  caption.draw(edit page, left + vec2(0, text_height / 2 + 0.5), ink)
  left + vec2(caption.width(), 0)
}

fn draw_key(edit page: Canvas, left: Spot) {
  symbols.draw_source(edit page, left + vec2(6.0, 0.0))
  var end = draw_caption(edit page, "Source", left + vec2(19.0, 0.0))

  symbols.draw_address(edit page, end + vec2(26.0, 0.0))
  end = draw_caption(edit page, "Address", end + vec2(39.0, 0.0))

  for (kind, name) in [(scene.BarrierKind.wall, "Wall"), (scene.BarrierKind.berm, "Berm")] {
    sample = Line { from: end + vec2(24.0, 0.0), to: end + vec2(46.0, 0.0) }
    symbols.draw_barriers(edit page, [(kind, sample)])
    end = draw_caption(edit page, name, end + vec2(57.0, 0.0))
  }
}

// A row of symbols that's centered on `middle`, with the lines of the note below it.
fn draw_limits_key(edit page: Canvas, middle: Int, note: [Text]) {
  left = vec2(F64(margin), F64(middle))
  hatch = hatching.line_color(white, relief.Ground { color: white })
  page.fill(margin, middle - 8, 24, 16, (x, y) => if hatching.is_on_line(x, y) {
    hatch
  } else {
    white
  })

  var end = draw_caption(edit page, "Ground over the limit", left + vec2(33.0, 0.0))

  symbols.draw_address_over(edit page, end + vec2(28.0, 0.0))
  end = draw_caption(edit page, "Address over the limit", end + vec2(43.0, 0.0))

  sample = Line { from: end + vec2(24.0, 0.0), to: end + vec2(63.0, 0.0) }
  symbols.draw_zones(edit page, [[sample]], sample.bounds())
  _ = draw_caption(edit page, "Zone with its own limit", end + vec2(73.0, 0.0))

  for i, line in note {
    _ = draw_caption(edit page, line, left + vec2(0, F64(key_row_height + i * note_line_height)))
  }
}

// What applies where no zone does, in phrases that each should stay on one line.
fn general_limit(ordinance: Ordinance) -> List<Text> {
  limit = ordinance.limits.first_where(limit => limit.zones.is_empty())
    else return ["Outside the zones there is no limit."]
  var figures: List<Text> = ["{brief(limit.total)} dB(A)"]
  for octave, figure in limit.octaves {
    if figure is some(most) {
      figures.push("{brief(most)} dB at {octave_names[octave]} Hz")
    }
  }

  place = if ordinance.limits.size == 1 { "everywhere" } else { "outside the zones" }
  words = "Limit {place} – {limit.name}:".split(' ').map(word => "{word}")
  words + figures.join(",\n").lines().map(phrase => "{phrase}")
}

// Fills each line with as many phrases as fit. One that's too long for any line is broken.
fn wrap(phrases: [Text], room: F64) -> List<Text> {
  var lines = List<Text>()
  for phrase in phrases {
    if edit lines.last() is some(line) and fits("{line} {phrase}", room) {
      line.add(" {phrase}")
      continue
    }

    var piece = ""
    for character in phrase.chars {
      if not fits("{piece}{character}", room) { lines.push(replace(edit piece, "")) }
      piece.push_char(character)
    }

    lines.push(piece)
  }

  lines
}

fn fits(text: Str, room: F64) -> Bool { Lettering(text, text_height).width() <= room }

// A scale bar and a north arrow, which end at `right`.
fn draw_scale(edit page: Canvas, right: Spot, view: View) {
  _ = draw_caption(edit page, "N", right - vec2(8.0, 0.0))
  tip = right - vec2(18.0, 8.0)
  for tail in [vec2(0.0, 16.0), vec2(-4.0, 6.0), vec2(4.0, 6.0)] {
    page.stroke(Line { from: tip, to: tip + tail }, 0.8, ink)
  }

  meters_per_pixel = view.decimeters_per_pixel / 10
  meters = round_length(max_scale_bar * meters_per_pixel)
  end = right - vec2(46.0, 0.0)
  start = end - vec2(meters / meters_per_pixel, 0)
  page.stroke(Line { from: start, to: end }, 1, ink)
  for tick in [start, end] {
    page.stroke(Line { from: tick - vec2(0.0, 4.0), to: tick + vec2(0.0, 4.0) }, 0.8, ink)
  }

  length = "{meters.without_exponent()} m"
  _ = draw_caption(edit page, length, start - vec2(Lettering(length, text_height).width() + 9, 0))
}

// The greatest of 1, 2, 5, 10, 20, 50 and so on, or of their tenths, that isn't over the limit.
fn round_length(limit: F64) -> F64 {
  exponent = limit.log10().floor().to_int() else panic("a map has a size")
  digit = [5, 2].first_where(first => F64.from_decimal(first, exponent) <= limit) else 1
  F64.from_decimal(digit, exponent)
}
