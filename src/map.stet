// The map itself: the shaded levels, with the scene and its labels drawn over them.
import vectors { vec2 }
import ./bands { Contours }
import ./canvas { Canvas, Line, Spot }
import ./geometry { Segment }
import ./grid { Grid, View }
import ./labels { Labels }
import ./lettering { Lettering }
import ./relief
import ./scene { Scene }
import ./spectrum { to_tenths }
import ./symbols

// These are in pixels.
const name_height = 11.0
const small_height = 9.0
const contour_number_spacing = 320.0
const contour_number_clearance = 11

pub fn draw(scene: Scene, view: View, contours: Contours) -> Canvas {
  levels = view.pixel_levels(view.cell_levels(scene.soundscape()))
  var canvas = relief.draw(levels, contours)

  barriers = scene.barriers.map(named => (named.kind, project_line(view, named.barrier.line)))
  addresses = scene.addresses.map(address => view.project(address.position))
  sources = scene.sources.map(named => view.project(named.source.position))

  map_size = vec2(F64(view.width), F64(view.height))
  var labels = Labels(map_size, addresses + sources, barriers.map(((_, line)) => line))
  add_names(edit labels, scene, view)
  add_contour_numbers(edit labels, levels, contours)

  symbols.draw_barriers(edit canvas, barriers)
  for line in labels.leaders() { symbols.draw_leader(edit canvas, line) }
  for spot in addresses { symbols.draw_address(edit canvas, spot) }
  for spot in sources { symbols.draw_source(edit canvas, spot) }
  labels.draw(edit canvas)
  canvas
}

fn project_line(view: View, line: Segment) -> Line {
  Line { from: view.project(line.start), to: view.project(line.end) }
}

fn add_names(edit labels: Labels, scene: Scene, view: View) {
  for named in scene.sources {
    _ = labels.add_name(Lettering(named.name, name_height), view.project(named.source.position))
  }

  soundscape = scene.soundscape()
  for address in scene.addresses {
    text = "{address.name}: {to_tenths(soundscape.heard_at(address.position).level())}"
    _ = labels.add_name(Lettering(text, name_height), view.project(address.position))
  }

  // The segments of a bent barrier share a name, which is only written once.
  var written = Set<Text>()
  for named in scene.barriers {
    if written.has(named.name) { continue }
    line = project_line(view, named.barrier.line)
    if labels.add_along(Lettering(named.name, small_height), line) { written.add(named.name) }
  }
}

fn add_contour_numbers(edit labels: Labels, levels: Grid, contours: Contours) {
  numbers = List.filled_by(contours.count(), i => Lettering("{contours.level(i)}", small_height))
  var numbered = List.filled(contours.count(), List<Spot>())
  inset = 3 * contour_number_clearance
  for y in inset..levels.height - inset by 3 {
    for x in inset..levels.width - inset {
      contour = lone_contour_at(levels, x, y, contours) else continue
      spot = vec2(F64(x), F64(y)) + 0.5
      if numbered[contour].any(other => (other - spot).length() < contour_number_spacing) {
        continue
      }

      if labels.add_at(numbers[contour], spot) { numbered[contour].push(spot) }
    }
  }
}

// The contour that runs through a pixel, if no other is near enough to be mistaken for it.
fn lone_contour_at(levels: Grid, x: Int, y: Int, contours: Contours) -> Int? {
  nearest = relief.nearest_line(levels, x, y, contours)
  if nearest.pixels_above.abs() > 0.5 { return none }

  for (east, south) in [(1, 1), (1, -1), (-1, 1), (-1, -1)] {
    corner = levels.at(x + east * contour_number_clearance, y + south * contour_number_clearance)
    if (corner - levels.at(x, y)).abs() > F32(contours.step) / 2 { return none }
  }

  nearest.contour
}
