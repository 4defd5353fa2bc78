// The map itself: the shaded levels, with the scene and its labels drawn over them.
import vectors { vec2 }
import ./bands { Contours }
import ./barriers
import ./canvas { Canvas, Rectangle, Spot }
import ./diamonds { Surroundings }
import ./grid { Grid, View }
import ./hatching
import ./labels { Labels }
import ./lettering { Lettering }
import ./relief
import ./scene { Scene }
import ./spectrum { to_tenths }
import ./symbols
import ./zones

// These are in pixels.
const name_height = 11.0
const small_height = 9.0
const contour_number_spacing = 320.0
const contour_number_clearance = 11

// An address as the map shows it.
data House { label: Text, spot: Spot, is_over: Bool }

pub fn draw(scene: Scene, view: View, contours: Contours) -> Canvas {
  levels = view.pixel_levels(view.cell_levels(scene.soundscape()))
  var canvas = relief.draw(levels, contours)
  hatching.draw(edit canvas, scene, view, levels, contours)

  map_size = vec2(F64(view.width), F64(view.height))
  whole_map = Rectangle.around(map_size / 2, map_size)
  pieces = barriers.pieces(scene.barriers, view)
  sources = scene.sources.map(named => view.project(named.source.position))
  houses = clear_of_sources(houses_of(scene, view), sources, whole_map)
  addresses = houses.map(house => house.spot)
  outlines = zones.outlines(scene.ordinance, view)

  var labels = Labels(map_size, addresses + sources, pieces.map(piece => piece.line))
  add_names(edit labels, scene, houses, view)
  zones.add_labels(edit labels, outlines, small_height, whole_map)
  barriers.add_names(edit labels, pieces, small_height, whole_map)
  add_contour_numbers(edit labels, levels, contours)

  symbols.draw_zones(edit canvas, outlines.map(outline => outline.sides), whole_map)
  symbols.draw_barriers(edit canvas, pieces.map(piece => (piece.kind, piece.line)))
  for line in labels.leaders() { symbols.draw_leader(edit canvas, line) }
  draw_markers(edit canvas, houses, sources)
  labels.draw(edit canvas)
  canvas
}

fn houses_of(scene: Scene, view: View) -> List<House> {
  soundscape = scene.soundscape()
  scene.addresses.map(address => {
    heard = soundscape.heard_at(address.position)
    House {
      label: "{address.name}: {to_tenths(heard.level())}",
      spot: view.project(address.position),
      is_over: scene.ordinance.allowed_at(address.position).is_exceeded_by(heard),
    }
  })
}

// Moves aside each address that's over and has a source in its way. Its label follows it.
fn clear_of_sources(houses: [House], sources: [Spot], map: Rectangle) -> List<House> {
  within = houses.filter_map(house => if house.is_over { none } else { house.spot })
  surroundings = Surroundings(map, sources, within)
  houses.map(house => if house.is_over {
    House { ..house, spot: surroundings.spot_for(house.spot) }
  } else {
    house
  })
}

// Addresses that are over go on top, so that no other symbol can hide one.
fn draw_markers(edit canvas: Canvas, houses: [House], sources: [Spot]) {
  for house in houses {
    if not house.is_over { symbols.draw_address(edit canvas, house.spot) }
  }

  for spot in sources { symbols.draw_source(edit canvas, spot) }

  for house in houses {
    if house.is_over { symbols.draw_address_over(edit canvas, house.spot) }
  }
}

fn add_names(edit labels: Labels, scene: Scene, houses: [House], view: View) {
  for named in scene.sources {
    _ = labels.add_name(Lettering(named.name, name_height), view.project(named.source.position))
  }

  for house in houses.sorted_by(house => not house.is_over) {
    _ = labels.add_name(Lettering(house.label, name_height), house.spot)
  }
}

fn add_contour_numbers(edit labels: Labels, levels: Grid, contours: Contours) {
  numbers = List.filled_by(contours.count(), i => Lettering("{contours.level(i)}", small_height))
  var numbered = List.filled(contours.count(), List<Spot>())
  inset = 3 * contour_number_clearance
  for y in inset..levels.height - inset by 3 {
    for x in inset..levels.width - inset {
      contour = lone_contour_at(levels, x, y, contours) else continue
      spot = vec2(F64(x), F64(y)) + 0.5
      if numbered[contour].any(other => (other - spot).length() < contour_number_spacing) {
        continue
      }

      if labels.add_at(numbers[contour], spot) { numbered[contour].push(spot) }
    }
  }
}

// The contour that runs through a pixel, if no other is near enough to be mistaken for it.
fn lone_contour_at(levels: Grid, x: Int, y: Int, contours: Contours) -> Int? {
  nearest = relief.nearest_line(levels, x, y, contours)
  if nearest.pixels_above.abs() > 0.5 { return none }

  for (east, south) in [(1, 1), (1, -1), (-1, 1), (-1, -1)] {
    corner = levels.at(x + east * contour_number_clearance, y + south * contour_number_clearance)
    if (corner - levels.at(x, y)).abs() > F32(contours.step) / 2 { return none }
  }

  nearest.contour
}
