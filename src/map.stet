// The map itself: the shaded levels, with the scene and its labels drawn over them.
import vectors { vec2 }
import ./bands { Contours }
import ./barriers
import ./canvas { Canvas, Rectangle, Spot }
import ./diamonds { Surroundings }
import ./grid { Grid, View }
import ./hatching
import ./labels { Labels }
import ./lettering { Lettering }
import ./relief
import ./scene { Address, Scene }
import ./spectrum { to_tenths }
import ./symbols
import ./zones

// These are in pixels.
const name_height = 11.0
const small_height = 9.0
const contour_number_spacing = 320.0
const contour_number_clearance = 11

// A source or an address as the map shows it.
data Marker { label: Text, spot: Spot }

// An address is a house if it's within its limit, and a diamond if it's over.
data Markers { sources: List<Marker>, diamonds: List<Marker>, houses: List<Marker> }

pub fn draw(scene: Scene, view: View, contours: Contours) -> Canvas {
  levels = view.pixel_levels(view.cell_levels(scene.soundscape()))
  var canvas = relief.draw(levels, contours)
  hatching.draw(edit canvas, scene, view, levels, contours)

  map_size = vec2(F64(view.width), F64(view.height))
  whole_map = Rectangle.around(map_size / 2, map_size)
  pieces = barriers.pieces(scene.barriers, view)
  markers = markers_of(scene, view, whole_map)
  outlines = zones.outlines(scene.ordinance, view)

  // Whatever is labeled first has the best chance of room.
  in_order = markers.sources + markers.diamonds + markers.houses
  var labels = Labels(map_size, spots_of(in_order), pieces.map(piece => piece.line))
  for marker in in_order {
    _ = labels.add_name(Lettering(marker.label, name_height), marker.spot)
  }

  zones.add_labels(edit labels, outlines, small_height, whole_map)
  barriers.add_names(edit labels, pieces, small_height, whole_map)
  add_contour_numbers(edit labels, levels, contours)

  symbols.draw_zones(edit canvas, outlines.map(outline => outline.sides), whole_map)
  symbols.draw_barriers(edit canvas, pieces.map(piece => (piece.kind, piece.line)))
  for line in labels.leaders() { symbols.draw_leader(edit canvas, line) }
  markers.draw(edit canvas)
  labels.draw(edit canvas)
  canvas
}

fn markers_of(scene: Scene, view: View, map: Rectangle) -> Markers {
  sources = scene.sources.map(named => Marker {
    label: named.name,
    spot: view.project(named.source.position),
  })

  soundscape = scene.soundscape()
  var diamonds = List<Marker>(), houses = List<Marker>()
  for Address { name, position } in scene.addresses {
    heard = soundscape.heard_at(position)
    marker = Marker { label: "{name}: {to_tenths(heard.level())}", spot: view.project(position) }
    is_over = scene.ordinance.allowed_at(position).is_exceeded_by(heard)
    if is_over { diamonds.push(marker) } else { houses.push(marker) }
  }

  // A diamond moves aside if a source is in its way, and its label follows it.
  surroundings = Surroundings(map, spots_of(sources), spots_of(houses))
  for edit diamond in diamonds { diamond.spot = surroundings.spot_for(diamond.spot) }
  Markers { sources, diamonds, houses }
}

fn spots_of(markers: [Marker]) -> List<Spot> { markers.map(marker => marker.spot) }

// Diamonds go on top, so that no other symbol can hide that an address is over.
fn Markers.draw(self, edit canvas: Canvas) {
  for house in @houses { symbols.draw_address(edit canvas, house.spot) }
  for source in @sources { symbols.draw_source(edit canvas, source.spot) }
  for diamond in @diamonds { symbols.draw_address_over(edit canvas, diamond.spot) }
}

fn add_contour_numbers(edit labels: Labels, levels: Grid, contours: Contours) {
  numbers = List.filled_by(contours.count(), i => Lettering("{contours.level(i)}", small_height))
  var numbered = List.filled(contours.count(), List<Spot>())
  inset = 3 * contour_number_clearance
  for y in inset..levels.height - inset by 3 {
    for x in inset..levels.width - inset {
      contour = lone_contour_at(levels, x, y, contours) else continue
      spot = vec2(F64(x), F64(y)) + 0.5
      if numbered[contour].any(other => (other - spot).length() < contour_number_spacing) {
        continue
      }

      if labels.add_at(numbers[contour], spot) { numbered[contour].push(spot) }
    }
  }
}

// The contour that runs through a pixel, if no other is near enough to be mistaken for it.
fn lone_contour_at(levels: Grid, x: Int, y: Int, contours: Contours) -> Int? {
  nearest = relief.nearest_line(levels, x, y, contours)
  if nearest.pixels_above.abs() > 0.5 { return none }

  for (east, south) in [(1, 1), (1, -1), (-1, 1), (-1, -1)] {
    corner = levels.at(x + east * contour_number_clearance, y + south * contour_number_clearance)
    if (corner - levels.at(x, y)).abs() > F32(contours.step) / 2 { return none }
  }

  nearest.contour
}
