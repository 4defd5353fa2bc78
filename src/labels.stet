// Finds room on the map for each label, in the order that they're offered. A label that would cover
// a symbol, an earlier label or a leader, or run off the map, is left out.
//
// A leader is the thin line that joins a label to a symbol that it isn't beside.
import math { tau }
import shading { white }
import vectors { vec2 }
import ./canvas { Canvas, Line, Rectangle, Spot }
import ./lettering { Lettering }
import ./nearby { Nearby }
import ./symbols

// These are in pixels.
const halo = 1.6
const padding = 3.0
const leader_start = 5.5       // from the middle of its marker
const shortest_leader = 26.0   // from there too
const leader_gap = 1.5         // between its end and its label's padding
const leader_clearance = 4.0   // from any other leader, or any other label's padding
const joined_clearance = 8.0   // around a label that has a leader
const barrier_clearance = 2.0  // between a barrier and any label's padding

// The pixels between a label's padding and what it names.
pub const usual_gap = symbols.marker_radius + 0.5

const leader_growth = 1.12

const leader_directions = List.filled_by(32, i => {
  angle = tau * F64(i) / 32
  vec2(angle.cos(), -angle.sin())
})

data Label { text: Lettering, center: Spot, leader: Line? = none }

// The left end of the baseline, which is in the middle of a pixel so that the text is crisp.
pub fn start_of(text: Lettering, center: Spot) -> Spot {
  (center + vec2(-text.width(), text.height) / 2).map(pixels => pixels.floor() + 0.5)
}

// A marker is a source's or an address's symbol. `taken` has the labels' bounds, and `lines` their
// leaders.
pub type Labels {
  map_size: Spot,
  barriers: Nearby<Line>,
  markers: Nearby<Spot>,
  taken: Nearby<Rectangle> = Nearby(),
  lines: Nearby<Line> = Nearby(),
  placed: List<Label> = [],
}

pub fn Labels.new(map_size: Spot, markers: [Spot], barriers: [Line]) -> Labels {
  reach = Rectangle.around(map_size / 2, map_size).grown(barrier_clearance)
  Labels {
    map_size,
    barriers: nearby.of_lines(barriers, reach),
    markers: nearby.of_markers(markers),
  }
}

fn size_of(text: Lettering) -> Spot { vec2(text.width() + 2 * padding, text.height + 2 * padding) }

// Returns false if there's no room.
pub fn Labels.add_at(edit self, text: Lettering, center: Spot) -> Bool {
  if not @has_room(Rectangle.around(center, size_of(text))) { return false }

  @place(Label { text, center })
  true
}

// Labels a source or an address, beside its marker if it can't be taken for another's there, and
// otherwise at the end of a leader. Returns false if there's no room.
pub fn Labels.add_name(edit self, text: Lettering, marker: Spot) -> Bool {
  if not @is_on_map(marker) { return false }

  @place(@standing_alone(text, marker) else @joined(text, marker) else return false)
  true
}

// The centers where there's room for a label beside any of the spots, with the best first.
pub fn Labels.room_beside(self, text: Lettering, spots: [Spot], gap: F64) -> List<Spot> {
  size = size_of(text)
  centers = spots.flat_map(spot => centers_beside(spot, size, gap))
  centers.filter(center => @has_room(Rectangle.around(center, size)))
}

fn Labels.place(edit self, take label: Label) {
  bounds = Rectangle.around(label.center, size_of(label.text))
  @taken.add(bounds, bounds)
  if label.leader is some(line) { @lines.add(line, line.bounds()) }
  @placed.push(label)
}

// Each side of a spot, and then each corner.
fn centers_beside(spot: Spot, size: Spot, gap: F64) -> List<Spot> {
  reach = size / 2 + vec2(gap, gap)
  sides = [(1, 0), (-1, 0), (0, -1), (0, 1), (1, -1), (1, 1), (-1, -1), (-1, 1)]
  sides.map(((x, y)) => spot + reach * vec2(F64(x), F64(y)))
}

fn Labels.standing_alone(self, text: Lettering, marker: Spot) -> Label? {
  size = size_of(text)
  center = try centers_beside(marker, size, usual_gap).first_where(beside => {
    @has_room(Rectangle.around(beside, size))
      and @is_clearly_nearest(marker, text, start_of(text, beside))
  })

  Label { text, center }
}

// Whether every other marker is at least twice as far from the text. To leave no doubt, the others
// are measured to the box around the text, and its own to the middle of the nearest stroke.
fn Labels.is_clearly_nearest(self, marker: Spot, text: Lettering, start: Spot) -> Bool {
  bounds = text.bounds(start)
  reach = 2 * (text.distance_to(start, marker) else return true)  // A blank can't mislead.
  not @markers.any(bounds.grown(reach), other => {
    bounds.distance_to(other) < reach and not symbols.markers_overlap(marker, other)
  })
}

// Lengthens a leader in every direction until one reaches room for the label, or all are blocked.
fn Labels.joined(self, text: Lettering, marker: Spot) -> Label? {
  size = size_of(text)
  var directions = copy leader_directions, cleared = leader_start, length = shortest_leader
  while not directions.is_empty() {
    directions.retain(direction => {
      @is_clear(
        Line { from: marker + direction * cleared, to: marker + direction * length },
        marker,
      )
    })

    for direction in directions {
      leader = Line { from: marker + direction * leader_start, to: marker + direction * length }
      for center in centers_beyond(leader.to, direction, size) {
        if @has_room(Rectangle.around(center, size), joined_clearance) {
          return Label { text, center, leader }
        }
      }
    }

    (cleared, length) = (length, length * leader_growth)
  }

  none
}

// A leader meets the near end of its label. A steep one meets its top or bottom, in the middle or
// toward either end.
fn centers_beyond(tip: Spot, direction: Spot, size: Spot) -> List<Spot> {
  reach = (size / 2 + leader_gap) * direction.map(part => part.sign())
  if direction.x.abs() > 0.5 { return [tip + vec2(reach.x, 0)] }

  slide = size.x / 2 - 2 * padding
  [0.0, slide, -slide].map(x => tip + vec2(x, reach.y))
}

// Whether a label may go here. `clearance` keeps it away from markers, and from running on into a
// label that's level with it.
fn Labels.has_room(self, bounds: Rectangle, clearance: F64 = 0) -> Bool {
  wide = bounds.widened(clearance)
  grown = bounds.grown(clearance)
  around = bounds.grown(leader_clearance)
  margin = bounds.grown(barrier_clearance)
  @is_on_map(bounds.top_left)
    and @is_on_map(bounds.bottom_right)
    and not @taken.any(wide, other => other.overlaps(wide))
    and not @markers.any(grown, spot => symbols.marker_bounds(spot).overlaps(grown))
    and not @lines.any(around, line => line.touches(around))
    and not @barriers.any(margin, line => line.touches(margin))
}

// Whether a leader from `marker` may run along this line. It may cross barriers.
fn Labels.is_clear(self, line: Line, marker: Spot) -> Bool {
  around = line.bounds().grown(leader_clearance)
  @is_on_map(line.to)
    and not @taken.any(around, bounds => line.touches(bounds.grown(leader_clearance)))
    and not @lines.any(around, other => line.gap_to(other) < leader_clearance)
    and not @markers.any(around, other => {
      not symbols.markers_overlap(marker, other)
        and line.distance_to(other) < symbols.marker_radius + 2
    })
}

fn Labels.is_on_map(self, spot: Spot) -> Bool {
  0 <= spot.x <= @map_size.x and 0 <= spot.y <= @map_size.y
}

pub fn Labels.leaders(self) -> List<Line> { @placed.filter_map(label => label.leader) }

// A white halo keeps the text legible on any band.
pub fn Labels.draw(self, edit canvas: Canvas) {
  for label in @placed {
    start = start_of(label.text, label.center)
    label.text.draw(edit canvas, start, white, spread: halo)
    label.text.draw(edit canvas, start, symbols.ink)
  }
}
